// The commands that put a message in the queue, or take one out.
import ./changes
import ./cutting { LineTooLong }
import ./edition { Header, ListName, changes_suffix }
import ./lists
import ./message_id
import ./mime { Attachment, Contents, Malformed, Mime }
import ./outgoing { Listing, Outgoing, Urgency }
import ./pieces
import ./refusal { Refusal }
import ./report { Report }
import ./store { Store }

// A message that's ready to be cut into pieces.
data Draft {
  email: List<u8>,
  contents: Contents,         // what the email is meant to hold
  listing: Listing? = none,   // for an edition
  first_serial: Int? = none,  // for a retry
}

pub fn queue_files(
  take store: Store,
  take contents: Contents,
  note: Str,
  urgency: Urgency,
  now: Moment,
) -> Report {
  email = compose(store, contents, note, now)
  line = enqueue(edit store, Draft { email, contents }, urgency, now)
  store.commit()
  Report { lines: [line] }
}

// What `queue --list` asks for.
pub data ListOrder { list: ListName, file: Attachment, subject: Text, note: Text, is_whole: Bool }

pub fn queue_edition(take store: Store, order: ListOrder, urgency: Urgency, now: Moment) -> Report {
  // What's queued has the file itself, or else that file's checksum for its header.
  claim before enqueue(draft: queued) {
    queued.listing is some(each)
      and if each.header().changed is some(changed) {
        not order.is_whole and changed.checksum == message_id.checksum(order.file.contents)
      } else {
        queued.contents.attachments == [order.file]
      }
  }

  edition = lists.next_edition(store.station.outgoing, order.list)
  base = lists.next_base(store.station.outgoing, order.list)
  listing = Listing {
    edition,
    checksum: message_id.checksum(order.file.contents),
    base: base?.edition,
  }

  var draft = draft_edition(store, order, listing, order.file, now)
  if not order.is_whole and base is some(earlier) and sound_copy(store, earlier) is some(original) {
    attachment = Attachment {
      name: order.file.name + changes_suffix,
      contents: changes.between(original, order.file.contents),
    }

    changed = draft_edition(store, order, Listing { ..listing, is_whole: false }, attachment, now)
    if changed.email.size < draft.email.size { draft = changed }
  }

  replaced = lists.replace_unbegun(edit store.station.outgoing, order.list)
  line = enqueue(edit store, draft, urgency, now)
  store.keep_copy(:sent, edition, order.file.contents)
  store.commit()
  Report { lines: [line] + replaced.map(serial => "message {serial} was replaced") }
}

fn draft_edition(
  store: Store,
  order: ListOrder,
  listing: Listing,
  attachment: Attachment,
  now: Moment,
) -> Draft {
  contents = Contents { subject: order.subject, attachments: [attachment] }
  email = concat([listing.header().line(), compose(store, contents, order.note, now)])
  Draft { email, contents, listing }
}

// Changes to a damaged copy would only be refused, days later.
fn sound_copy(store: Store, listing: Listing) -> List<u8>? {
  file = try store.read_copy(:sent, listing.edition)
  if message_id.checksum(file) == listing.checksum { file } else { none }
}

fn compose(store: Store, contents: Contents, note: Str, now: Moment) -> List<u8> {
  Mime.compose(store.station.link.envelope(now), contents, note) catch e {
    fail Refusal { reason: "the email can't be written: {e.reason}" }
  }
}

// Queues an email that another program wrote.
pub fn queue_email(take store: Store, original: [u8], urgency: Urgency, now: Moment) -> Report {
  (contents, email) = (Mime.unpack(original), Mime.make_mailable(original)) catch e {
    fail Refusal { reason: "the email can't be sent: {e.reason}" }
  }

  line = enqueue(edit store, Draft { email, contents }, urgency, now)
  store.commit()
  Report { lines: [line] }
}

// Queues an unfinished message afresh, with a new number and id, and cut to the current limits.
pub fn retry(take store: Store, serial: Int, now: Moment) -> Report {
  // The new id is made with the old one's first number and checksum.
  claim before pieces.split(email, _, _, _, first) {
    (old store.station).outgoing.get(serial) is some(retried)
      and first is not none
      and first == message_id.first_serial_of(retried.id)
      and message_id.promised_checksum(retried.id) == message_id.checksum(email)
  }

  if store.station.outgoing.get(serial) is some(message) and message.is_unfinished() {
    mails = store.spooled_outgoing(serial, message.slots)
    joined = pieces.rejoin(message.id, mails) catch Malformed(_) { fail store.damaged(serial) }
    first = message_id.first_serial_of(message.id) else panic("this station made the id")
    draft = Draft {
      email: joined.email,
      contents: joined.contents,
      listing: message.listing,
      first_serial: first,
    }

    line = enqueue(edit store, draft, message.urgency, now)
    store.station.cancel(serial)
    store.commit()
    return Report { lines: [line] }
  }

  fail Refusal { reason: "no unfinished outgoing message has the number {serial}" }
}

// Gives up on a message in either direction, and on any edition that's waiting for it.
pub fn cancel(take store: Store, serial: Int) -> Report {
  sendings = store.station.outgoing
  waiting = sendings.get(serial).map(message => lists.waiting_for(sendings, message)) else []
  store.station.cancel(serial)
  for other in waiting { store.station.cancel(other) }
  store.commit()
  Report { lines: waiting.map(other => "message {other} was canceled too") }
}

pub fn forget(take store: Store) -> Report {
  count = store.station.forget_finished()
  store.commit()
  Report { lines: ["forgot {count.with_noun("message", "messages")}"] }
}

// Returns a line for the user.
fn enqueue(edit store: Store, draft: Draft, urgency: Urgency, now: Moment) -> Text {
  // What's cut up is the very email that was unpacked and compared.
  claim before pieces.split(cut, _, _, _, _) {
    last Mime.unpack(cut) returned unpacked and unpacked.attachments == draft.contents.attachments
  }

  if not has_same_files(draft.email, draft.contents) {
    fail Refusal { reason: "the attachments wouldn't arrive unchanged" }
  }

  link = store.station.link
  serial = store.station.new_serial()
  split = pieces.split(
    draft.email,
    serial,
    link.envelope(now),
    link.largest_mail(),
    draft.first_serial,
  ) catch LineTooLong(_) {
    fail Refusal {
      reason: "{link.largest_mail()} bytes can't hold a piece's headers and a line of the email",
    }
  }

  slots = store.spool_outgoing(serial, split.mails)
  store.station.outgoing[serial] = Outgoing {
    id: split.id,
    subject: draft.contents.subject,
    urgency,
    slots,
    listing: draft.listing,
  }

  size =
    "{split.mails.size.with_noun("piece", "pieces")}, {split.mails.sum(mail => mail.size)} bytes"
  "queued message {serial}: {size}{draft.listing.map(each => describe(each.header())) else ""}"
}

fn describe(header: Header) -> Text {
  ", as {header.edition}{header.changed.map(each => ", changed from {each.base}") else ""}"
}

// Unpacks the email as the other end will, and compares the files' names and bytes.
fn has_same_files(email: [u8], contents: Contents) -> Bool {
  unpacked = Mime.unpack(email) catch Malformed(_) { return false }
  unpacked.attachments == contents.attachments
}
