// The commands that put a message in the queue, or take one out.
import ./cutting { LineTooLong }
import ./edition { Header, ListName }
import ./lists
import ./message_id
import ./mime { Contents, Malformed, Mime }
import ./outgoing { Listing, Outgoing, Urgency }
import ./pieces
import ./refusal { Refusal }
import ./store { Store }

pub fn queue_files(
  take store: Store,
  contents: Contents,
  note: Str,
  urgency: Urgency,
  now: Moment,
) -> Text {
  email = compose(store, contents, note, now)
  line = enqueue(edit store, email, contents, urgency, now)
  store.commit()
  line
}

// Queues a list's next edition. `contents` has just its file.
pub fn queue_edition(
  take store: Store,
  list: ListName,
  contents: Contents,
  note: Str,
  urgency: Urgency,
  now: Moment,
) -> List<Text> {
  edition = lists.next_edition(store.station.outgoing, list)
  email = concat([Header { edition }.line(), compose(store, contents, note, now)])
  base = lists.next_base(store.station.outgoing, list)
  replaced = lists.replace_unbegun(edit store.station.outgoing, list)
  line =
    enqueue(edit store, email, contents, urgency, now, Listing { edition, base: base?.edition })
  store.commit()
  [line] + replaced.map(serial => "message {serial} was replaced")
}

fn compose(store: Store, contents: Contents, note: Str, now: Moment) -> List<u8> {
  Mime.compose(store.station.link.envelope(now), contents, note) catch e {
    fail Refusal { reason: "the email can't be written: {e.reason}" }
  }
}

// Queues an email that another program wrote.
pub fn queue_email(take store: Store, original: [u8], urgency: Urgency, now: Moment) -> Text {
  (contents, email) = (Mime.unpack(original), Mime.make_mailable(original)) catch e {
    fail Refusal { reason: "the email can't be sent: {e.reason}" }
  }

  line = enqueue(edit store, email, contents, urgency, now)
  store.commit()
  line
}

// Queues an unfinished message afresh, with a new number and id, and cut to the current limits.
pub fn retry(take store: Store, serial: Int, now: Moment) -> Text {
  // The new id is made with the old one's first number and checksum.
  claim before pieces.split(email, _, _, _, first) {
    (old store.station).outgoing.get(serial) is some(retried)
      and first is not none
      and first == message_id.first_serial_of(retried.id)
      and message_id.promised_checksum(retried.id) == message_id.checksum(email)
  }

  if store.station.outgoing.get(serial) is some(message) and message.is_unfinished() {
    mails = store.spooled_pieces(serial, message.slots)
    joined = pieces.rejoin(message.id, mails) catch Malformed(_) { fail store.damaged(serial) }
    first = message_id.first_serial_of(message.id) else panic("this station made the id")
    line = enqueue(
      edit store,
      joined.email,
      joined.contents,
      message.urgency,
      now,
      message.listing,
      first,
    )
    store.station.cancel(serial)
    store.commit()
    return line
  }

  fail Refusal { reason: "no unfinished outgoing message has the number {serial}" }
}

// Gives up on a message in either direction, and on any edition that's waiting for it.
pub fn cancel(take store: Store, serial: Int) -> List<Text> {
  sendings = store.station.outgoing
  waiting = sendings.get(serial).map(message => lists.waiting_for(sendings, message)) else []
  store.station.cancel(serial)
  for other in waiting { store.station.cancel(other) }
  store.commit()
  waiting.map(other => "message {other} was canceled too")
}

// Splits an email that's meant to hold `contents`. Returns a line for the user.
fn enqueue(
  edit store: Store,
  email: [u8],
  contents: Contents,
  urgency: Urgency,
  now: Moment,
  listing: Listing? = none,
  first_serial: Int? = none,  // for a retry
) -> Text {
  // What's cut up is the very email that was unpacked and compared.
  claim before pieces.split(cut, _, _, _, _) {
    last Mime.unpack(cut) returned unpacked and unpacked.attachments == contents.attachments
  }

  if not has_same_files(email, contents) {
    fail Refusal { reason: "the attachments wouldn't arrive unchanged" }
  }

  link = store.station.link
  serial = store.station.new_serial()
  split = pieces.split(
    email,
    serial,
    link.envelope(now),
    link.largest_mail(),
    first_serial,
  ) catch LineTooLong(_) {
    fail Refusal {
      reason: "{link.largest_mail()} bytes can't hold a piece's headers and a line of the email",
    }
  }

  mails = split.mails.join([])
  store.spool(serial, "pieces", mails)
  slots = outgoing.slots_for(split.mails)
  store.station.outgoing[serial] = Outgoing {
    id: split.id,
    subject: contents.subject,
    urgency,
    slots,
    listing,
  }

  size = "{split.mails.size.with_noun("piece", "pieces")}, {mails.size} bytes"
  "queued message {serial}: {size}{listing.map(each => ", as {each.edition}") else ""}"
}

// Unpacks the email as the other end will, and compares the files' names and bytes.
fn has_same_files(email: [u8], contents: Contents) -> Bool {
  unpacked = Mime.unpack(email) catch Malformed(_) { return false }
  unpacked.attachments == contents.attachments
}
