// A station's own files, which are in .satmail: its state, the pieces of unfinished messages,
// copies of editions, and what's about to appear in outgoing/ and completed/.
//
// A command first writes its new files where they have no effect, and then saves the state, which
// is the moment at which it all happens. What a crash leaves behind is tidied by the next command.
import bytes { Bytes }
import io
import time { Date }
import ./assembly { PieceCopy }
import ./batch { Candidate }
import ./edition { Edition }
import ./file_names
import ./inbox { Inbox }
import ./link { Link }
import ./lists
import ./message_id { MessageId }
import ./mime { Attachment, Number }
import ./outgoing { Slot }
import ./pieces { Joined }
import ./rebuilding { Rebuilt }
import ./refusal { Refusal }
import ./station { Station }

const own_folder = ".satmail"
const state_file = ".satmail/state"
const spool_folder = ".satmail/spool"      // has a folder for each unfinished message
const copies_folder = ".satmail/editions"  // has the files that later editions may be changed from

// An outgoing message's folder in the spool has this one file.
const outgoing_pieces = "pieces"

// New folders for the user wait here, in a folder that's named for the state that accounts for
// them.
const staging_folder = ".satmail/staging"

// `generation` counts the commits.
data Saved { generation: Int = 0, station: Station }
Saved is Bytes { is_saved = true }

// Other runs wait for as long as this is open.
pub type Store {
  folder: io.Folder,
  lock: io.Lock,
  generation: Int,
  pub station: Station,
  unsynced: Set<Text> = Set(),
}

pub fn create(path: Path, link: Link) {
  folder = io.Folder.open_or_create(path)
  _lock = folder.lock()
  if folder.exists(state_file) {
    fail Refusal { reason: "{folder.name} is already a station" }
  }

  make_missing_folders(folder)
  folder.save(state_file, bytes.encode(Saved { station: Station.new(link) }))
}

// These are often empty, so anyone who tidies up may remove them.
fn make_missing_folders(folder: io.Folder) {
  for name in [spool_folder, staging_folder, "incoming", "outgoing", "completed"] {
    if not folder.exists(name) { folder.make_folders(name) }
  }
}

pub fn open(path: Path) -> Store {
  folder = io.Folder.open_to_edit(path)
  lock = folder.lock()
  contents = folder.read(state_file) catch io.Error { reason: :missing, .. } {
    fail Refusal { reason: "{folder.name} isn't a station yet, so run init first" }
  }

  Saved { generation, station } = bytes.try_decode<Saved>(contents)
    else fail Refusal { reason: "{folder.name_of(state_file)} is damaged" }

  make_missing_folders(folder)

  // A run that was killed may have saved this state without syncing it. Tidying acts on the state,
  // so a power cut mustn't bring the old one back.
  folder.sync(own_folder)
  store = Store { folder, lock, generation, station }
  store.tidy()
  store
}

pub fn Store.inbox(self) -> Inbox { Inbox.new(@folder) }

// Keeps an outgoing message's pieces, end to end, for as long as it's unfinished. Returns where
// each one is.
pub fn Store.spool_outgoing(edit self, serial: Int, mails: [List<u8>]) -> List<Slot> {
  @write_unsynced(spool_of(serial), outgoing_pieces, mails.join([]))

  var slots = List<Slot>(), offset: Size = 0
  for mail in mails {
    slots.push(Slot { offset, size: mail.size })
    offset += mail.size
  }

  slots
}

// Returns every piece of an outgoing message, in order.
pub fn Store.spooled_outgoing(self, serial: Int, slots: [Slot]) -> List<List<u8>> {
  mails = @folder.read("{spool_of(serial)}/{outgoing_pieces}")
  slots.map(
    slot => copy (mails.slice(slot.offset, slot.offset + slot.size) else fail @damaged(serial))
  )
}

// Keeps a piece for as long as its message is being collected.
pub fn Store.spool_incoming(edit self, serial: Int, number: Number, mail: [u8]) {
  @write_unsynced(spool_of(serial), "{number}", mail)
}

pub fn Store.spooled_incoming(self, serial: Int, number: Number) -> List<u8> {
  @folder.read("{spool_of(serial)}/{number}")
}

fn spool_of(serial: Int) -> Text { "{spool_folder}/{serial}" }

pub fn Store.damaged(self, serial: Int) -> Refusal {
  Refusal { reason: "{@folder.name_of(spool_of(serial))} is damaged" }
}

// Each direction has its own lists.
pub type Direction = sent | received

fn copy_name(direction: Direction, edition: Edition) -> Text {
  "{direction}-{edition.list}-{edition.number}"
}

// Keeps an edition's file for as long as the state calls for it.
pub fn Store.keep_copy(edit self, direction: Direction, edition: Edition, contents: [u8]) {
  @write_unsynced(copies_folder, copy_name(direction, edition), contents)
}

pub fn Store.read_copy(self, direction: Direction, edition: Edition) -> List<u8>? {
  @folder.read(
    "{copies_folder}/{copy_name(direction, edition)}"
  ) catch io.Error { reason: :missing, .. } {
    return none
  }
}

// This is the only way into the outgoing folder. Returns where the batch will be after the commit.
pub fn Store.stage_batch(edit self, day: Date, mails: [Candidate]) -> Text {
  proved require every each in mails { each.mail.size <= @station.link.size_limit }
  proved require batch.total_size(mails) <= @station.room_on(day)
  proved require mails.all_distinct(each => each.source)

  // Every byte is counted, and the day's count stays within the allowance.
  claim @station.ledger.spent_on(day)
    == (old @station).ledger.spent_on(day) + batch.total_size(mails)
  claim batch.total_size(mails) == 0 or @station.ledger.spent_on(day) <= @station.link.allowance

  @station.charge(day, mails.sum(each => each.mail.size))
  destination = file_names.free_name(@folder, "outgoing/{day}")
  digits = "{mails.size}".size
  for index, each in mails {
    @stage(destination, "{(index + 1).zero_pad(digits)}-{each.source.label()}.eml", each.mail)
  }

  @folder.name_of(destination)
}

// This is the only way into the completed folder. Returns where the message will be after the
// commit.
pub fn Store.stage_completed(edit self, id: MessageId, joined: Joined, rebuilt: Rebuilt?) -> Text {
  proved require @station.is_ready(id)

  // No piece is missing and no two copies conflict, among all that have ever arrived.
  proved require every arrivals: List<PieceCopy> {
    if @station.records(id, arrivals) { assembly.is_whole(arrivals) }
  }

  // The email was joined from this message's own pieces.
  proved require joined.id == id and every arrivals: List<PieceCopy> {
    if @station.records(id, arrivals) { assembly.are_fragments_of(joined.fragments, arrivals) }
  }

  // It wasn't released, blocked or canceled before, and it can't be released again.
  proved require @station.incoming.get(id)?.stage is some(:collecting)
  claim if succeeds { @station.incoming.get(id)?.stage is some(:released(_)) }

  // An edition is never released as an ordinary message, or with another email's file.
  proved require if rebuilt is some(whole) {
    whole.is_from(joined)
  } else {
    not rebuilding.is_edition(joined)
  }

  // It's newer than every released edition of its list, and from then on it's the newest.
  proved require if rebuilt?.header.edition is some(new) {
    new.number > @station.shelf.newest(new.list)
  }

  claim if succeeds and rebuilt?.header.edition is some(new) {
    @station.shelf.newest(new.list) == new.number
  }

  message = @station.incoming.get(id) else panic("the message is ready")
  destination = file_names.free_name(@folder, "completed/{message.serial}")
  @stage(destination, "message.eml", joined.email)
  if rebuilt is some(whole) {
    @stage_attachments(destination, [whole.file])
    @keep_copy(:received, whole.header.edition, whole.file.contents)
  } else {
    @stage_attachments(destination, joined.contents.attachments)
  }

  @station.mark_released(id, joined.contents.subject, rebuilt?.header.edition)
  @folder.name_of(destination)
}

fn Store.stage_attachments(edit self, destination: Str, files: [Attachment]) {
  for index, name in file_names.safe_names(files.map(file => file.name)) {
    @stage("{destination}/attachments", name, files[index].contents)
  }
}

fn Store.stage(edit self, destination: Str, name: Str, contents: [u8]) {
  @write_unsynced("{staging_folder}/{@generation + 1}/{destination}", name, contents)
}

fn Store.write_unsynced(edit self, folder: Str, name: Str, contents: [u8]) {
  if not @unsynced.has(folder) { @folder.make_folders(folder) }
  @unsynced.add(folder)
  @folder.save("{folder}/{name}", contents, durable: false)
}

pub fn Store.commit(edit self) {
  for folder in @unsynced { @folder.sync_tree(folder) }
  @unsynced.clear()
  @generation += 1
  @folder.save(state_file, bytes.encode(Saved { generation: @generation, station: @station }))
  @tidy()
}

// Each folder appears whole, and just once, because it's moved and not copied.
fn Store.publish(self, staged: Str) {
  for parent in @folder.list_names(staged) {
    @folder.make_folders(parent)
    for name in @folder.list_names("{staged}/{parent}") {
      @folder.rename("{staged}/{parent}/{name}", "{parent}/{name}")
    }
  }
}

fn Store.tidy(self) {
  for name in @folder.list_names(staging_folder) {
    if name.to_int() == @generation { @publish("{staging_folder}/{name}") }
    @folder.remove_tree("{staging_folder}/{name}")
  }

  unfinished = @station.unfinished_serials()
  for name in @folder.list_names(spool_folder) {
    is_needed = name.to_int() is some(serial) and unfinished.has(serial)
    if not is_needed { @folder.remove_tree("{spool_folder}/{name}") }
  }

  if not @folder.exists(copies_folder) { return }

  var kept = Set.of(@station.shelf.editions().map(each => copy_name(:received, each)))
  kept.extend(lists.possible_bases(@station.outgoing).map(each => copy_name(:sent, each)))
  for name in @folder.list_names(copies_folder) {
    if not kept.has(name) { @folder.remove("{copies_folder}/{name}") }
  }
}
