// Gets an edition's whole file from the email that brought it, or refuses the edition.
import ./changes
import ./edition { Edition, Header, changes_suffix }
import ./message_id
import ./mime { Attachment }
import ./pieces { Joined }
import ./shelf { Shelf }

// The email is sound, but the edition in it can't be released.
pub data RefusedEdition { reason: Text }

pub type Rebuilt { pub readonly header: Header, pub readonly file: Attachment }
  // A file that was made from changes has the checksum of the one that was queued.
  claim if @header.changed is some(changed) {
    message_id.checksum(@file.contents) == changed.checksum
  }

pub fn is_edition(joined: Joined) -> Bool {
  message_id.promised_checksum(joined.id) is not none and edition.has_header(joined.email)
}

// It has this email's header, and if that says it's whole, the email's only attachment.
pub spec fn Rebuilt.is_from(self, joined: Joined) -> Bool {
  message_id.promised_checksum(joined.id) is not none
    and edition.parse_header(joined.email) == @header
    and (@header.changed is not none or joined.contents.attachments == [@file])
}

// Returns none for an ordinary message. `read_copy` gives the station's copy of an edition on its
// shelf, or none if that's lost.
pub fn rebuild<E>(
  joined: Joined,
  shelf: Shelf,
  read_copy: fn(Edition) -> List<u8>? fails E,
) -> Rebuilt? {
  if not is_edition(joined) { return none }

  header = edition.parse_header(joined.email)
    else fail RefusedEdition { reason: "its Satmail-List header is malformed" }
  newest = shelf.newest(header.edition.list)
  if header.edition.number <= newest {
    fail RefusedEdition {
      reason: "{header.edition} isn't newer than edition {newest}, which was released",
    }
  }

  changed = header.changed else return Rebuilt { header, file: only_attachment(joined) }

  base = Edition { ..header.edition, number: changed.base }
  kept = if shelf.keeps(base) { read_copy(base) } else { none }
  attachment = only_attachment(joined)
  original = kept else fail RefusedEdition { reason: "its base, {base}, isn't kept" }
  file = apply_changes(original, attachment)
    else fail RefusedEdition { reason: "its changes are malformed" }
  if message_id.checksum(file.contents) != changed.checksum {
    fail RefusedEdition { reason: "the result fails SUM, the checksum in its header" }
  }

  Rebuilt { header, file }
}

fn only_attachment(joined: Joined) -> read Attachment {
  if joined.contents.attachments.size != 1 {
    fail RefusedEdition { reason: "it's a malformed edition, without exactly one attachment" }
  }

  joined.contents.attachments[0]
}

fn apply_changes(original: [u8], attachment: Attachment) -> Attachment? {
  Attachment {
    name: try attachment.name.strip_suffix(changes_suffix),
    contents: try changes.apply(original, attachment.contents),
  }
}
