// Gets an edition's whole file from the email that brought it.
import ./changes
import ./edition { Edition, Header, changes_suffix }
import ./message_id
import ./mime { Attachment, Malformed }
import ./pieces { Joined }

pub type Rebuilt { pub readonly header: Header, pub readonly file: Attachment }
  // A file that was made from changes has the checksum of the one that was queued.
  claim if @header.changed is some(changed) {
    message_id.checksum(@file.contents) == changed.checksum
  }

pub fn is_edition(joined: Joined) -> Bool {
  message_id.promised_checksum(joined.id) is not none and edition.has_header(joined.email)
}

// It has this email's header, and if that says it's whole, the email's only attachment.
pub spec fn Rebuilt.is_from(self, joined: Joined) -> Bool {
  message_id.promised_checksum(joined.id) is not none
    and edition.parse_header(joined.email) == @header
    and (@header.changed is not none or joined.contents.attachments == [@file])
}

// `base` is none if the header names no base, or one that isn't kept.
pub fn rebuild(header: Header, attachments: [Attachment], base: [u8]?) -> Rebuilt {
  [attachment] = attachments
    else fail Malformed { reason: "it's a malformed edition, without exactly one attachment" }
  changed = header.changed else return Rebuilt { header, file: attachment }

  original = base else fail Malformed {
    reason: "its base, {Edition { ..header.edition, number: changed.base }}, isn't kept",
  }

  (some(name), some(contents)) = (
    attachment.name.strip_suffix(changes_suffix),
    changes.apply(original, attachment.contents),
  ) else fail Malformed { reason: "its changes are malformed" }

  if message_id.checksum(contents) != changed.checksum {
    fail Malformed { reason: "the result fails SUM, the checksum in its header" }
  }

  Rebuilt { header, file: Attachment { name, contents } }
}
