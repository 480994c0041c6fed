// Writes and reads mail with Python's email package. mime.py answers the port.

pub data Envelope { sender: Text, recipient: Text, date: Moment }

// A name that was read from mail is as the sender wrote it, and may be empty or hold a path.
pub data Attachment { name: Text, contents: List<u8> }

pub data Contents { subject: Text, attachments: List<Attachment> }

pub data Malformed { reason: Text }

pub port Mime {
  // Writes an email of 7-bit lines that end in CR LF, as message/partial requires.
  compose(envelope: Envelope, contents: Contents, note: Str) readonly -> List<u8> fails Malformed

  // Fails if any part is cut short or can't be decoded exactly.
  unpack(email: [u8]) readonly -> Contents fails Malformed
}
