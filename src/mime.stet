// Writes and reads mail with Python's email package. mime.py answers the port.

pub data Envelope { sender: Text, recipient: Text, date: Moment }

// A name that was read from mail is as the sender wrote it, and may be empty or hold a path.
pub data Attachment { name: Text, contents: List<u8> }

pub data Contents { subject: Text, attachments: List<Attachment> }

// Pieces are numbered from 1. The upper bound is the most items that a list can hold.
pub type Number = Int where 1 <= it <= 1 << 48

// One message/partial mail. Only the last piece of a message has to give the total.
pub data Piece { id: Text, number: Number, total: Number?, fragment: List<u8> }

pub type Body = piece(Piece) | text(Text) | other
pub data Arrival { sender: Text, body: Body }

pub data Malformed { reason: Text }

pub port Mime {
  // Writes an email of 7-bit lines that end in CR LF, as message/partial requires.
  compose(envelope: Envelope, contents: Contents, note: Str) readonly -> List<u8> fails Malformed

  // Rewrites another program's email in that form too, and drops its Bcc and Satmail-List headers.
  make_mailable(email: [u8]) readonly -> List<u8> fails Malformed

  // Fails if any part is cut short or can't be decoded exactly.
  unpack(email: [u8]) readonly -> Contents fails Malformed

  // Returns none unless the email itself is multipart.
  boundary(email: [u8]) readonly -> Text? fails Malformed

  write_piece(envelope: Envelope, piece: Piece) readonly -> List<u8>

  // `body` has to be ASCII.
  write_text(envelope: Envelope, subject: Str, body: Str) readonly -> List<u8>

  // Lines in the result end in CR LF, however the mail was saved. Fails for a piece that saving as
  // mbox may have changed.
  read_arrival(mail: [u8]) readonly -> Arrival fails Malformed

  // Gives the joined fragments the headers of their first piece, by RFC 2046, section 5.2.2.1.
  merge_headers(first_piece: [u8], joined: [u8]) readonly -> List<u8> fails Malformed
}
