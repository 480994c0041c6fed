// The two ends of the link, and its limits.
import ./mime { Envelope }

pub type Address = Text where is_address(it), "must be a plain address, such as stores@base.example"

// Anything smaller would leave no room for a receipt between two short addresses.
pub type ByteLimit = Size where it >= 512, "must be at least 512 bytes"

pub data Link { address: Address, peer: Address, size_limit: ByteLimit, allowance: ByteLimit }

const word_chars =
  ascii_set_where(c => c.is_letter() or c.is_digit() or "!#$%&'*+-/=^_`\{|}~".has(c))

// These are the addresses of RFC 5321 that need no quoting in a header.
fn is_address(text: Str) -> Bool {
  (mailbox, some(domain)) = text.cut('@') else return false
  text.size <= 254 and is_dotted_words(mailbox) and is_dotted_words(domain)
}

fn is_dotted_words(text: Str) -> Bool {
  text.split('.').all(word => not word.is_empty() and word.bytes.all(c => word_chars.has(c)))
}

// A mail that's larger than a whole day's allowance could never be sent either.
pub fn Link.largest_mail(self) -> Size { min(@size_limit, @allowance) }

pub fn Link.envelope(self, now: Moment) -> Envelope {
  Envelope { sender: @address, recipient: @peer, date: now }
}

expect is_address("o'neill+stores@base.example")
expect not is_address(each("", "a", "a@", "a@b@c", "a..b@c", "Al <a@b>", "a@b\nBcc: c", "é@b"))
