// The id that all the pieces of one sending share. Each retry of a message is another sending.
//
// An id that this program makes holds a checksum of the whole email. It goes there and not in a
// header of its own, because gateways on slow links strip the headers that they don't know.
import codec
import sha256

const max_size = 64
const own_suffix = "@satmail"

// An id is short and has no spaces, so that a receipt can always quote it.
pub type MessageId = Text where is_plain(it)

fn is_plain(text: Str) -> Bool {
  1 <= text.size <= max_size and text.bytes.all(byte => byte is '!'..='~')
}

// The first 128 bits of SHA-256, in hexadecimal.
pub fn checksum(contents: [u8]) -> Text { codec.hex(sha256.sha256(contents)[..16]) }

// A retry also gives the number under which its email was first queued.
pub fn for_email(serial: Int, email: [u8], first_serial: Int? = none) -> MessageId {
  claim if serial >= 0 and (first_serial else 0) >= 0 {
    first_serial_of(result) == (first_serial else serial)
      and promised_checksum(result) == checksum(email)
  }

  serials = if first_serial is some(first) { "{serial}-{first}" } else { "{serial}" }
  "{serials}.{checksum(email)}{own_suffix}"
}

// Another program's id may be any text. One that isn't plain is known here by its checksum.
pub fn from_header(text: Str) -> MessageId {
  if is_plain(text) { text } else { checksum(text) }
}

// Returns none for another program's id.
pub fn promised_checksum(id: Str) -> Str? { (try id.strip_suffix(own_suffix)).cut('.').1 }

// Returns none for an id that this program wouldn't make.
pub fn first_serial_of(id: Str) -> Int? {
  (serials, some(_)) = (try id.strip_suffix(own_suffix)).cut('.') else return none
  (own, first) = serials.cut('-')
  serial = try own.parse_digits(10)
  if first is some(digits) { digits.parse_digits(10) } else { serial }
}

pub fn is_same_message(a: Str, b: Str) -> Bool {
  first = first_serial_of(a) else return false
  first_serial_of(b) == first and promised_checksum(b) == promised_checksum(a)
}

// Two sendings of an email are of one message just if they go back to the same queueing of it.
pub proof fn first_serial_decides(email: [u8], a: Size, a_first: Size?, b: Size, b_first: Size?) {
  claim if for_email(a, email, a_first) returns one and for_email(b, email, b_first) returns other {
    is_same_message(one, other) == ((a_first else a) == (b_first else b))
  }
}

expect for_email(9, "abc", 7) == "9-7.ba7816bf8f01cfea414140de5dae2223@satmail"
expect for_email(7, "abc") == "7.ba7816bf8f01cfea414140de5dae2223@satmail"
expect promised_checksum(for_email(Int.max_value(), "abc")) == checksum("abc")
expect promised_checksum("oc.1@host.example") is none
expect from_header("oc=1@host.example") == "oc=1@host.example"
expect from_header("two words") == checksum("two words")
expect is_same_message("3-1.c@satmail", each("1.c@satmail", "2-1.c@satmail"))

expect not is_same_message(
  "3-1.c@satmail",
  each("3.c@satmail", "4-3.c@satmail", "11.c@satmail", "1.d@satmail", "x-1.c@satmail", "1.c@host"),
)
