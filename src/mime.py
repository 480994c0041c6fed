"""The Python side of mime.stet."""

import base64
import copy
import functools
import itertools
import quopri
import re
from email import errors, policy, utils
from email.charset import Charset
from email.message import EmailMessage, Message
from email.parser import BytesParser
from urllib.parse import quote

from stet import Arrival, Attachment, Body, Contents, Malformed, Piece

SEVEN_BIT = policy.SMTP.clone(cte_type="7bit")

# Headers aren't folded, so a piece with a smaller number never has longer ones.
UNFOLDED = policy.compat32.clone(linesep="\r\n", max_line_length=None)

MAX_NUMBER = 1 << 48  # as in mime.stet

# This is half of the smallest size limit, and leaves the rest for a piece's own headers.
LONGEST_HEADER_LINE = 256

# No line of base64 can look like this.
BOUNDARY = "=_satmail"

# These don't put any part's bytes in doubt.
HARMLESS_DEFECTS = (errors.InvalidMultipartContentTransferEncodingDefect,)

# "binary" isn't here, since its line breaks can't be told from its data once it has been mailed.
KNOWN_ENCODINGS = ("7bit", "8bit", "base64", "quoted-printable")

# What a mail server may change or refuse: 8-bit bytes, a lone CR, a long line, a space at the end
# of a line, or a line that looks like the start of the next mail in a mailbox.
FRAGILE = re.compile(r"[^\x01-\x7f]|\r(?!\n)|^[^\r\n]{79}|[ \t]\r?$|^From ", re.MULTILINE)

# The line that starts each mail in an mbox file gives a sender and a time.
MAILBOX_LINE = re.compile(rb"^From \S+ +\w{3} \w{3} +\d+ \d\d:\d\d", re.MULTILINE)

# Saving as mbox adds a blank line at the end, and a ">" to lines that could be taken for that one.
MBOX_ADDITION = re.compile(rb"\n(?:\r?\n\Z|>+From )")

MAILBOX_REASON = "it's a mailbox, so save each of its mails as a file"

# A file's name that has no quotes. Quoted text matches too, so that nothing inside it is taken for one.
BARE_NAME = re.compile(
    r'"(?:\\.|[^"\\])*"|(?P<key>;\s*(?:file)?name\s*=\s*)(?P<name>[^\s";(][^";]*+)(?!")', re.IGNORECASE
)

# In quoted-printable, spaces at the end of a line were added on the way, and aren't data.
PADDING = re.compile(rb"(?<![ \t])[ \t]++(?=\r?$)", re.MULTILINE)

# This starts neither an escape nor a soft line break. quopri can drop it, or what follows it.
STRAY_EQUALS = re.compile(rb"=(?![0-9A-Fa-f]{2}|\r?\n)")


def refuses_bad_mail(function):
    """The email package raises many kinds of exception on odd input, so each becomes Malformed."""

    @functools.wraps(function)
    def guarded(*arguments):
        try:
            return function(*arguments)
        except (Malformed, MemoryError):
            raise
        except Exception as error:
            raise Malformed(str(error).encode("utf-8", "replace").decode()) from error

    return guarded


def valid_text(text):
    """The parser keeps bytes above 127 as surrogates, which can't cross into Stet."""
    return text.encode("utf-8", "surrogateescape").decode("utf-8", "replace")


def add_envelope(message, envelope):
    message["From"] = envelope.sender
    message["To"] = envelope.recipient
    message["Date"] = utils.format_datetime(envelope.date)


def encoded_disposition(name):
    """Spells a name in the sections of RFC 2231. Four characters always fit on a line."""
    sections = [quote(name[start : start + 4], safe="") for start in range(0, len(name), 4)]
    sections[0] = "utf-8''" + sections[0]
    return "attachment" + "".join(f";\n filename*{n}*={text}" for n, text in enumerate(sections))


def attach(message, name, data):
    # With a text type, a mail program would feel free to change the file's line endings.
    message.add_attachment(data, "application", "octet-stream", filename=name)
    # Between quotes, this would be taken for the start of an encoded word, and decoded.
    if "=?" in name:
        part = message.get_payload()[-1]
        del part["Content-Disposition"]
        part.set_raw("Content-Disposition", encoded_disposition(name))


def spelled_subject(subject):
    """The email package would decode what looks like an encoded word, and write any line break in it."""
    if re.search(r"[\r\n]", subject):
        raise Malformed("its subject has a line break")
    room = 76 - len("Subject: ")  # RFC 2047 limits a line to 76.
    if len(subject) <= room and re.fullmatch(r"[!-~]+( [!-~]+)*", subject) and "=?" not in subject:
        return subject
    return "\n ".join(Charset("utf-8").header_encode_lines(subject, itertools.repeat(room)))


@refuses_bad_mail
def compose(envelope, contents, note):
    message = EmailMessage(SEVEN_BIT)
    add_envelope(message, envelope)
    if contents.subject:
        message.set_raw("Subject", spelled_subject(contents.subject))
    message.set_content(note, cte="base64")
    for name, data in contents.attachments:
        attach(message, name, data)
    if message.is_multipart():
        message.set_boundary(BOUNDARY)
    return message.as_bytes()


def transfer_encoding(part):
    return str(part.get("Content-Transfer-Encoding", "7bit")).strip().lower()


def set_transfer_encoding(part, encoding):
    del part["Content-Transfer-Encoding"]
    part["Content-Transfer-Encoding"] = encoding


class Part(EmailMessage):
    """The parser would read an enclosed email without decoding it, so an encoded one counts as a file."""

    def get_content_type(self):
        content_type = super().get_content_type()
        is_enclosed = content_type.startswith("message/") and content_type != "message/partial"
        if is_enclosed and transfer_encoding(self) in ("base64", "quoted-printable"):
            return "application/octet-stream"
        return content_type


def check_intact(part):
    for defect in part.defects:
        if not isinstance(defect, HARMLESS_DEFECTS):
            raise Malformed(f"part of it is damaged ({type(defect).__name__})")


def has_boundaries(message):
    return any(part.get_content_maintype() == "multipart" for part in message.walk())


def decoded_as(part, encoding):
    """Relabels a shallow copy, so the part keeps its headers, but still gets any defect that's found."""
    relabeled = copy.copy(part)
    set_transfer_encoding(relabeled, encoding)
    return relabeled.get_payload(decode=True)


def decoded_body(part, email_has_boundaries=False):
    encoding = transfer_encoding(part)
    if encoding not in KNOWN_ENCODINGS:
        raise Malformed(f"part of it has the encoding {valid_text(encoding)}")
    if encoding == "quoted-printable":
        text = PADDING.sub(b"", decoded_as(part, "8bit"))  # This gives the bytes as they are.
        if email_has_boundaries:
            text = text.removesuffix(b"=")  # It's a soft line break, and the next boundary took the rest.
        return quopri.decodestring(STRAY_EQUALS.sub(b"=3D", text))
    if encoding == "base64":
        # The decoder doesn't know the name if there are spaces after it, and would decode nothing.
        return decoded_as(part, "base64")
    return part.get_payload(decode=True)


def file_name(part):
    """get_filename would strip spaces, quotes and angle brackets from the ends of the name."""
    for header, key in (("Content-Disposition", "filename"), ("Content-Type", "name")):
        if header in part and key in part[header].params:
            return valid_text(part[header].params[key])
    return valid_text(part.get_filename(""))  # It may still find one in a malformed header.


def is_attachment(part):
    return bool(part.get_filename()) or part.is_attachment() or part.get_content_maintype() != "text"


@refuses_bad_mail
def unpack(email):
    message = parse_email(email)
    email_has_boundaries = has_boundaries(message)
    attachments = []
    for part in message.walk():
        if part.get_content_type() == "message/partial":
            raise Malformed("it holds just a piece of a larger message")
        if not part.is_multipart():
            data = decoded_body(part, email_has_boundaries)
            if is_attachment(part):
                attachments.append(Attachment(file_name(part), data))
        check_intact(part)  # This comes last, because decoding finds defects too.
    return Contents(valid_text(str(message.get("Subject", ""))), attachments)


@refuses_bad_mail
def boundary(email):
    head = parse_email(email.partition(b"\r\n\r\n")[0])
    found = head.get_boundary() if head.get_content_maintype() == "multipart" else None
    return None if found is None else valid_text(found)


def needs_base64(part, is_whole_email):
    text = part.get_payload()
    if FRAGILE.search(text) or transfer_encoding(part) == "8bit":
        return True
    if transfer_encoding(part) == "base64":
        return False
    # Mailing turns LF into CR LF, and ends the last line. That's harmless in prose, but not in a file.
    is_changed = re.search(r"(?<!\r)\n", text) or (is_whole_email and not text.endswith("\n"))
    return is_attachment(part) and bool(is_changed)


def folded_lines(name, value, width):
    """Breaks a header before spaces, which doesn't change what it means."""
    lines = []
    for line in re.split(r"\r\n|\r|\n", value):
        first, *words = re.split(r"(?<=\S)(?=[ \t]+\S)", line)
        lines.append(first if lines else f"{name}: {first}")
        for word in words:
            if width and len(lines[-1]) + len(word) > width:
                lines.append(word)
            else:
                lines[-1] += word
    return lines


def with_quoted_names(header, value):
    """Without quotes, a file's name would be cut at a space, or dropped for an apostrophe."""

    def quoted(match):
        if match["key"] is None:
            return match[0]
        name = re.sub(r"\([^()]*\)$", "", match["name"].rstrip()).rstrip()  # A comment may follow it.
        return f'{match["key"]}"{utils.quote(name)}"'

    is_naming = header.lower() in ("content-type", "content-disposition")
    return BARE_NAME.sub(quoted, value) if is_naming else value


class WholeEmailPolicy(policy.EmailPolicy):
    """Reads and rewrites a whole email without changing what its headers say."""

    def header_fetch_parse(self, name, value):
        return super().header_fetch_parse(name, with_quoted_names(name, value))

    def fold_binary(self, name, value):
        """The email package folds a header by rewriting it, so that's a last resort."""
        lines = folded_lines(name, value, self.max_line_length)
        if all(line.isascii() and len(line) <= LONGEST_HEADER_LINE for line in lines):
            return "".join(f"{line}\r\n" for line in lines).encode()
        rewritten = super().fold_binary(name, with_quoted_names(name, value))
        if not re.fullmatch(rb"[^\r\n]*(\r\n[ \t][^\r\n]*)*\r\n", rewritten):
            raise Malformed(f"its {name} header holds a line break")
        return rewritten


def parse_email(email):
    return BytesParser(Part, policy=WholeEmailPolicy(linesep="\r\n", cte_type="7bit")).parsebytes(email)


def is_mailbox(file):
    return bool(MAILBOX_LINE.match(file) and MAILBOX_LINE.search(file, 1))


@refuses_bad_mail
def make_mailable(email):
    if is_mailbox(email):
        raise Malformed(MAILBOX_REASON)
    message = parse_email(email)
    if not message.keys():
        raise Malformed("it isn't an email")
    del message["Bcc"]
    del message["Satmail-List"]  # The other end would take the email for an edition.
    email_has_boundaries = has_boundaries(message)
    for part in message.walk():
        if not part.is_multipart() and needs_base64(part, part is message):
            data = decoded_body(part, email_has_boundaries)
            part.set_payload(base64.encodebytes(data).decode("ascii"))
            set_transfer_encoding(part, "base64")
    mailable = message.as_bytes()
    if not mailable.isascii():
        raise Malformed("it has 8-bit text that can't be encoded")
    return mailable if mailable.endswith(b"\r\n") else mailable + b"\r\n"


def write_piece(envelope, piece):
    message = Message(UNFOLDED)
    add_envelope(message, envelope)
    message["Subject"] = f"Piece {piece.number} of {piece.total}"
    message["MIME-Version"] = "1.0"
    message.add_header(
        "Content-Type",
        "message/partial",
        id=piece.id,
        number=str(piece.number),
        total=str(piece.total),
    )
    message.set_payload(piece.fragment.decode("ascii"))
    return message.as_bytes()


def write_text(envelope, subject, body):
    message = Message(UNFOLDED)
    add_envelope(message, envelope)
    message["Subject"] = subject
    message.set_payload(body)
    return message.as_bytes()


def with_crlf(data):
    return re.sub(rb"\r?\n", b"\r\n", data)


class PiecePolicy(policy.Compat32):
    """This older policy keeps an id such as a@b whole without quotes, but doesn't unfold headers."""

    def header_fetch_parse(self, name, value):
        return super().header_fetch_parse(name, value.replace("\r\n", ""))


def parse_headers(mail):
    """A full parse would take a fragment for a whole email, and change it."""
    message = BytesParser(policy=PiecePolicy()).parsebytes(mail, headersonly=True)
    if any(isinstance(defect, errors.MissingHeaderBodySeparatorDefect) for defect in message.defects):
        raise Malformed("it isn't an email")
    return message


def parameter(message, name):
    value = message.get_param(name)
    if isinstance(value, tuple):
        value = utils.collapse_rfc2231_value(value)
    return None if value is None else valid_text(value)


def number_parameter(message, name):
    text = parameter(message, name)
    if text is None:
        return None
    if not re.fullmatch(r"[0-9]+", text) or not 1 <= int(text) <= MAX_NUMBER:
        raise Malformed(f"the piece's {name} is invalid")
    return int(text)


def read_piece(message):
    message_id, number = parameter(message, "id"), number_parameter(message, "number")
    if not message_id or number is None:
        raise Malformed("the piece has no id or no number")
    return Piece(message_id, number, number_parameter(message, "total"), intact_body(message))


def intact_body(message):
    body = decoded_body(message)
    check_intact(message)
    return with_crlf(body)


def may_have_mbox_additions(file):
    return file.startswith(b"From ") and bool(MBOX_ADDITION.search(file))


def parse_arrival(file):
    """Refuses a file unless it holds just one mail, as it was sent."""
    # Parsing a large file is slow, and most of the refusals don't need it.
    message = functools.cache(lambda: parse_headers(with_crlf(file)))

    # Nobody can tell what saving added to a piece from what was sent.
    is_mbox_piece = may_have_mbox_additions(file) and message().get_content_type() == "message/partial"
    if is_mailbox(file):
        raise Malformed(f"{MAILBOX_REASON} (.eml, not mbox)" if is_mbox_piece else MAILBOX_REASON)
    if is_mbox_piece:
        raise Malformed("saving it as mbox may have changed this piece, so save it as .eml")
    if not re.search(rb"\n\r?\n", file):
        raise Malformed("it isn't an email, or it's cut short")
    return message()


@refuses_bad_mail
def read_arrival(mail):
    message = parse_arrival(mail)
    sender = valid_text(utils.parseaddr(str(message.get("From", "")))[1])
    match message.get_content_type():
        case "message/partial":
            return Arrival(sender, Body.piece(read_piece(message)))
        case "text/plain":
            return Arrival(sender, Body.text(intact_body(message).decode("utf-8", "replace")))
    return Arrival(sender, Body.other)


def belongs_to_enclosed(name):
    name = name.lower()
    return name.startswith("content-") or name in ("subject", "message-id", "encrypted", "mime-version")


@refuses_bad_mail
def merge_headers(first_piece, joined):
    outer, enclosed = parse_headers(with_crlf(first_piece)), parse_headers(joined)
    headers = [header for header in outer.raw_items() if not belongs_to_enclosed(header[0])]
    headers += [header for header in enclosed.raw_items() if belongs_to_enclosed(header[0])]
    head = "".join(f"{name}: {value}\r\n" for name, value in headers)
    body = (b"\r\n" + joined).partition(b"\r\n\r\n")[2]
    return head.encode("ascii", "surrogateescape") + b"\r\n" + body
