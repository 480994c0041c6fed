"""The Python side of mime.stet."""

import functools
from email import errors, policy, utils
from email.message import EmailMessage
from email.parser import BytesParser

from stet import Attachment, Contents, Malformed

SEVEN_BIT = policy.SMTP.clone(cte_type="7bit")

# No line of base64 can look like this.
BOUNDARY = "=_satmail"

# These don't put any part's bytes in doubt.
HARMLESS_DEFECTS = (errors.InvalidMultipartContentTransferEncodingDefect,)

# "binary" isn't here, since its line breaks can't be told from its data once it has been mailed.
KNOWN_ENCODINGS = ("7bit", "8bit", "base64", "quoted-printable")


def refuses_bad_mail(function):
    """The email package raises many kinds of exception on odd input, so each becomes Malformed."""

    @functools.wraps(function)
    def guarded(*arguments):
        try:
            return function(*arguments)
        except (Malformed, MemoryError):
            raise
        except Exception as error:
            raise Malformed(valid_text(str(error))) from error

    return guarded


def valid_text(text):
    """The parser keeps bytes above 127 as surrogates, which can't cross into Stet."""
    return text.encode("utf-8", "surrogateescape").decode("utf-8", "replace")


def add_envelope(message, envelope):
    message["From"] = envelope.sender
    message["To"] = envelope.recipient
    message["Date"] = utils.format_datetime(envelope.date)


@refuses_bad_mail
def compose(envelope, contents, note):
    message = EmailMessage(SEVEN_BIT)
    add_envelope(message, envelope)
    message["Subject"] = contents.subject
    message.set_content(note, cte="base64")
    for name, data in contents.attachments:
        # With a text type, a mail program would feel free to change the file's line endings.
        message.add_attachment(data, "application", "octet-stream", filename=name)
    if message.is_multipart():
        message.set_boundary(BOUNDARY)
    return message.as_bytes()


def transfer_encoding(part):
    return str(part.get("Content-Transfer-Encoding", "7bit")).strip().lower()


def check_intact(part):
    for defect in part.defects:
        if not isinstance(defect, HARMLESS_DEFECTS):
            raise Malformed(f"part of it is damaged ({type(defect).__name__})")


def decoded_body(part):
    encoding = transfer_encoding(part)
    if encoding not in KNOWN_ENCODINGS:
        raise Malformed(f"part of it has the encoding {valid_text(encoding)}")
    # The decoder doesn't know the name if there are spaces after it, and would decode nothing.
    del part["Content-Transfer-Encoding"]
    part["Content-Transfer-Encoding"] = encoding
    return part.get_payload(decode=True)


@refuses_bad_mail
def unpack(email):
    message = BytesParser(policy=policy.default).parsebytes(email)
    attachments = []
    for part in message.walk():
        if not part.is_multipart():
            data, name = decoded_body(part), part.get_filename()
            if name or part.is_attachment() or part.get_content_maintype() != "text":
                attachments.append(Attachment(valid_text(name or ""), data))
        check_intact(part)  # This comes last, because decoding finds defects too.
    return Contents(valid_text(str(message.get("Subject", ""))), attachments)
