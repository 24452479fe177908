"""The Python side of mime.stet."""
import mimetypes
import os
import re
from email import policy
from email.header import Header
from email.message import MIMEPart
from email.parser import BytesParser
from email.utils import encode_rfc2231, formataddr

from stet import Message, Parsed, ParsedMailbox, Part

# Headers that hold outside text are encoded here and stored raw. Given plain text, the package
# would decode anything in it that looks like =?utf-8?q?=0A?=, and could write out the line break.
WRITING = policy.SMTP.clone(refold_source="none")

# Neither quoted-printable nor base64 can contain "=_", so no text or file can forge this.
BOUNDARY = "=_next_part"

# A line can have 998 characters, including the header's name.
PLAIN_TEXT = re.compile(r"(?!.*=\?)(?! )[ -~]{0,900}(?<! )")
PLAIN_FILE_NAME = re.compile(r"[A-Za-z0-9 ._-]+")


def encoded_subject(subject):
    if PLAIN_TEXT.fullmatch(subject):
        return subject
    return Header(subject, "utf-8", header_name="Subject").encode()


def encoded_disposition(name):
    if PLAIN_FILE_NAME.fullmatch(name):
        return f'attachment; filename="{name}"'
    return f"attachment; filename*={encode_rfc2231(name, 'utf-8')}"


def media_type(name):
    guess = mimetypes.types_map.get(os.path.splitext(name)[1].lower())
    # A message/ type can't be in base64, and a parser would look inside it for more headers.
    if guess is None or guess.startswith("message/"):
        return "application/octet-stream"
    return guess


def attachment_part(attachment):
    part = MIMEPart(WRITING)
    part.set_content(attachment.contents, *media_type(attachment.name).split("/"), cte="base64")
    part.set_raw("Content-Disposition", encoded_disposition(attachment.name))
    return part


def write(message: Message) -> bytes:
    mail = MIMEPart(WRITING)
    mail.set_content(message.body, charset="utf-8", cte="quoted-printable")
    if message.attachments:
        mail.make_mixed(BOUNDARY)
        for attachment in message.attachments:
            mail.attach(attachment_part(attachment))

    mail.set_raw("MIME-Version", "1.0")
    mail.set_raw("From", formataddr((message.sender.name, message.sender.address)))
    mail.set_raw("To", message.to)
    mail.set_raw("Subject", encoded_subject(message.subject))
    # Mail programs that know this header open the file as a draft, ready to send.
    mail.set_raw("X-Unsent", "1")
    return mail.as_bytes()


def mailboxes(headers):
    return [
        ParsedMailbox(address.display_name, address.addr_spec)
        for header in headers
        for address in header.addresses
    ]


def parse(data: bytes) -> Parsed:
    mail = BytesParser(policy=policy.default).parsebytes(data)
    parts, defects = [], []
    for part in mail.walk():
        names = [name.lower() for name in part.keys()]
        contents = part.get_payload(decode=True) or b""
        parts.append(
            Part(names, part.get_content_type(), part.get_content_charset(), part.get_filename(), contents)
        )
        defects += [type(defect).__name__ for defect in part.defects]
        defects += [type(defect).__name__ for header in part.values() for defect in header.defects]
        if part.preamble or part.epilogue:
            defects.append("TextOutsideParts")

    return Parsed(
        mailboxes(mail.get_all("From", [])),
        mailboxes(mail.get_all("To", [])),
        str(mail.get("Subject", "")),
        parts,
        defects,
    )
