#!/usr/bin/env python3
"""A helper for intake that opens mail, mbox, zip, tar, gzip, bzip2, xz and UTF-8 text.

It goes by a file's bytes, and streams what it unpacks, so that intake can stop it at any point.
"""
import bz2
import codecs
import email
import email.policy
import gzip
import io
import lzma
import mailbox
import re
import sys
import tarfile
import zipfile
import zlib

CHUNK = 1 << 16
DAMAGE = (OSError, EOFError, zlib.error, lzma.LZMAError, zipfile.BadZipFile, tarfile.TarError)
out = sys.stdout.buffer


def send_line(line):
    out.write(line.replace("\n", " ").encode("utf-8", "replace") + b"\n")


def send_bytes(record, source):
    while chunk := source.read(CHUNK):
        out.write(f"{record} {len(chunk)}\n".encode() + chunk)


def send_text(text):
    send_bytes("text", io.BytesIO(text.encode("utf-8", "replace")))


def send_file(name, source):
    send_line(f"file {name}")
    send_bytes("data", source)


def open_zip(path):
    """A zip stays locked until one password opens all of its encrypted members."""
    password = sys.stdin.buffer.readline().removesuffix(b"\n")
    with zipfile.ZipFile(path) as archive:
        members = [member for member in archive.infolist() if not member.is_dir()]
        if not password and any(member.flag_bits & 1 for member in members):
            return send_line("locked")
        for member in members:
            try:
                with archive.open(member, pwd=password) as source:
                    send_file(member.filename, source)
            except NotImplementedError as error:
                send_line(f"failure {member.filename}: {error}")
            except (RuntimeError, *DAMAGE) as error:
                # One wrong password in 256 passes zip's check, and then looks like damage.
                if member.flag_bits & 1:
                    return send_line("locked")
                send_line(f"failure {member.filename}: {error}")


def open_tar(path):
    with tarfile.open(path, "r:") as archive:
        for member in archive:
            if member.isfile() or member.islnk():
                send_file(member.name, archive.extractfile(member))


def open_mbox(path):
    box = mailbox.mbox(path, create=False)
    for number, key in enumerate(box.iterkeys(), 1):
        send_file(f"message {number}", box.get_file(key))


def open_mail(path):
    with open(path, "rb") as source:
        message = email.message_from_binary_file(source, policy=email.policy.default)
    for field in ("From", "To", "Cc", "Date", "Subject"):
        if field in message:
            send_text(f"{field}: {message[field]}\n")
    send_part(message)


def send_part(part):
    name, kind = part.get_filename(), part.get_content_type()
    if kind == "message/rfc822":
        as_written = part.policy.clone(refold_source="none")
        inner = part.get_payload(0).as_bytes(policy=as_written)
        send_file(name or "attached message", io.BytesIO(inner))
    elif part.is_multipart():
        for inner in part.get_payload():
            send_part(inner)
    elif kind.startswith("text/") and not name:
        send_text("\n" + decode(part.get_payload(decode=True), part.get_content_charset("utf-8")))
    else:
        send_file(name or kind, io.BytesIO(part.get_payload(decode=True)))
    for defect in part.defects:
        send_line(f"failure {name or kind}: {type(defect).__name__}")


def decode(body, charset):
    try:
        return body.decode(charset, "replace")
    except LookupError:
        send_line(f"failure unknown charset {charset}, read as UTF-8")
        return body.decode("utf-8", "replace")


def is_mail(start):
    header = re.split(rb"\r?\n\r?\n", start, maxsplit=1)[0]
    fields = re.findall(rb"^(from|to|date|subject|received|mime-version):", header, re.I | re.M)
    return re.match(rb"[!-9;-~]+:", header) and len(fields) >= 2


def is_text(path):
    decoder = codecs.getincrementaldecoder("utf-8")()
    try:
        with open(path, "rb") as source:
            while chunk := source.read(CHUNK):
                if "\0" in decoder.decode(chunk):
                    return False
        decoder.decode(b"", final=True)
    except UnicodeDecodeError:
        return False
    return True


def open_any(path, start):
    for magic, module in ((rb"\x1f\x8b", gzip), (rb"BZh\d1AY", bz2), (rb"\xfd7zXZ\0", lzma)):
        if re.match(magic, start):
            return send_file("decompressed", module.open(path))
    if start.startswith((b"PK\x03\x04", b"PK\x05\x06")):
        open_zip(path)
    elif start[257:263] in (b"ustar\0", b"ustar "):
        open_tar(path)
    elif start.startswith(b"From ") and is_mail(start.partition(b"\n")[2]):
        open_mbox(path)
    elif is_mail(start):
        open_mail(path)
    elif not start.startswith(b"%PDF-") and is_text(path):
        send_bytes("text", open(path, "rb"))
    else:
        send_line("unknown")


def main(path):
    with open(path, "rb") as source:
        start = source.read(CHUNK)
    try:
        open_any(path, start)
    except DAMAGE as error:
        send_line(f"failure {error}")


if __name__ == "__main__":
    main(sys.argv[1])
