#!/usr/bin/env python3
"""Runs the built program, with the helper that comes with it, on real mail and archives."""
import base64
import gzip
import io
import json
import os
import subprocess
import tarfile
import zipfile
from email.message import EmailMessage
from pathlib import Path

HELPER = Path(__file__).resolve().parent.parent / "helpers" / "mail_and_archives.py"

# ledger.txt, which says "follow the money", zipped with the password "sesame".
LOCKED = base64.b64decode(
    "UEsDBAoACQAAALqmJ16dLtGfHQAAABEAAAAKAAAAbGVkZ2VyLnR4dCesfBtZc+DBKuGLiEJoTmRpw+x8kXZW02OY"
    "hqPEUEsHCJ0u0Z8dAAAAEQAAAFBLAQIeAwoACQAAALqmJ16dLtGfHQAAABEAAAAKAAAAAAAAAAEAAACkgQAAAABs"
    "ZWRnZXIudHh0UEsFBgAAAAABAAEAOAAAAFUAAAAAAA=="
)


def zipped(members):
    buffer = io.BytesIO()
    with zipfile.ZipFile(buffer, "w", zipfile.ZIP_DEFLATED) as archive:
        for name, data in members.items():
            archive.writestr(name, data)
    return buffer.getvalue()


def tarred(name, data):
    buffer = io.BytesIO()
    with tarfile.open(fileobj=buffer, mode="w:gz") as archive:
        member = tarfile.TarInfo(name)
        member.size = len(data)
        archive.addfile(member, io.BytesIO(data))
    return buffer.getvalue()


def mail(subject, attachments):
    message = EmailMessage()
    message["From"], message["Subject"] = "source@example.org", subject
    message.set_content("See attached.")
    for name, data in attachments.items():
        if isinstance(data, EmailMessage):
            message.add_attachment(data, filename=name)
        else:
            message.add_attachment(data, "application", "octet-stream", filename=name)
    return message


def run(*options):
    command = [os.environ["PROGRAM"], "inbox", "catalog", "--helper", HELPER, "--max-size", "5M"]
    assert subprocess.run([*command, *options]).returncode == 1
    return json.loads(Path("catalog/catalog.json").read_text())


def short(path):
    return " > ".join([os.path.basename(path[0]), *path[1:]])


def paths_of(catalog, words):
    return sorted(
        short(path)
        for file in catalog["files"]
        if "text" in file and words in Path("catalog", file["text"]).read_text()
        for path in file["paths"]
    )


def problems(catalog):
    return {
        short(problem["path"]): problem["problem"]
        for original in catalog["originals"]
        for problem in original["problems"]
    }


memo = b"meet at noon\n"
tip = mail("Tip", {"docs.zip": zipped({"../memo.txt": memo, "safe.zip": LOCKED})})
files = {
    "forward.eml": bytes(mail("Fwd", {"tip.eml": tip})),
    "box": b"From a Thu Jan  7 2027\n" + bytes(mail("Old", {"a.tgz": tarred("notes", memo)})),
    "bomb.eml": bytes(mail("Boom", {"zeros.gz": gzip.compress(bytes(50 << 20))})),
    "cut.zip": zipped({"memo.txt": memo})[:-10],
    "photo": b"\xff\xd8\xff\0",
}
os.mkdir("inbox")
for name, data in files.items():
    Path("inbox", name).write_bytes(data)

lasting = {"bomb.eml > zeros.gz": "too_large", "cut.zip": "failed", "photo": "failed"}
safe = "forward.eml > tip.eml > docs.zip > safe.zip"
catalog = run()
assert problems(catalog) == {**lasting, safe: "locked"}, problems(catalog)
assert paths_of(catalog, "Subject: Tip") == ["forward.eml > tip.eml"]
assert paths_of(catalog, "meet at noon") == [
    "box > message 1 > a.tgz > decompressed > notes",
    "forward.eml > tip.eml > docs.zip > ../memo.txt",
]

Path("passwords").write_text("guess\nsesame\n")
catalog = run("--passwords", "passwords")
assert problems(catalog) == lasting, problems(catalog)
assert paths_of(catalog, "follow the money") == [f"{safe} > ledger.txt"]
