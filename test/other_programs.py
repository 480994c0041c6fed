#!/usr/bin/env python3
"""Exchanges mail between the built program, $PROGRAM, and a plain reading of RFC 2046."""

import email
import email.policy
import os
import random
import subprocess
from email.message import EmailMessage
from pathlib import Path

rng = random.Random(1)
FILES = {"stock.csv": b"flour,5\nsugar,2\r\n" * 300, "photo.jpg": rng.randbytes(9000), "empty": b""}

# The email package would change this name if it wrote it, so only satmail sends it.
OUR_FILES = FILES | {"=?utf-8?q?x?=.csv": b"tea,1\n"}


def satmail(*arguments):
    subprocess.run([os.environ["PROGRAM"], "base", *arguments], check=True)


def another_program_joins_our_pieces():
    for name, data in OUR_FILES.items():
        Path(name).write_bytes(data)
    satmail("queue", *(f"./{name}" for name in OUR_FILES), "--subject", "Größe", "--note", "Hello")
    satmail("send")

    fragments, ids, totals = {}, set(), set()
    for path in Path("base/outgoing").glob("*/*"):
        mail = path.read_bytes()
        piece = email.message_from_bytes(mail)
        assert mail.isascii() and len(mail) <= 1500
        assert piece.get_content_type() == "message/partial"
        ids.add(piece.get_param("id"))
        totals.add(int(piece.get_param("total")))
        fragments[int(piece.get_param("number"))] = mail.split(b"\r\n\r\n", 1)[1]

    assert len(ids) == 1 and totals == {len(fragments)}
    joined = b"".join(fragments[number + 1] for number in range(len(fragments)))
    whole = email.message_from_bytes(joined, policy=email.policy.default)
    assert whole["Subject"] == "Größe" and whole.get_body().get_content().strip() == "Hello"
    assert {part.get_filename(): part.get_content() for part in whole.iter_attachments()} == OUR_FILES


def we_join_another_programs_pieces():
    message = EmailMessage()
    message["Subject"] = "Order"
    message.set_content("As asked.")
    for name, data in FILES.items():
        message.add_attachment(data, "application", "octet-stream", filename=name)

    lines = message.as_bytes().splitlines(keepends=True)
    fragments = [b"".join(lines[start : start + 3]) for start in range(0, len(lines), 3)]
    for number, fragment in enumerate(fragments, 1):
        total = f"; total={number}" if number == len(fragments) else ""
        head = (
            "Received: by relay\nFrom: Port <port@sea.example>\nSubject: a part\n"
            f'Content-Type: message/partial;\n\tid="oc=1@sea"; number={number}{total}\n\n'
        )
        Path(f"base/incoming/{rng.random()}").write_bytes(head.encode() + fragment)
    satmail("receive")

    folder = Path("base/completed/2")
    whole = email.message_from_bytes((folder / "message.eml").read_bytes())
    assert whole["Subject"] == "Order" and whole["From"] == "Port <port@sea.example>"
    assert {path.name: path.read_bytes() for path in (folder / "attachments").iterdir()} == FILES


satmail(
    *("init", "--address", "base@ice.example", "--peer", "port@sea.example"),
    *("--size-limit", "1500", "--allowance", "100000"),
)
another_program_joins_our_pieces()
we_join_another_programs_pieces()
