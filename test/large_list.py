#!/usr/bin/env python3
"""Runs the built program, $PROGRAM, with a list of 100,000 customers, and audits what it saved.

An argument sets the number of customers who have orders.
"""
import base64
import csv
import os
import quopri
import random
import subprocess
import sys
from pathlib import Path

LISTED = 100_000
BUYERS = int(sys.argv[1]) if len(sys.argv) > 1 else 300
GUESTS = 20_000

# Pairs of customers share an address, and every tenth buyer has no name. The guests all have the
# number 0, in both files, so it's slow if each of their orders is tried with each of their rows.
rng = random.Random(1)
buyers = rng.sample(range(1, LISTED + 1), BUYERS)
nameless = set(buyers[::10])
customers = [
    (n, f"c{n // 2}@x.test", "" if n in nameless else f"Name {n}", f"ref{n}")
    for n in range(1, LISTED + 1)
]
customers += [(0, "", "Guest", f"guest{n}") for n in range(GUESTS)]
orders = [(n, f"item {n}-{i}") for n in buyers for i in range(5)]
orders += [(0, f"item 0-{i}") for i in range(GUESTS)]
rng.shuffle(customers)
rng.shuffle(orders)

Path("files").mkdir()
for n in buyers:
    Path(f"files/ref{n}.pdf").write_text(f"statement {n}")
with open("orders.csv", "w", newline="") as table:
    csv.writer(table).writerows([("no", "item"), *orders])
with open("list.csv", "w", newline="") as table:
    csv.writer(table, delimiter=";").writerows([("no", "email", "name", "ref"), *customers])
Path("note.txt").write_text(
    "From: shop@x.test\nTo: {{customer.email}}\nSubject: For {{customer.name}}\n"
    "Attach: {{customer.ref}}.pdf\nAttach: {{#if item = recalled}}{{item}}.pdf{{/if}}\n\n"
    "{{#each}}\n{{item}}\n{{/each}}\n"
)

options = ["--key", "no", "--customers", "list.csv", "--attachments", "files"]
command = [os.environ["PROGRAM"], "orders.csv", "note.txt", "out", *options]
assert subprocess.run(command).returncode == 1


def read_list(name):
    with open(f"out/{name}", newline="", encoding="utf-8-sig") as file:
        return list(csv.DictReader(file))


csv.field_size_limit(sys.maxsize)  # All of the guests' rows are in one cell.
lines = read_list("rows.csv")
assert [(int(line["row"]), int(line["customer"])) for line in lines] == [
    (row, n) for row, (n, _) in enumerate(orders, 2)
]
drafts = {}
for line, (n, item) in zip(lines, orders):
    assert bool(line["draft"]) == (n != 0 and n not in nameless)
    if line["draft"]:
        drafts.setdefault((line["draft"], n), []).append(item)
assert sorted(name for name, _ in drafts) == sorted(os.listdir("out/drafts"))

list_rows = {}
for row, (n, *_) in enumerate(customers, 2):
    list_rows.setdefault(n, []).append(row)
reasons = {n: f'row {list_rows[n][0]} of the customer list has no value for "name"' for n in nameless}
reasons[0] = 'customer "0" is in rows {} and {} of the customer list'.format(*list_rows[0])
held = [(int(line["customer"]), line["reasons"]) for line in read_list("held-back.csv")]
assert sorted(held) == sorted(reasons.items())

for (name, n), items in drafts.items():
    head, text, file, _ = Path("out/drafts", name).read_bytes().split(b"\r\n--=_next_part")
    headers = dict(line.split(": ") for line in head.decode().splitlines())
    assert (headers["To"], headers["Subject"]) == (f"c{n // 2}@x.test", f"For Name {n}")
    assert quopri.decodestring(text.partition(b"\r\n\r\n")[2]).decode().splitlines() == items
    assert base64.b64decode(file.partition(b"\r\n\r\n")[2]).decode() == f"statement {n}"
