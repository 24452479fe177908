#!/usr/bin/env python3
"""Runs the built program, $PROGRAM, on a large table, and audits what it saved.

The drafts are taken apart by hand, so that this shares no mistakes with the email package.
An argument sets the number of customers.
"""
import base64
import csv
import os
import quopri
import random
import subprocess
import sys
from collections import Counter
from pathlib import Path

CUSTOMERS = int(sys.argv[1]) if len(sys.argv) > 1 else 2_000
HEADERS = ["Content-Type", "MIME-Version", "From", "To", "Subject", "X-Unsent"]

# Customer 1 has very many orders and a large statement. Every tenth has an order with no item.
# No item is recalled, so the #any is slow if it goes through all of the orders for each of them.
# Customer 0 has very many with no item, so it's also slow if it reports all of those each time.
rng = random.Random(1)
orders = [(customer, f"item {customer}/{n}") for customer in range(CUSTOMERS) for n in range(5)]
orders += [(1, f"item 1/extra {n}") for n in range(10 * CUSTOMERS)]
orders += [(customer, "") for customer in range(0, CUSTOMERS, 10)]
orders += [(0, "")] * (5 * CUSTOMERS)
rng.shuffle(orders)
statements = [rng.randbytes(10_000_000 if customer == 1 else 2_000) for customer in range(CUSTOMERS)]

Path("files").mkdir()
for customer, statement in enumerate(statements):
    Path(f"files/{customer}.pdf").write_bytes(statement)
with open("orders.csv", "w", newline="") as table:
    rows = [(f"c{customer}@x.test", customer, item) for customer, item in orders]
    csv.writer(table).writerows([("email", "id", "item"), *rows])
Path("note.txt").write_text(
    "From: shop@x.test\nTo: {{email}}\nSubject: Customer {{id}}\nAttach: {{id}}.pdf\n\n"
    "{{#each}}\n{{item}}{{#any item = recalled}}!{{else}}.{{/any}}\n{{/each}}\n"
)

command = [os.environ["PROGRAM"], "orders.csv", "note.txt", "out", "--attachments", "files"]
assert subprocess.run(command).returncode == 1


def read_list(name):
    with open(f"out/{name}", newline="", encoding="utf-8-sig") as file:
        return list(csv.DictReader(file))


csv.field_size_limit(sys.maxsize)  # All of customer 0's reasons are in one cell.
lines = read_list("rows.csv")
assert [int(line["row"]) for line in lines] == list(range(2, len(orders) + 2))
drafts = {}
for line, (customer, item) in zip(lines, orders):
    assert line["status"] == ("held back" if customer % 10 == 0 else "drafted")
    if line["draft"]:
        drafts.setdefault((line["draft"], customer), []).append(item)

assert sorted(name for name, _ in drafts) == sorted(os.listdir("out/drafts"))
held = [(line["recipient"], line["reasons"].count("no value")) for line in read_list("held-back.csv")]
blanks = Counter(customer for customer, item in orders if not item)
assert sorted(held) == sorted((f"c{n}@x.test", blanks[n]) for n in range(0, CUSTOMERS, 10))

for (name, customer), items in drafts.items():
    head, text, file, end = Path("out/drafts", name).read_bytes().split(b"\r\n--=_next_part")
    headers = [line.split(": ") for line in head.decode().splitlines()]
    assert [header for header, _ in headers] == HEADERS and end == b"--\r\n"
    assert dict(headers)["To"] == f"c{customer}@x.test"
    body = quopri.decodestring(text.partition(b"\r\n\r\n")[2]).decode()
    assert body.splitlines() == [f"{item}." for item in items]
    assert base64.b64decode(file.partition(b"\r\n\r\n")[2]) == statements[customer]
