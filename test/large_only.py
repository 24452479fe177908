#!/usr/bin/env python3
"""Runs the built program, $PROGRAM, with --only on a large table, and audits what it saved.

The drafts have to be those of a run without --only, on a table of just the chosen customers' rows.
"""
import csv
import os
import random
import subprocess
from pathlib import Path

CUSTOMERS = 20_000

# Some customers have one late order among many, and some are gold. Only they have their files.
rng = random.Random(1)
late, gold = (set(rng.sample(range(CUSTOMERS), 50)) for _ in range(2))
chosen = late | gold
orders = [
    (n, f"item {n}-{i}", "Late" if n in late and i == 0 else rng.choice(["paid", ""]))
    for n in range(CUSTOMERS)
    for i in range(20)
]
rng.shuffle(orders)
customers = [(n, f"c{n}@x.test", "gold" if n in gold else "") for n in range(100_000)]


def write_table(name, rows):
    with open(name, "w", newline="") as table:
        csv.writer(table).writerows(rows)


write_table("all.csv", [("no", "item", "status"), *orders])
write_table("chosen.csv", [("no", "item", "status"), *(row for row in orders if row[0] in chosen)])
write_table("list.csv", [("no", "email", "tier"), *customers])
Path("files").mkdir()
for n in chosen:
    Path(f"files/{n}.pdf").write_text(f"statement {n}")
Path("note.txt").write_text(
    "From: shop@x.test\nTo: {{customer.email}}\nSubject: Reminder\nAttach: {{no}}.pdf\n\n"
    "{{#each}}\n{{item}}\n{{/each}}\n"
)


def merge(table, out, *only):
    """Returns each draft's bytes by its name, without the row number that starts it."""
    options = ["--key", "no", "--customers", "list.csv", "--attachments", "files", *only]
    subprocess.run([os.environ["PROGRAM"], table, "note.txt", out, *options], check=True)
    return {path.name.partition("-")[2]: path.read_bytes() for path in Path(out, "drafts").iterdir()}


drafts = merge("all.csv", "out", "--only", "status=late", "--only", "customer.tier = gold")
assert len(drafts) == len(chosen) and drafts == merge("chosen.csv", "by-hand")

with open("out/rows.csv", newline="", encoding="utf-8-sig") as file:
    lines = [(line["recipient"], line["status"], bool(line["draft"])) for line in csv.DictReader(file)]
assert lines == [
    (f"c{n}@x.test", "drafted" if n in chosen else "skipped", n in chosen) for n, _, _ in orders
]
