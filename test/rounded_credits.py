#!/usr/bin/env python3
"""Has Python credit some of an invoice's hours under every rounding rule, and then bill them again
against an order that has no others left. On the invoice's own terms that has to be sent, however
the figures were rounded. With a discount that's one point deeper, it mustn't be."""
import itertools
import random
import re
from dataclasses import replace
from decimal import Decimal
from pathlib import Path

from command import preflight
from writer import MODES, Line, bill, order, save

STEPS = ["0.01", "0.05", "1"]
CASES = ["fair"] * 30 + ["deeper on a line", "deeper on the note"] * 5
rng = random.Random(1)


def random_line(n, step):
    # An hour costs enough that one percent of it can't be put down to rounding.
    per = rng.choice([1, 1, 3, 8])
    price = Decimal(rng.randint(2_000_000, 9_000_000)) / 1000 * Decimal(step) * per
    return Line(f"Item {n}", Decimal(rng.randint(12, 400)) / 4, price, per,
                discount=Decimal(rng.choice(["0", "2.5", "10", "33.3", "50"])),
                rate=Decimal(rng.choice(["8.1", "19"])))


def run(rules):
    result = preflight(rules)
    assert result.returncode == 1, result.stderr
    rows = re.findall(r"(?:SEND|HOLD)  \D+ ([CB]\d+) .*\n(?: +(.*?):)?", result.stdout)
    return dict(rows), set(re.findall(r"^warning: records/(C\d+)\.xml", result.stderr, re.M))


rules, notes, invoices = [], {}, {}
for n, (mode, step, case) in enumerate(itertools.product(MODES, STEPS, CASES)):
    client = f"Client {n}"
    rule = {"client": client, "mode": mode, "step": step, "tax": "per_group"}
    rules.append(rule)
    lines = [random_line(at, step) for at in range(rng.randint(1, 4))]
    off = rng.choice([0, 5, Decimal("12.5")])
    save(f"records/O{n}.xml", order("PO-1", client, lines, 10**12, limits_hours=True))
    save(f"records/A{n}.xml", bill("Invoice", f"A{n}", client, "PO-1", lines, rule, off)[0])

    again = [replace(line, quantity=Decimal(rng.randint(4, int(line.quantity * 4) - 4)) / 4)
             for line in lines[:rng.randint(1, len(lines))]]
    deeper = replace(again[0], discount=again[0].discount + (case == "deeper on a line"))
    note_off = off + (case == "deeper on the note")
    note = bill("CreditNote", f"C{n}", client, f"A{n}", [deeper] + again[1:], rule, note_off)
    save(f"drafts/C{n}.xml", note[0])
    save(f"drafts/B{n}.xml", bill("Invoice", f"B{n}", client, "PO-1", again, rule, off)[0])
    notes[f"C{n}"] = "discounts" if case == "deeper on the note" else ""
    invoices[f"B{n}"] = "" if case == "fair" else "order PO-1 line 1 quantity"

assert run(rules) == (notes | invoices, set())

# The notes free the same hours from the records, even those that shouldn't have gone out.
for number in notes:
    Path(f"drafts/{number}.xml").rename(f"records/{number}.xml")
assert run(rules) == (invoices, {number for number, hold in notes.items() if hold})
