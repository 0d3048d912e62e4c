#!/usr/bin/env python3
"""Writes orders that give just quantities and prices, under every rounding rule. An invoice for all
of one has to be sent, and has to leave nothing of the order's total or of its first line."""
import itertools
import random
import re
from dataclasses import replace
from decimal import Decimal

from command import preflight
from writer import MODES, Line, bill, order, save

rng = random.Random(1)

rules, expected = [], {}
for n, (mode, step, _) in enumerate(itertools.product(MODES, ["0.01", "0.05", "1"], range(10))):
    client = f"Client {n}"
    rule = {"client": client, "mode": mode, "step": step, "tax": "per_group"}
    rules.append(rule)
    lines = [Line(f"Item {at}", Decimal(rng.randint(4, 400)) / 4,
                  Decimal(rng.randint(50_000, 900_000)) / 1000, per=rng.choice([1, 3, 8]))
             for at in range(rng.randint(1, 4))]
    unstated = r"<cbc:(LineExtension|TaxExclusive)Amount.*?Amount>"
    save(f"records/{n}.xml", re.sub(unstated, "", order("PO-1", client, lines, 0, limits_hours=True)))

    # They're checked in this order. The first has a charge of 100% on top.
    whole, figures = bill("Invoice", f"B{n}", client, "PO-1", lines, rule)
    one_more = [replace(lines[0], quantity=Decimal(1))]
    save(f"drafts/A{n}.xml", bill("Invoice", f"A{n}", client, "PO-1", lines, rule, -100)[0])
    save(f"drafts/B{n}.xml", whole)
    save(f"drafts/C{n}.xml", bill("Invoice", f"C{n}", client, "PO-1", one_more, rule)[0])
    expected[f"A{n}"] = ("total", figures["total before tax"], figures["total before tax"])
    expected[f"C{n}"] = ("line 1 amount", 0, figures["line 1 amount"])

run = preflight(rules)
assert (run.returncode, run.stderr) == (1, ""), run.stderr
holds = re.findall(r"HOLD  invoice (\S+) .*\n +order PO-1 (.*): .* but (.*) of (.*) is", run.stdout)
for number, name, left, limit in holds:
    assert expected.get(number) == (name, Decimal(left), Decimal(limit)), (number, name, limit)
assert len(holds) == len(expected)
assert run.stdout.endswith(f"\n{len(rules)} to send, {len(expected)} to hold\n")
