#!/usr/bin/env python3
"""Has Python work out random invoices under every rounding rule. Each has to be sent, unless a
negative line would free the order, and a copy with one figure a cent off has to be held for that
figure."""
import itertools
import random
import re
from decimal import Decimal

from command import preflight
from writer import MODES, Line, bill, order, save

STEPS = [("0.01", "0.01"), ("0.01", "0.05"), ("1", "1"), ("0.001", "0.01")]
rng = random.Random(1)


def random_line(n):
    # Short numbers make ties, and long ones would defeat a float.
    quantity = rng.choice([Decimal(rng.randint(-8, 400)) / 4,
                           Decimal(rng.randrange(10**22)).scaleb(-20)])
    price = Decimal(rng.randrange(10**rng.choice([4, 5, 20]))).scaleb(-rng.choice([0, 2, 4]))
    return Line(f"Item {n}", quantity, price, per=rng.choice([1, 1, 3, 8]),
                discount=Decimal(rng.choice(["0", "2.5", "10", "50"])),
                rate=Decimal(rng.choice(["0", "8.1", "19", "25"])))


rules, expected, falls = [], {}, {}
for n, (mode, (step, payable_step), tax, _) in enumerate(
        itertools.product(MODES, STEPS, ["per_group", "per_line"], range(20))):
    client = f"Client {n}"
    rule = {"client": client, "mode": mode, "step": step, "payable_step": payable_step, "tax": tax}
    rules.append(rule)
    lines = [random_line(at) for at in range(rng.randint(1, 6))]
    save(f"records/{n}.xml", order("PO-1", client, lines, 10**30))

    terms = (client, "PO-1", lines, rule, rng.choice([0, 5]))
    right, figures = bill("Invoice", f"R{n}", *terms)
    name, error = rng.choice(list(figures)), Decimal(rng.choice(["0.01", "-0.01"]))
    save(f"drafts/R{n}.xml", right)
    save(f"drafts/W{n}.xml", bill("Invoice", f"W{n}", *terms, errors={name: error})[0])
    expected[f"W{n}"] = (name, figures[name] + error, figures[name])
    for at, line in enumerate(lines, 1):
        for kind, value in [("amount", figures[f"line {at} amount"]), ("quantity", line.quantity)]:
            if value < 0:
                falls.setdefault(f"R{n}", (f"line {at} {kind}", -value))

run = preflight(rules)
assert (run.returncode, run.stderr) == (1, ""), run.stderr
holds = re.findall(r"HOLD  invoice (\S+) .*\n +(.*): is (.*), should be (.*)", run.stdout)
for number, name, stated, right in holds:
    assert expected.get(number) == (name, Decimal(stated), Decimal(right)), (number, name)
assert len(holds) == len(rules)
fallen = re.findall(r"HOLD  invoice (\S+) .*\n +order PO-1 (.*): would fall by (.*),", run.stdout)
assert {number: (name, Decimal(by)) for number, name, by in fallen} == falls
to_send = len(rules) - len(falls)
assert run.stdout.endswith(f"\n{to_send} to send, {2 * len(rules) - to_send} to hold\n")
