#!/usr/bin/env python3
"""Checks a month's drafts for 400 clients against four years of bills, and one very long invoice."""
from decimal import Decimal

from command import preflight
from writer import CENTS, Line, bill, order, save

CLIENTS, MONTHS = 400, 50


def work(month, items=5):
    prefix = f"{2022 + month // 12}-{month % 12 + 1:02}"
    return [Line(f"Item {n}", Decimal(10), Decimal(100), period=(f"{prefix}-01", f"{prefix}-28"))
            for n in range(items)]


# Every order is used up, but every other client has had a month credited.
for n in range(CLIENTS):
    client, po = f"Client {n}", f"PO-{n}"
    save(f"records/{n}/order.xml", order(po, client, work(0), MONTHS * 5000))
    for month in range(MONTHS + 1):
        folder = "drafts" if month == MONTHS else f"records/{n}"
        save(f"{folder}/{n}-{month}.xml", bill("Invoice", f"{n}-{month}", client, po, work(month))[0])
    if n % 2 == 0:
        save(f"records/{n}/credit.xml", bill("CreditNote", f"C{n}", client, f"{n}-7", work(7))[0])

save("records/long-order.xml", order("PO-L", "Long", work(0, 5000), 10_000_000))
save("records/long.xml", bill("Invoice", "L0", "Long", "PO-L", work(0, 5000))[0])
save("drafts/long.xml", bill("Invoice", "L1", "Long", "PO-L", work(0, 5000))[0])
save("drafts/long-credit.xml", bill("CreditNote", "CL", "Long", "L0", work(0, 5000))[0])

run = preflight([CENTS])
assert (run.returncode, run.stderr) == (1, ""), run.stderr
assert run.stdout.count("total: needs 5000.00, but 0.00 of 250000.00 is left") == 200
assert run.stdout.endswith("\n202 to send, 200 to hold\n")
