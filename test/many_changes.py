#!/usr/bin/env python3
"""Follows 400 orders through 25 top-ups each, and a very long one through a change to each line."""
from decimal import Decimal

from command import preflight
from writer import CENTS, Line, bill, change, order, save

CLIENTS, CHANGES = 400, 25


def work(hours, items=1):
    return [Line(f"Item {n}", Decimal(hours), Decimal(100)) for n in range(items)]


# Each change adds an hour, and every other client is billed for one too many.
for n in range(CLIENTS):
    client = f"Client {n}"
    save(f"records/{n}/order.xml", order("PO-1", client, work(0), 0, limits_hours=True))
    for hours in range(1, CHANGES + 1):
        save(f"records/{n}/{hours}.xml",
             change(hours, "PO-1", client, work(hours), hours * 100, limits_hours=True))
    save(f"drafts/{n}.xml", bill("Invoice", n, client, "PO-1", work(CHANGES + n % 2))[0])

save("records/long-order.xml", order("PO-L", "Long", work(1, 5000), 500_000, limits_hours=True))
save("records/long-change.xml",
     change(1, "PO-L", "Long", work(2, 5000), 1_000_000, limits_hours=True))
save("records/long.xml", bill("Invoice", "L0", "Long", "PO-L", work(1, 5000))[0])
save("drafts/long.xml", bill("Invoice", "L1", "Long", "PO-L", work(1, 5000))[0])

run = preflight([CENTS])
assert (run.returncode, run.stderr) == (1, ""), run.stderr
assert run.stdout.count("line 1 amount: needs 2600.00, but 2500.00 of 2500.00 is left") == 200
assert run.stdout.endswith("\n201 to send, 200 to hold\n")
