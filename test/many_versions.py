#!/usr/bin/env python3
"""Follows 400 orders through 25 versions each, one through 2,000, and a very long one whose lines
are all renumbered."""
from datetime import date, timedelta
from decimal import Decimal

from command import preflight
from writer import CENTS, Line, bill, order, save

CLIENTS, VERSIONS = 400, 25


def work(hours, items=1):
    return [Line(f"Item {n}", Decimal(hours), Decimal(100)) for n in range(items)]


def version(day, client, lines, value):
    issued = date(2020, 1, 1) + timedelta(day)
    return order("PO-1", client, lines, value, limits_hours=True).replace("2027-01-04", str(issued))


def follow(client, versions, excess):
    """Each version adds an hour, and one has been billed."""
    for hours in range(1, versions + 1):
        save(f"records/{client}/{hours}.xml", version(hours, client, work(hours), hours * 100))
    save(f"records/{client}/sent.xml", bill("Invoice", f"{client}-0", client, "PO-1", work(1))[0])
    rest = work(versions - 1 + excess)
    save(f"drafts/{client}.xml", bill("Invoice", f"{client}-1", client, "PO-1", rest)[0])


for n in range(CLIENTS):
    follow(f"Client{n}", VERSIONS, excess=n % 2)
follow("Busy", 2000, excess=0)

save("records/long-1.xml", version(1, "Long", work(1, 5000), 500_000))
save("records/long-2.xml", version(2, "Long", work(2, 5000)[::-1], 1_000_000))
save("records/long.xml", bill("Invoice", "L0", "Long", "PO-1", work(1, 5000))[0])
save("drafts/long.xml", bill("Invoice", "L1", "Long", "PO-1", work(1, 5000))[0])

run = preflight([CENTS])
assert (run.returncode, run.stderr) == (1, ""), run.stderr
assert run.stdout.count("line 1 amount: needs 2500.00, but 2400.00 of 2500.00 is left") == 200
assert run.stdout.endswith("\n202 to send, 200 to hold\n")
