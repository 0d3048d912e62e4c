#!/usr/bin/env python3
"""Checks two whole lists, in which the drafts differ only by a cent or by their client's rule."""
from decimal import Decimal

from command import preflight
from writer import CENTS, Line, bill, order, save

CENT = Decimal("0.01")

# The amount payable is a cent off in the first four, but an earlier figure is shown if it's off too.
lines = [Line("Advice", Decimal("7.5"), Decimal("100.03"), discount=Decimal(10))]
save("records/Acme.xml", order("PO-1", "Acme", lines, Decimal("750.23"), limits_hours=True))
for n, figure in enumerate(["line 1 discount 1", "discount 1", "VAT S 19% tax", "amount payable"], 1):
    errors = {figure: CENT, "amount payable": CENT}
    save(f"drafts/I{n}.xml", bill("Invoice", f"I{n}", "Acme", "PO-1", lines, CENTS, 2, errors)[0])
save("drafts/I5.xml", bill("Invoice", "I5", "Acme", "PO-1", lines, CENTS, 2)[0])

run = preflight([CENTS])
assert (run.returncode, run.stderr) == (1, ""), run.stderr
assert run.stdout == """\
HOLD  invoice I1  787.44 EUR  drafts/I1.xml
      line 1 discount 1: is 75.03, should be 75.02
HOLD  invoice I2  787.44 EUR  drafts/I2.xml
      discount 1: is 13.51, should be 13.50
HOLD  invoice I3  787.44 EUR  drafts/I3.xml
      VAT S 19% tax: is 125.73, should be 125.72
HOLD  invoice I4  787.44 EUR  drafts/I4.xml
      amount payable: is 787.44, should be 787.43
SEND  invoice I5  787.43 EUR  drafts/I5.xml
1 to send, 4 to hold
""", run.stdout

# The same two hours, for a client with a rule of its own and for one with none.
per_line = {"client": "Bolt", "mode": "half_even", "step": "0.01", "tax": "per_line"}
cash = per_line | {"payable_step": "0.05"}
hour = Line("Advice", Decimal(1), Decimal("101.50"))
drafts = [("Acme", CENTS), ("Bolt", CENTS), ("Bolt", per_line), ("Bolt", cash), ("Cole", CENTS)]
for n, (client, rule) in enumerate(drafts, 1):
    save(f"records/{client}.xml", order("PO-1", client, [hour], 1015))
    save(f"drafts/I{n}.xml", bill("Invoice", f"I{n}", client, "PO-1", [hour, hour], rule)[0])

run = preflight([cash, CENTS | {"client": "Acme"}])
assert (run.returncode, run.stderr) == (1, ""), run.stderr
assert run.stdout == """\
SEND  invoice I1  241.57 EUR  drafts/I1.xml
HOLD  invoice I2  241.57 EUR  drafts/I2.xml
      VAT S 19% tax: is 38.57, should be 38.56
HOLD  invoice I3  241.56 EUR  drafts/I3.xml
      rounding amount: is 0.00, should be -0.01
SEND  invoice I4  241.55 EUR  drafts/I4.xml
HOLD  invoice I5  241.57 EUR  drafts/I5.xml
      rounding: no rule covers this client in EUR
2 to send, 3 to hold
""", run.stdout
