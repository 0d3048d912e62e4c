# Reviews

## 2027-01-08, at 01ba52a
Tried on the built program:
- Versions that replace, restore, reword, renumber or merge lines, with ties, bad and far dates,
  copies, changes and cancellations. The latest version's prices and dates held, and so did its stops.
- The gaps that README.md and NOTES.md name.
- Files that are cut short, doubled, nested, linked, piped or in other encodings, one folder inside
  the other, control characters, 100-digit numbers, a 200 MB attachment and 2,000-line bills.
- 1,500 random sets of records and drafts. Each was run again shuffled with one record filed twice,
  and again with its sent drafts filed. Nothing panicked.

### Bugs, worst first
Each case has one client and one order, in EUR, rounded half up to the cent. Orders state no total
and tax is VAT S 19%, unless the case says otherwise. Bills are for different days, and are dated in
the order given. "10 h at 100" is a quantity and a price.

**1. An order line is billed in full twice after a version puts it back.**
- Records: January's version has line 1, Advice (item A), 10 h at 100. A sent invoice bills all of
  it, naming line 1 and item A. March's has just line 1, Training (item T), 10 h at 100. May's has
  January's line 1 again, unchanged, and Training as line 2.
- Drafts: 10 more hours of Advice on line 1, and the first 10 h of Training on line 2.
- Right: hold Advice and send Training, as it does without March's file. That's rule 2, and NOTES.md
  says that billing follows its work, even on a line that had been left out.
- Did: sent Advice without a warning, making 20 h of the 10 ordered. Training is held, even alone,
  with "needs 1000.00, but 0.00 of 1000.00 is left".

**2. An order line is billed in full twice after a version adds a line above it.**
- Records: January's version has line 1, Advice, 10 h at 150, and line 2, Advice, 40 h at 100. A sent
  invoice bills 10 h at 150, naming line 1. March's puts Workshop, 1 h at 500, first, so that the two
  are now lines 2 and 3, otherwise unchanged.
- Draft: 10 more hours at 150, on line 2.
- Right: hold it, by rule 2. README.md says that lines are followed by their prices too. Its warning
  about lines for one item that "trade numbers" comes close, but these only move down one place.
- Did: sent it without a warning. A draft for the unbilled 40 h on line 3 is held, with "needs
  4000.00, but 2500.00 of 4000.00 is left".

**3. A draft passes its order line if a rebate once had that line's number.**
- Records: January's version has line 1, Advice, 10 h at 100, and line 2, Rebate, amount -500. A sent
  invoice bills both. March's has line 1, Advice, 20 h at 100, and line 2, Travel, amount 1000.
- Draft: Travel for 1500, on line 2.
- Right: hold it, by rule 2. Only 1000 of travel was ever ordered.
- Did: sent it. A cent more is held with "needs 1500.01, but 1500.00 of 1000.00 is left".

**4. A credit note pays back more than its invoice, as tax that was never charged.**
- Records: an order for 20 h at 100, with a total of 3000. A sent invoice has 10 h at 100 under S 19%,
  and a charge of 500 on the whole document under Z 0%. Its tax is 190.00, and 1690.00 is payable.
- Draft: a note for that line and that charge, but with the charge under S 19%. Its tax is 285.00.
- Right: hold it. It credits 1500 at 19% where 1000 was billed, and so pays back 95.00 too much.
- Did: "SEND credit note C 1785.00 EUR".

**5. A second copy of an order's first version changes the list.**
- Records: January's version has line 1, Advice, and line 2, Design, each 10 h at 100. Sent invoice I1
  bills 10 h of Advice, naming no order line. March's doubles Design and adds line 3, Advice, 10 h at
  100. Sent invoice I2 bills all of line 3, naming it.
- Drafts: a note that names I1 and I2, for 10 h of Advice at 100 on order line 3, and an invoice for
  8 h on line 3, on I2's days. Both are sent. Now file January's version twice, byte for byte.
- Right: the same list, since it's only a copy.
- Did: held the note with "could credit any of 2 invoice lines", and the invoice as already billed.
  If the note has been sent, the copy makes it free nothing, with a warning.

**6. A long credit note that lists its invoice's lines at the top takes minutes, on every run.**
- Input: a sent invoice with 2,000 lines, each 1 h at 100 on order line 1 under its own item name. A
  note credits them all. Its one `BillingReference`, on the document, names the invoice and has a
  `BillingReferenceLine` for each line.
- Right: about the 0.3 s that it takes when each line has its own reference.
- Did: the right list in 112 s (14 s for 1,000 lines, 1.6 s for 500). With the note filed, a run for
  one short draft took 116 s.

### For the owner to decide
All of these were seen, and may be deliberate. Each draft is sent without a warning.

README.md doesn't tell the desk about these:
- **A line that's cancelled in a version.** The latest `Order` gives it the `LineStatusCode`
  `Cancelled`, and it can still be billed.
- **Sister companies.** North and South share a VAT number, and each has an order with one number.
  South's later one, for 100 h, is taken as a version of North's 10 h, and North is billed for 50 h.
- **A renamed line whose old name goes to a new line.** Line 1, Advice, is fully billed. A version
  calls it "Advice, phase 1" and adds line 2, Advice, at a new rate. Line 1 is then billed in full
  again, even for the same days, and line 2's first invoice is held.
- **The old rate by way of a charge.** A version cuts the rate from 100 to 90. A line for 5 h at 90
  with a charge of 50 is sent.
- **A change's line without a price,** even with status 4 (no action), lifts the agreed price. If the
  order states a total, hours that were ordered at 100 are sent at 500.
- **A version in another unit.** 10 days at 800 are all billed, and then become 80 h at 120. Another
  13 h are sent.
- **A period with only a `StartDate`** is one day, so the rest of that month can be billed again.
- **A rule's misspelled `client`** fits nobody, and that client's drafts get the next rule.
- **An old version that's reissued with a new date** undoes the later ones, even with `CopyIndicator`
  true. One with a mistyped year, such as 9999, outranks all that follow.

README.md's own gaps behave as it says. Leaving out those that the owner has settled, these could
cost the most:
- **Merged lines.** Two lines of 10 h, the second fully billed, become one of 20 h. All 20 h are sent
  if the order's total has room. A line that's reworded and renumbered is likewise billed again, even
  for the same days.
- **Old line numbers.** A sent invoice in other words than the order's lands on the wrong line, and
  its own can be billed again. That also happens on the version's date, and not only after it.
- **Work that's paid back twice.** It needs no negative invoice. One for 15 h less January's 10 h is
  sent, and once it's filed, so is a credit note for January's 10 h.

Two of NOTES.md's open questions hold up fair drafts. If a fully billed order for 1000 is sent again
with just a new line for 1000, none of that line can be billed. A version in a new currency stops the
run for every client, if its order has been billed.
