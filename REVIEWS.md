# Reviews
Bugs 2, 4, 7, 8, 9 and 10 have since been put right, within the limits that README.md gives.

## 2027-01-08, at 01ba52a
Tried on the built program:
- Versions that replace, restore, reword, renumber or merge lines, with ties, bad and far dates,
  copies, changes and cancellations. The latest version's prices and dates held, and so did its stops.
- The gaps that README.md and NOTES.md name.
- Files that are cut short, doubled, nested, linked, piped or in other encodings, one folder inside
  the other, control characters, 100-digit numbers, a 200 MB attachment and 2,000-line bills.
- 1,500 random sets of records and drafts. Each was run again shuffled with one record filed twice,
  and again with its sent drafts filed. Nothing panicked.

### Bugs, worst first
Each case has one client and one order, in EUR, rounded half up to the cent. Orders state no total
and tax is VAT S 19%, unless the case says otherwise. Bills are for different days, and are dated in
the order given. "10 h at 100" is a quantity and a price.

**1. An order line is billed in full twice after a version puts it back.**
- Records: January's version has line 1, Advice (item A), 10 h at 100. A sent invoice bills all of
  it, naming line 1 and item A. March's has just line 1, Training (item T), 10 h at 100. May's has
  January's line 1 again, unchanged, and Training as line 2.
- Drafts: 10 more hours of Advice on line 1, and the first 10 h of Training on line 2.
- Right: hold Advice and send Training, as it does without March's file. That's rule 2, and NOTES.md
  says that billing follows its work, even on a line that had been left out.
- Did: sent Advice without a warning, making 20 h of the 10 ordered. Training is held, even alone,
  with "needs 1000.00, but 0.00 of 1000.00 is left".

**2. An order line is billed in full twice after a version adds a line above it.**
- Records: January's version has line 1, Advice, 10 h at 150, and line 2, Advice, 40 h at 100. A sent
  invoice bills 10 h at 150, naming line 1. March's puts Workshop, 1 h at 500, first, so that the two
  are now lines 2 and 3, otherwise unchanged.
- Draft: 10 more hours at 150, on line 2.
- Right: hold it, by rule 2. README.md says that lines are followed by their prices too. Its warning
  about lines for one item that "trade numbers" comes close, but these only move down one place.
- Did: sent it without a warning. A draft for the unbilled 40 h on line 3 is held, with "needs
  4000.00, but 2500.00 of 4000.00 is left".

**3. A draft passes its order line if a rebate once had that line's number.**
- Records: January's version has line 1, Advice, 10 h at 100, and line 2, Rebate, amount -500. A sent
  invoice bills both. March's has line 1, Advice, 20 h at 100, and line 2, Travel, amount 1000.
- Draft: Travel for 1500, on line 2.
- Right: hold it, by rule 2. Only 1000 of travel was ever ordered.
- Did: sent it. A cent more is held with "needs 1500.01, but 1500.00 of 1000.00 is left".

**4. A credit note pays back more than its invoice, as tax that was never charged.**
- Records: an order for 20 h at 100, with a total of 3000. A sent invoice has 10 h at 100 under S 19%,
  and a charge of 500 on the whole document under Z 0%. Its tax is 190.00, and 1690.00 is payable.
- Draft: a note for that line and that charge, but with the charge under S 19%. Its tax is 285.00.
- Right: hold it. It credits 1500 at 19% where 1000 was billed, and so pays back 95.00 too much.
- Did: "SEND credit note C 1785.00 EUR".

**5. A second copy of an order's first version changes the list.**
- Records: January's version has line 1, Advice, and line 2, Design, each 10 h at 100. Sent invoice I1
  bills 10 h of Advice, naming no order line. March's doubles Design and adds line 3, Advice, 10 h at
  100. Sent invoice I2 bills all of line 3, naming it.
- Drafts: a note that names I1 and I2, for 10 h of Advice at 100 on order line 3, and an invoice for
  8 h on line 3, on I2's days. Both are sent. Now file January's version twice, byte for byte.
- Right: the same list, since it's only a copy.
- Did: held the note with "could credit any of 2 invoice lines", and the invoice as already billed.
  If the note has been sent, the copy makes it free nothing, with a warning.

**6. A long credit note that lists its invoice's lines at the top takes minutes, on every run.**
- Input: a sent invoice with 2,000 lines, each 1 h at 100 on order line 1 under its own item name. A
  note credits them all. Its one `BillingReference`, on the document, names the invoice and has a
  `BillingReferenceLine` for each line.
- Right: about the 0.3 s that it takes when each line has its own reference.
- Did: the right list in 112 s (14 s for 1,000 lines, 1.6 s for 500). With the note filed, a run for
  one short draft took 116 s.

### For the owner to decide
All of these were seen, and may be deliberate. Each draft is sent without a warning.

README.md doesn't tell the desk about these:
- **A line that's cancelled in a version.** The latest `Order` gives it the `LineStatusCode`
  `Cancelled`, and it can still be billed.
- **Sister companies.** North and South share a VAT number, and each has an order with one number.
  South's later one, for 100 h, is taken as a version of North's 10 h, and North is billed for 50 h.
- **A renamed line whose old name goes to a new line.** Line 1, Advice, is fully billed. A version
  calls it "Advice, phase 1" and adds line 2, Advice, at a new rate. Line 1 is then billed in full
  again, even for the same days, and line 2's first invoice is held.
- **The old rate by way of a charge.** A version cuts the rate from 100 to 90. A line for 5 h at 90
  with a charge of 50 is sent.
- **A change's line without a price,** even with status 4 (no action), lifts the agreed price. If the
  order states a total, hours that were ordered at 100 are sent at 500.
- **A version in another unit.** 10 days at 800 are all billed, and then become 80 h at 120. Another
  13 h are sent.
- **A period with only a `StartDate`** is one day, so the rest of that month can be billed again.
- **A rule's misspelled `client`** fits nobody, and that client's drafts get the next rule.
- **An old version that's reissued with a new date** undoes the later ones, even with `CopyIndicator`
  true. One with a mistyped year, such as 9999, outranks all that follow.

README.md's own gaps behave as it says. Leaving out those that the owner has settled, these could
cost the most:
- **Merged lines.** Two lines of 10 h, the second fully billed, become one of 20 h. All 20 h are sent
  if the order's total has room. A line that's reworded and renumbered is likewise billed again, even
  for the same days.
- **Old line numbers.** A sent invoice in other words than the order's lands on the wrong line, and
  its own can be billed again. That also happens on the version's date, and not only after it.
- **Work that's paid back twice.** It needs no negative invoice. One for 15 h less January's 10 h is
  sent, and once it's filed, so is a credit note for January's 10 h.

Two of NOTES.md's open questions hold up fair drafts. If a fully billed order for 1000 is sent again
with just a new line for 1000, none of that line can be billed. A version in a new currency stops the
run for every client, if its order has been billed.

## 2027-01-08, second review, at 01b07ab
The code is as it was above, so this left versions alone. Tried on the built program:
- Credit notes that meet rebates, discounts, timesheets, prepayments and sent notes with warnings.
- Clients' identifiers, odd rules, file names that aren't UTF-8, and UBL figures that aren't read.
- One large client, and 20,000 orders with an invoice each, which took 8 s.
- 1,000 random histories without ordered rebates. Each sent draft counted the same once filed. Each
  invoice's exact reversal put the verdicts back as they were, but for two that rule 9 held.
- 4,000 runs with an element dropped, repeated or given an odd value. Nothing panicked.

### Bugs, worst first
They're numbered on from those above, and the cases have the same defaults.

**7. A line is paid back twice if its first note got a warning.**
- Records: an order and a sent invoice I1, each with line 1, Advice, and line 2, Design, both 10 h at
  100. I1 is dated only by its delivery, on January 31. Sent note C1 names I1's line 1 and credits all
  of it, for January 5 to 9. So it gets a warning and frees nothing, as README.md says.
- Drafts: C2, which is C1 without its period, and C3, for all of line 2.
- Right: hold C2 and send C3. README.md and NOTES.md both say that what such a note gave back can't be
  credited again, and C2 is held if I1 has no second line.
- Did: sent C2, making 2000 paid back on a line of 1000, and held C3 with "0.00 is left to credit".
  The only warning is C1's. The repeat is also sent if C1 fits no line because its item is reworded.

**8. A note that leaves out its invoice's discount pays back more than the whole invoice.**
- Records: the order of bug 7. A sent invoice has Advice, 10 h at 100 under S 19%, Design, 2 h at 100
  under Z 0%, and a discount of 200 on the whole document under S 19%. Its tax is 152.00, and 1152.00
  is payable.
- Draft: a note for just the Advice, 10 h at 100. Unlike bug 4's, it has no discount or charge.
- Right: hold it. It credits 1000 at 19% where 800 was billed, and so pays back 238.00 too much.
- Did: "SEND credit note C1 1190.00 EUR", without a warning.

**9. An invoice with an ordered rebate can't be reversed, and half of the rebate can't be billed.**
- Records: an order with line 1, Advice, 10 h at 100, and line 2, Rebate, amount -100. A sent invoice
  bills both for January, as README.md advises.
- Drafts: a note with just the same two lines, and a new invoice for the same work.
- Right: send both. The note puts the order back to nothing billed, and README.md says that an order
  line for a rebate doesn't limit it.
- Did: held the note with "line 2 amount: needs 100.00, but 0.00 of -100.00 is left", and the invoice
  as already billed. A note for just the Advice is held too, with or without 100 off the document.
  With 100 off the line it's sent, but frees no days.
- Likewise, with nothing billed yet, a draft for 5 h and a rebate of -50 is held with "needs -50.00,
  but -100.00 of -100.00 is left". The same 5 h with no rebate at all are sent.

**10. Two unrelated clients are taken for one if different kinds of identifier have the same digits.**
- Records: Acme, VAT number DE1, orders 10 h at 100, and gives 1000 as its own `PartyIdentification`.
  Sent invoice I1 bills it all for January. Bolt, VAT number DE2, is our customer number 1000, which
  its bills give as `SupplierAssignedAccountID`.
- Drafts: a note to Bolt that names I1 by mistake, and an invoice to Acme for January's 10 h again.
- Right: hold both, as another client's invoice and as already billed. The two share no name, and no
  identifier of the same kind.
- Did: sent both without a warning, so Acme is billed twice, against rules 2 and 4. Without the note,
  Bolt's fair invoice for the same item and days, on its own order, is held as "already billed on
  invoice I1". They're also merged if two `PartyIdentification`s differ in `schemeID`, 0184 and 0106.

**11. Some tax figures are sent a cent off.**
- Drafts, each for 10 h at 100 on an order with room: one whose line has a `TaxTotal` of 190.00, with
  a `TaxSubtotal` of 190.01 on 1000.00, and one whose `WithholdingTaxTotal` is 150.01 for 15% of 1000.
- Right: hold both, by SPEC.md and rule 1. EN 16931 doesn't use these elements, but UBL does, and
  README.md doesn't list them as unchecked. A cent off in the line's `TaxTotal` itself is held.
- Did: sent both without a warning. So it did with a `PaymentTerms/Amount` of 1190.01 where 1190.00 is
  payable, and with a single `PrepaidPayment` of 500.01 where `PrepaidAmount` is 500.00.

**12. A month's drafts for one large client take minutes.**
- Input: 250 consultants at one client, each with an order and an item number of their own, and 36
  monthly invoices of 20 one-day rows. That's 9,000 sent bills, without a credit note, and 250 drafts.
- Right: about the 13 s that the same bills take when each consultant has another client.
- Did: the right list in 166 s, or 31 s for 100 consultants. README.md's 400 drafts against 20,000
  bills, of 5 rows each, took 56 s for one client and 11 s for 400.

### For the owner to decide
All of these were seen, and may be deliberate. README.md's lists for the desk have none of them.

Sent without a warning:
- **A note's period on the whole document isn't compared.** A note for February that names January's
  invoice frees January, which is then billed again. With that period on its line, it's held.
- **A note whose line number and item disagree,** without item numbers. One for Advice that names
  Design's line frees Design. An invoice can likewise bill used-up Advice on Design's order line.
- **The same partial credit twice.** Two notes each give back 8 h for January 5, of a 100 h line for
  January. Then 16 h are billed for that day.
- **A note that leaves out its line's discount.** Of 10 h at 100 less 200, a note for 8 h at 100 frees
  all 10 h and every day.
- **A sent note that's written with minus signs** counts as a charge. After one for -1000, a draft pays
  back 2000 on an invoice of 1000.
- **A corrected invoice (type 384)** counts beside the one that it replaces, and both can be credited.
- **A negative `PrepaidAmount`.** With -500, a note pays back 1690 on an invoice of 1190.
- **A small price's discount.** 10% off 0.04 a word may be stated as 0, which is 400 on 100,000 words.
- **A change that writes line 00010 as 10** adds a line. A top-up from 10 h to 12 h then allows 22 h.
- **A closed line's money** can be billed as a charge on the whole invoice.
- **A sent invoice in another unit.** After 10 days on a line of 80 h with no price, all 80 h are sent.
- **A line's period outside its invoice's,** as with last year's date on January's work, hides a repeat.
- **An order's `MaximumQuantity`, a line's `RequestedDeliveryPeriod` and the seller** aren't read.

Held though fair:
- **A note that exactly reverses a timesheet,** whose rows share an item and the invoice's period, gets
  "could credit any of 2 invoice lines". Each row has to name its invoice line, which EN 16931 has no
  field for. Such a note that's been sent frees nothing, so the corrected invoice is held.
- **A final invoice after an advance.** On an order of 1000 with 300 billed in advance (type 386), one
  for 1000 that deducts the advance as `PrepaidAmount` is held as past the order.
- **A rule that names the client by a VAT number that's only on its invoices.** The order is rounded by
  the next rule, so 2.5 h at 133.33, just as ordered, can get "needs 333.33, but 333.32 of 333.32 is
  left".
