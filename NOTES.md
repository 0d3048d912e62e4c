# Notes

## Rules that must always hold
1. Nothing is sent with a figure that's off, even by a cent, from what exact decimal arithmetic and
   the supplied rounding rule give.
2. No draft is sent that would take its order as it now stands, or a line of it, past what was
   ordered, counting earlier bills, credit notes and the drafts ahead of it in the list.
3. No invoice that's sent frees any of an order, and no credit note is sent that takes the amount
   billed on an order, or a line of it, below zero.
4. An ordered rebate is the one exception to rules 2 and 3. An invoice may lower what's billed on its
   line, and a draft may raise that amount as far as zero, but never above.
5. No invoice is sent that bills a cancelled order, a closed line or a day outside the order's dates,
   or at a price or for a day that only an earlier version allowed.
6. A credit note frees only the lines and amounts that it credits, and never more than was billed.
   It frees lines, hours and days only with the money that it gives back for them. One that's sent
   is booked in full, and counts the same once it's in the records.
7. No note is sent that credits more of a line, in a tax category and rate, or in total, than its
   invoice has left to credit.
8. No client is billed twice for the same service on the same day. Days that a partial credit freed
   are billed again for no more hours than were credited.
9. No change or cancellation lowers what counts as billed on an order line or an order, or frees a
   billed day. README.md has the one exception, for a sent note that names the wrong order line.
10. Two clients are never taken for one just because different kinds of identifier have the same
    digits.
11. A draft that's held uses up nothing and frees nothing.
12. Every draft is on the list once, and one that's held shows the first figure that goes wrong.
    What can't be read is never taken to be fine.
13. The list is the same however the records' files are named or ordered.

## Other rules
The list:
- Unreadable files and stray orders come first, then credit notes, then invoices, each by date and
  number. A credit note for an invoice that's still a draft is held.
- A change or a cancellation among the drafts is held as a stray order, under the order's number.
- A file that's named or linked twice is listed once.
- An Invoice with a credit note's type code is unreadable, and so is a CreditNote with any other.
- An invoice's checks run in this order: its rounding rule, a number that's already been sent, its
  lines, its discounts and charges, tax groups, totals, finding the order, its cancellation, its
  changes, its value, each line's order line, whether that's closed and its terms, earlier versions'
  lines, the order's dates, periods, and what's left of each order line and of the order.
- A note's checks start the same way, as far as its totals. Then come each line's invoice line, a
  discount or charge that spans invoices, what's left of each line, the total that's still billed, its
  discount, its tax categories, what's left of the total, its date, a rise on the order, a fall below
  zero on an order line and then on the order, and what's left in each tax category.

Figures:
- Quantity times price is rounded once, and then each discount or charge is rounded by itself.
- Without a `BaseAmount`, a percentage is of the line before its discounts, or for the whole document,
  of the lines in the same tax category. A percentage off a price is of the list price.
- `MultiplierFactorNumeric` is a percentage, as in EN 16931, so a draft that writes 0.1 for 10% is
  held.
- A draft invoice's VAT rate is checked against its code just ahead of each group's taxable amount. A
  code in small letters isn't checked, and nor is a credit note's.
- A number can be of any size, with up to 30 decimal places. One with more is unreadable.

Orders:
- Clients' names and identifiers compare without their case, or how their words are spaced. An invoice
  is also known by its order's.
- An identifier of digits alone matches no name, but a rounding rule's `client` matches any kind. The
  two `CompanyID`s are different elements. A `schemeID` ignores case, and a blank one is none. Two
  records that give such an identifier in different elements or schemes aren't copies.
- An invoice is for one order, and is held without one. A line goes to the order line that it names,
  or else to the only one for its item. Items compare by the seller's item number if both have one,
  and otherwise by name.
- A line's item number, unit and price have to be its order line's, where both give them. A lower
  price is held too.
- An order's value is its `TaxExclusiveAmount`, or else is worked out from its totals or its lines.
  If it can't be, its invoices are held. A line without an amount gets its quantity times its price,
  rounded by the first rule that fits the order.
- A negative invoice line is netted against its order line and order, but frees no days.
- A draft invoice is held if its lines for one order line add up to a negative amount or quantity, or
  if its total before tax is negative, whether or not the order limits that figure. Each is checked
  just ahead of what's left of it.
- An ordered rebate is an order line whose amount, stated or worked out, is negative. Rule 4 holds for
  it even once it's left out, and a negative quantity on it may also rise as far as zero. Above that,
  the hold shows what's left of the figure as ordered. The order's total gets no such exception, and
  nor does a note that lowers the line below zero.
- A day is within an order's dates if it's in any `ValidityPeriod`, or the order has none. The hold
  shows the line's earliest day outside. A period with both dates is unreadable if either isn't a
  date, or if it ends before it starts.

Versions:
- Orders with one number are versions of one order if they're for the same client, directly or by
  way of another version. The order is known by the identifiers of them all.
- Versions that differ only in their date are copies. A later version gets no warning by itself.
- Each of a version's lines continues at most one earlier line, even one that had been left out. It
  takes the first with its number, item and price, or else its item and price, its number and item,
  its item, or its number. A missing price matches none. What's been billed on that line keeps
  counting, though not a quantity in another unit. A line that once had no unit counts them all.
- A sent line is matched in the last version up to its invoice's date that has its order line, or
  just one for its item, or else in the first after. Where its order line's number has stood for its
  own item, only those versions count. Its price isn't compared. A draft invoice is held if that gives
  another line than the latest version does.
- What's billed on a line that's left out counts against the order's total, even one that's just the
  sum of the remaining lines. It can be credited, and unless the line is a rebate's, it has no upper
  limit.
- There's one warning for each order line that a sent invoice billed, credited since or not, and that
  the latest version leaves out or has in another unit. It gives the line's last number. A unit hasn't
  changed if the latest version has none, has the sent line's, or has every earlier version's.
- Where a sent line was matched by its item, a credit may give any number that its order line has had.

Changes and cancellations:
- Each names its order by `OrderReference/ID` and `BuyerCustomerParty`. If the number isn't on file
  there's a warning. If it is, the run stops unless the client fits exactly one such order.
- Changes apply by `SequenceNumberID`, a whole number from 1 in digits, without which one is
  unreadable. Their own `ID` and date aren't read. A copy counts once, and two that differ with one
  sequence number stop the run.
- A change may have no lines. Without a `DocumentCurrencyCode`, it's in the currency of its amounts.
- A change's line is read as an order's. It replaces the quantity, price and amount of the line with
  its `ID`, even those that it leaves out. That line keeps its item and any unit, or takes the
  change's if it had none. A new `ID` adds a line, and unlisted lines stay.
- A `LineStatusCode` of `2` or `Cancelled` instead closes the line at its old figures, until a later
  change lists it without that code.
- A value that a change's totals give, as an order's would, is the whole order's. Otherwise a value
  from earlier totals stays, and one from the lines is worked out again, closed lines included.
- A change contradicts its order if it alters the currency, or a line's unit or item number, even in
  closing it. The hold shows the first change that does, or that's missing. That change and later ones
  aren't applied.
- Earlier bills keep counting, even past a lowered limit. A sent line that names no order line is
  matched in the order as it stood when it first had any line for its item. A draft's is matched
  among all of today's lines, open or closed.
- Where a line is matched by its item to an order line that a change or a later version added, a
  credit that names another order line frees none of it. But that doesn't decide between two lines
  that a credit fits, and a sent note's charge stays on the line, with a warning. Else a change could
  free something.
- A credit note isn't held for a cancellation, a change, a closed line or the order's dates. It meets
  the changed limits, even of a cancelled order, and frees hours at the price that was billed.

Periods:
- A period includes both ends. A line without a period has the invoice's. With neither, or with no
  positive amount, it bills no days.
- An invoice without a period, draft or sent, has the `ActualDeliveryDate` of each of its `Delivery`
  elements as its period, and is unreadable if one isn't a date. The date isn't read on a credit note.
- Two invoices' lines are the same service if they have the same item, even on different orders, or
  the same order line and no differing item numbers.
- A line with days both inside and outside a partly credited line's period, for the same client and
  service, is held until it's split. A day that's already billed is shown ahead of that.
- Lines that keep within the days of a partly credited line have to be in its unit, and together
  can't come to more than the quantity that was credited in that unit. To bill more, credit all of
  that line.

Credit notes:
- A line credits the invoice line that its `BillingReference` names, or else the only one for its
  item on the invoices named. Its own period, order line and item number mustn't contradict that,
  and nor must its order, or else the note's. An order numbered NA is none.
- A note's lines for the same invoice line are netted, and a negative one's days stay billed.
- Crediting all that's still billed of a line frees its quantity and all of its days.
- A partial credit frees quantity only if it's at the billed price and unit, and gives back that
  price less at most its share of the line's discounts. Otherwise it's a price correction, and frees
  only money. With the quantity, it frees just the days in its line's own period, and none if that
  would leave no day billed.
- A note's discount on the whole document, less its charges, can't exceed its lines' share of the
  invoice's, which is spread over the lines in its tax category. The exception is a note that clears
  every line and the total. Otherwise a draft is held, and a sent note gets a warning and has the
  whole discount taken off each line. A negative line that can't be placed counts as such a discount.
- To allow for rounding, quantity times price is rounded down, and a share of a discount is rounded
  up with one step to spare. A sent note gets the step of today's rule, or no allowance without one.
- A draft is held if a line fits no invoice line or several, or if it spans invoices and has a
  discount or charge for the whole document.
- A draft is held if a line's tax category or rate isn't its invoice line's, or if a discount or
  charge has one that the invoice didn't. A sent note counts whatever its tax. To correct a rate,
  credit the line as it was billed, and bill it again.
- A draft that raises what's used of an order or its line, as by crediting a rebate, is held unless
  that fits. One that only lowers it is sent even if the order stays overdrawn, or a quantity falls
  below zero.
- A draft that's dated ahead of a sent note for the same invoice is held if the order of the two
  changes what's freed.
- What an invoice has left to credit is what it billed, less what notes have paid back, even if that
  freed nothing. Where a sent note may be for several invoices, its credits count for them all, and
  its charges for none. No line or total has more left than is still billed.
  - The total counts every note that names the invoice. A tax category and a line count none that's to
    another client or in another currency.
  - A tax category and rate counts each bill's own lines, discounts and charges, each as it was taxed,
    whatever its `TaxSubtotal` says. It limits only a positive credit.
  - Credits that don't fit their line, or go past it, are netted and lower it as far as zero. Such a
    credit is for the line that it names, or else the only one for its item. A number that the invoice
    lacks names no line. If nothing else fits, a line that's listed on the whole note counts as one for
    its item.

Records:
- Invoices, and then credit notes, are booked by date and number. A line that repeats several sent
  invoices is shown with the first of them.
- What has been sent counts at the figures that it states, right or wrong. A copy counts once.
- The run stops at a record that's unreadable, at two bills of one kind and number that differ, and at
  a sent invoice whose order number is on file but whose client or currency doesn't fit exactly one
  such order.
- There's a warning for a sent invoice without a known order, for a line that fits no order line (it
  counts against the order's total), and for any part of a credit that can't be placed or is more than
  was billed. That part frees nothing.
- A sent note whose net credit on a line is negative charges for it again, with all of its days. A
  charge that fits no line counts against the order's total, for each invoice that it may be for.
- A symbolic link inside a folder is read as a document, so one to a folder is unreadable. So is one
  that leads out of the folder.
