# Notes

## Rules that must always hold
1. Nothing is sent with a figure that's off, even by a cent, from what exact decimal arithmetic and
   the supplied rounding rule give.
2. No draft is sent that would take its order, or a line of it, past what was ordered, counting
   earlier bills, credit notes and the drafts ahead of it in the list. Less rebate than was ordered
   isn't past its line.
3. A credit note frees only the lines and amounts that it credits, and never more than was billed.
   It frees lines, hours and days only with the money that it gives back for them. One that's sent
   is booked in full, and counts the same once it's in the records.
4. No client is billed twice for the same service on the same day.
5. A draft that's held uses up nothing and frees nothing.
6. Every draft is on the list once, and one that's held shows the first figure that goes wrong.
   What can't be read is never taken to be fine.
7. No line that's sent bills days that a partial credit freed for more hours than were credited.
8. No invoice that's sent frees any of an order, except for a rebate that was ordered.
9. No credit note is sent that takes the amount billed on an order, or a line of it, below zero.
10. No invoice is sent that goes past its order as last changed, or that bills a cancelled order, a
    closed line or a day outside the order's dates.
11. No change or cancellation lowers what counts as billed on an order line or an order, or frees a
    billed day. README.md has the one exception, for a sent note that names the wrong order line.
12. The list is the same however the records' files are named or ordered.
13. No invoice is sent at a price, or for a day, that only an earlier version of its order allowed.
14. No note is sent that credits more of a line, or in a tax category and rate, than its invoice has
    left to credit.
15. Two clients are never taken for one just because different kinds of identifier have the same
    digits.
16. No draft is sent that raises the amount billed on a rebate's order line above zero.

## Other rules
The list:
- Unreadable files and stray orders come first, then credit notes, then invoices, each by date and
  number. A credit note for an invoice that's still a draft is held.
- A change or a cancellation among the drafts is held as a stray order, under the order's number.
- A file that's named or linked twice is listed once. Of two drafts with one number, only the first
  that passes is sent.
- An Invoice with a credit note's type code is unreadable, and so is a CreditNote with any other.
- An invoice's checks run in this order: its rounding rule, a number that's already been sent, its
  lines, its discounts and charges, tax groups, totals, finding the order, its cancellation, its
  changes, its value, each line's order line, whether that's closed and its terms, earlier versions'
  lines, the order's dates, periods, and what's left of each order line and of the order.

Figures:
- Quantity times price is rounded once, and then each discount or charge is rounded by itself.
- A stated `BaseAmount` is taken as given. Without one, a percentage is of the line before its
  discounts, or for the whole document, of the lines in the same tax category.
- `MultiplierFactorNumeric` is a percentage, as in EN 16931, so a draft that writes 0.1 for 10% is
  held.
- A percentage off a price is of the list price. Since a price may have more places, the stated
  discount only has to round to the same amount.
- On a draft invoice, VAT category S needs a rate above 0, and Z, E, AE, K, G and O need 0 or none.
  That's checked just ahead of each group's taxable amount. Other codes and schemes, even these in
  small letters, are left alone, and so are credit notes.
- A second `TaxTotal` in the tax office's currency isn't checked.
- A number can be of any size, with up to 30 decimal places. One with more is unreadable.

Orders:
- Two documents are for the same client if they share a name or an identifier, ignoring case and how
  words are spaced. An invoice is also known by its order's.
- An identifier of digits alone matches only one of its kind: with the same `schemeID` if both give
  one, and otherwise in the same element. It matches no name, but a rounding rule's `client` matches
  any. The two `CompanyID`s are different elements. A `schemeID` ignores case, and a blank one is none.
- Two records that give such an identifier in different elements or schemes aren't copies.
- An invoice is for one order, and is held without one. A line goes to the order line that it names,
  or else to the only one for its item. Items compare by the seller's item number if both have one,
  and otherwise by name.
- A line's item number, unit and price have to be its order line's, where both give them. A lower
  price is held too.
- An order's value is its `TaxExclusiveAmount`, or else is worked out from its totals or its lines.
  If it can't be, its invoices are held. A line without an amount gets its quantity times its price,
  rounded by the first rule that fits the order.
- A negative invoice line is netted against its order line and order, but frees no days.
- A draft invoice is held if its lines for one order line add up to a negative amount or quantity,
  or if its total before tax is negative, whether or not the order limits that figure. Each is
  checked just ahead of what's left of it. An order line whose amount, stated or worked out, is
  negative is exempt, but the total never is.
- On such a rebate's line, a negative amount or quantity lets the balance rise as far as zero. Above
  that, the hold shows what's left of the figure as ordered. The order's total still applies.
- Every day that a draft invoice bills has to be in a `ValidityPeriod` of its order, if that has any.
  The hold shows the line's earliest day outside. A period without both dates is ignored. One with
  both is unreadable if either isn't a date, or if it ends before it starts.

Versions:
- Orders with one number are versions of one order if they're for the same client, directly or by
  way of another version. The order is known by the identifiers of them all.
- Every draft, whatever its date, meets the version with the latest `IssueDate`, without a warning.
  It takes no line, total or `ValidityPeriod` from an earlier one. A cancellation is still final.
- Versions that differ only in their date are copies. If two differ otherwise, the run stops if they
  have the same date, if either has no valid date, or if the order has any `OrderChange`.
- Each of a version's lines continues at most one earlier line, even one that had been left out. It
  takes the first with its number, item and price, or else its item and price, its number and item,
  its item, or its number. A missing price matches none. What's been billed on that line keeps
  counting, though not a quantity in another unit. A line that once had no unit counts them all.
- A sent line is matched in the last version up to its invoice's date that has its order line, or
  just one for its item, or else in the first after. Where its order line's number has stood for its
  own item, only those versions count. Its price isn't compared. A draft invoice is held if that gives
  another line than the latest version does.
- What's billed on a line that's left out counts against the order's total, even one that's just the
  sum of the remaining lines. It can be credited, though not to below zero, and the line has no upper
  limit, except zero for a rebate's amount.
- The run stops if the latest version isn't in the currency of an invoice that's been sent for it.
- There's one warning for each order line that a sent invoice billed, credited since or not, and that
  the latest version leaves out or has in another unit. It gives the line's last number. A unit hasn't
  changed if the latest version has none, has the sent line's, or has every earlier version's.
- Where a sent line was matched by its item, a credit may give any number that its order line has had.

Changes and cancellations:
- Each names its order by `OrderReference/ID` and `BuyerCustomerParty`. If the number isn't on file
  there's a warning. If it is, the run stops unless the client fits exactly one such order.
- Changes apply by `SequenceNumberID`, a whole number from 1 in digits, without which one is
  unreadable. Their own `ID` and date aren't read. A copy counts once, and two that differ with one
  sequence number stop the run. Every draft, whatever its date, meets the order as last changed.
- A change may have no lines. Without a `DocumentCurrencyCode`, it's in the currency of its amounts.
- A change's line is read as an order's. It replaces the quantity, price and amount of the line with
  its `ID`, even those that it leaves out. That line keeps its item and any unit, or takes the
  change's if it had none. A new `ID` adds a line, and unlisted lines stay.
- A `LineStatusCode` of `2` or `Cancelled` instead closes the line at its old figures, until a later
  change lists it without that code. The code isn't read on an `Order`.
- A value that a change's totals give, as an order's would, is the whole order's. Otherwise a value
  from earlier totals stays, and one from the lines is worked out again, closed lines included.
- A draft invoice is held if its order is cancelled, which is final. Otherwise it's held for the
  first change that's missing, or that contradicts the order's currency or a line's unit or item
  number, even in closing it. That change and later ones aren't applied.
- Earlier bills keep counting, even past a lowered limit. A sent line that names no order line is
  matched in the order as it stood when it first had any line for its item. A draft's is matched
  among all of today's lines, open or closed.
- Where a line is matched by its item to an order line that a change or a later version added, a
  credit that names another order line frees none of it. But that doesn't decide between two lines
  that a credit fits, and a sent note's charge stays on the line, with a warning. Else a change could
  free something.
- A credit note isn't held for a cancellation, a change, a closed line or the order's dates. It meets
  the changed limits, even of a cancelled order, and frees hours at the price that was billed.

Periods:
- A period includes both ends, and one with a single date is that day. A line without a period has
  the invoice's. With neither, or with no positive amount, it bills no days.
- An invoice without a period, draft or sent, has the `ActualDeliveryDate` of each of its `Delivery`
  elements as its period, and is unreadable if one isn't a date. A credit's own period then has to
  include such a day. The date isn't read on a line or a credit note.
- Two invoices' lines are the same service if they have the same item, or the same order line and no
  differing item numbers. Within one invoice, only lines with the same item and periods of their own
  are compared, so a timesheet's rows don't clash.
- The same service on the same days is held even on another order. Distinct seller's item numbers
  tell two consultants or projects apart.
- A line with days both inside and outside a partly credited line's period, for the same client and
  service, is held until it's split. A day that's already billed is shown ahead of that.
- Lines that keep within the days of a partly credited line have to be in its unit, and together
  can't come to more than the quantity that was credited in that unit. To bill more, credit all of
  that line.

Credit notes:
- A line credits the invoice line that its `BillingReference` names, or else the only one for its
  item on the invoices named. Its own period, order line and item number mustn't contradict that,
  and nor must its order, or else the note's. An order numbered NA is none.
- A note's lines for the same invoice line are netted, and a negative one's days stay billed.
- Crediting all that's still billed of a line frees its quantity and all of its days.
- A partial credit frees quantity only if it's at the billed price and unit, and gives back that
  price less at most its share of the line's discounts. Otherwise it's a price correction, and frees
  only money. With the quantity, it frees just the days in its line's own period, and none if that
  would leave no day billed.
- A note's discount on the whole document, less its charges, can't exceed its lines' share of the
  invoice's, which is spread over the lines in its tax category. The exception is a note that clears
  every line and the total. Otherwise a draft is held, and a sent note gets a warning and has the
  whole discount taken off each line, which then has that much left to credit. A negative line that
  can't be placed counts as such a discount.
- So a fee that's kept back as a discount on the whole note is held. As a discount on a line it's
  sent, and the note frees its money but no hours or days.
- To allow for rounding, quantity times price is rounded down, and a share of a discount is rounded
  up with one step to spare. A sent note gets the step of today's rule, or no allowance without one.
- A draft is held if a line fits no invoice line or several, if it credits more than is left of a
  line or an invoice, or if it spans invoices and has a discount or charge for the whole document.
- A draft is held if a line's tax category or rate isn't its invoice line's, or if a discount or
  charge has one that the invoice didn't. A sent note counts whatever its tax. To correct a rate,
  credit the line as it was billed, and bill it again.
- A draft that raises what's used of an order or its line, as by crediting a rebate, is held unless
  that fits. One that only lowers it is sent even if the order stays overdrawn.
- A draft that's dated ahead of a sent note for the same invoice is held if the order of the two
  changes what's freed.
- Then a draft is held if it lowers the amount billed on an order line, or else on an order's
  total, to below zero. A rebate's order line isn't exempt, and quantities aren't checked for this.
- Last, a draft is held if it credits a positive amount in a tax category and rate, and that's more
  than its invoice has left there. Every bill counts by its own lines, discounts and charges, each as
  it was taxed, whatever its `TaxSubtotal` says. A sent note counts even if it frees nothing, unless
  it's to another client or in another currency. Where it may be for several invoices, a credit counts
  for them all, and a charge for none.

Records:
- Invoices, and then credit notes, are booked by date and number. A line that repeats several sent
  invoices is shown with the first of them.
- What has been sent counts at the figures that it states, right or wrong. A copy counts once.
- The run stops at a record that's unreadable, at two versions of one bill, and at a sent invoice
  whose order number is on file but whose client or currency doesn't fit exactly one such order.
- There's a warning for a sent invoice without a known order, for a line that fits no order line (it
  counts against the order's total), and for any part of a credit that can't be placed or is more
  than was billed. That part frees nothing, but it has been paid back, so a draft can't credit it
  again on any invoice that it may be for.
- Such a part also lowers what's left to credit on the line that it names, or else the only one for
  its item, as far as zero. A number that the invoice lacks names no line. If nothing else fits, a line
  that's listed on the whole note counts as one for its item. The part lowers none if it points to no
  single line, or is to another client or in another currency.
- Such parts for one line are netted, but never leave more to credit than is still billed.
- A sent note whose net credit on a line is negative charges for it again, with all of its days. A
  charge that fits no line counts against the order's total, for each invoice that it may be for.
- A symbolic link inside a folder is read as a document, so one to a folder is unreadable. So is one
  that leads out of the folder.
