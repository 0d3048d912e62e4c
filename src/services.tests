import ./ledger { OrderLineRef }
import ./sample_books { books_with_order, offer }
import ./samples { Row, days, delivered, for_client, invoice, with_item_id }

// Each line is for the order line that its item's name starts with.
fn billed(source: Str) -> Billed {
  bill = samples.as_bill(source)
  targets =
    bill.lines.map(line => some(OrderLineRef { order: 0, line: :current(line.item.name[0]) }))
  Billed(bill, none, targets)
}

// Advice has been billed for January 10 to 20.
fn clash(source: Str) -> Text? {
  earlier = billed(with_item_id(invoice("A", [Row {}], extra: days(10, 20)), "ADV"))
  draft = billed(source)
  check_against_sent(draft, [earlier]) catch reason { return reason.problem }
  check_own_lines(draft.invoice) catch reason { return reason.problem }
  none
}

test "a period includes both of its ends" {
  expect clash(invoice("B", [Row { extra: each(days(1, 9), days(21, 31)) }])) is none
  expect clash(invoice("B", [Row { extra: days(20, 31) }]))
    == "2027-01-20 is already billed on invoice A line 1"
  expect clash(invoice("B", [Row { extra: days(1, 2) + days(5, 12) }]))
    == "2027-01-10 to 2027-01-12 is already billed on invoice A line 1"
}

test "a line's own period outranks the invoice's" {
  expect clash(invoice("B", [Row { extra: days(1, 9) }], extra: days(1, 31))) is none
  expect clash(invoice("B", [Row {}], extra: days(1, 31))) is not none
}

test "only the same service for the same client is a repeat" {
  repeat = invoice("B", [Row {}], extra: days(10, 20))
  expect clash(repeat.replace("Advice", "Advice in January")) is not none
  expect clash(repeat.replace("Advice", "Training")) is none
  expect clash(for_client(repeat, "Bolt")) is none
  expect clash(with_item_id(repeat, "ADV-2")) is none
  expect clash(invoice("B", [Row { hours: -1 }], extra: days(10, 20))) is none
}

test "an invoice can repeat itself, but a timesheet's rows don't" {
  rows = [Row { extra: days(1, 5) }, Row { id: "2", extra: days(5, 9) }]
  expect clash(invoice("B", rows)) == "2027-01-05 is already billed on line 1"
  expect clash(invoice("B", [Row {}, Row { id: "2" }], extra: days(1, 9))) is none
}

// Days that are before, on and after the first that has been billed.
type Day = Int where 9 <= it <= 11
type Deliveries = List<Day> where it.size <= 2

data Dates { line: Day?, line_delivery: Day?, invoice: Day?, deliveries: Deliveries }

fn period_on(day: Day?) -> Text {
  if day is some(known) { days(known, known) } else { "<cac:InvoicePeriod/>" }
}

test "work is a repeat on just the days that date it, however they're written" (dates: Dates) {
  on_line = period_on(dates.line) + (dates.line_delivery.map(day => delivered(day)) else "")
  on_invoice = period_on(dates.invoice) + dates.deliveries.map(day => delivered(day)).join("")
  worked: List<Day> = if (dates.line else dates.invoice) is some(day) {
    [day]
  } else {
    dates.deliveries
  }

  source = invoice("B", [Row { extra: on_line }], extra: on_invoice)
  expect (clash(source) is not none) == worked.any(day => day >= 10)
}

test "a new order doesn't make old days billable" {
  var books = books_with_order()
  rows = [Row { extra: days(4, 4) }]
  expect offer(edit books, invoice("A", rows)) == "sent"
  expect offer(edit books, invoice("B", rows, each("PO-1", "PO-2")))
    == "line 1 period: 2027-01-04 is already billed on invoice A line 1"
}

test "work that's dated only by its delivery is billed once" {
  var books = books_with_order()
  rows = [Row { hours: 1 }]
  sent = samples.as_bill(invoice("I1", rows, extra: delivered(20)))
  expect books.record_invoice(sent, order: 0).is_empty()
  expect offer(edit books, invoice("I2", rows, extra: delivered(20)))
    == "line 1 period: 2027-01-20 is already billed on invoice I1 line 1"
  expect offer(edit books, invoice("I3", rows, extra: delivered(21))) == "sent"
  expect offer(edit books, invoice("I4", rows, extra: days(1, 2) + delivered(20))) == "sent"
  expect offer(
    edit books,
    invoice("I5", [Row { hours: 1, extra: days(9, 9) }], extra: delivered(20)),
  ) == "sent"
  expect offer(edit books, invoice("I6", rows, extra: days(21, 25)))
    == "line 1 period: 2027-01-21 is already billed on invoice I3 line 1"
}
