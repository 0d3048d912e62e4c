// Billing days again after a partial credit.
import ./books { Books }
import ./runs { listed }
import ./sample_books { books_with_order, exhausted_books, offer }
import ./samples { Row, between, credit_note, crediting, days, in_unit, invoice, order_of }

test "the days that a partial credit frees have room for just its hours" {
  var books = exhausted_books()
  expect offer(edit books, credit_note("C", "A", [Row { hours: 2, extra: days(1, 9) }])) == "sent"
  expect offer(edit books, invoice("B", [Row { hours: 9, extra: days(1, 9) }], "PO-2"))
    == "line 1 period: needs 9 on days of invoice A line 1, but its credits leave room for 2"

  expect offer(edit books, invoice("B", [Row { hours: 1, extra: days(1, 4) }], "PO-2")) == "sent"
  expect offer(edit books, invoice("D", [Row { hours: 2, extra: days(5, 9) }], "PO-2"))
    .ends_with("room for 1")
  expect offer(edit books, invoice("D", [Row { hours: 1, extra: days(5, 9) }], "PO-2")) == "sent"
}

test "hours that were credited can be billed again, but not those whose price was corrected" {
  audit = Row { id: "2", item: "Audit" }
  filed = [order_of([Row {}, audit]), invoice("I1", [Row {}, audit], extra: days(1, 31))]
  drafts = [
    credit_note("C1", "I1", [Row { hours: 2, extra: days(5, 6) }]),
    credit_note("C2", "I1", [Row { ..audit, rate: 20 }]),
    invoice("I2", [Row { hours: 3 }], extra: days(5, 6)),
    invoice("I3", [Row { hours: 2 }], extra: days(5, 6)),
    invoice("I4", [Row { ..audit, hours: 1 }]),
  ]
  expect listed(filed, drafts) == [
    "sent",
    "sent",
    "line 1 period: needs 3 on days of invoice I1 line 1, but its credits leave room for 2",
    "sent",
    "order PO-1 line 2 quantity: needs 1, but 0 of 10 is left",
  ]
}

// Invoice I1 has billed 150 hours of advice and 20 of audit, for January 1 to February 15. A note
// has credited `rows`.
fn books_after_credit(rows: [Row]) -> Books {
  ordered = [Row { hours: 400 }, Row { id: "2", item: "Audit", hours: 100 }]
  var books = Books([samples.as_order(samples.order("PO-1", ordered))])
  billed = [Row { hours: 150 }, Row { id: "2", item: "Audit", hours: 20 }]
  expect offer(edit books, invoice("I1", billed, extra: between("01-01", "02-15"))) == "sent"
  expect offer(edit books, credit_note("C1", "I1", rows)) == "sent"
  books
}

test "a line that bills freed days together with new ones has to be split" {
  hour = Row { hours: 1, extra: between("02-01", "02-15") }
  var books = books_after_credit([hour])
  period = each(
    between("02-01", "02-28"),
    between("02-15", "02-16"),
    between("02-03", "02-03") + between("03-01", "03-05"),
  )
  expect offer(edit books, invoice("I2", [Row { hours: each(100, 1) }], extra: period))
    == "line 1 period: is only partly within invoice I1 line 1, so split it"

  rest = Row { id: "2", hours: 50, extra: between("02-16", "02-28") }
  expect offer(edit books, invoice("I3", [hour, rest])) == "sent"
}

test "a day that's still billed is shown ahead of a split, and a full credit needs none" {
  audit = Row { id: "2", item: "Audit", hours: 20 }
  var books = books_after_credit([Row { hours: 1, extra: between("02-01", "02-15") }, audit])
  expect offer(edit books, invoice("I2", [Row { hours: 1, extra: between("01-31", "02-28") }]))
    == "line 1 period: 2027-01-31 is already billed on invoice I1 line 1"
  expect offer(edit books, invoice("I3", [
    Row { ..audit, hours: 30, extra: between("02-01", "02-28") },
  ])) == "sent"
}

test "of two lines that have to be split, the first is shown" {
  freed = between("02-01", "02-15")
  rows = [Row { hours: 1, extra: freed }, Row { id: "2", item: "Audit", hours: 1, extra: freed }]
  var books = books_after_credit(rows)
  draft = invoice("I2", [Row { item: "Audit" }, Row { id: "2" }], extra: between("02-01", "02-28"))
  expect offer(edit books, draft)
    == "line 1 period: is only partly within invoice I1 line 2, so split it"
}

test "hours that were credited can't be billed again as days" {
  var books = Books([samples.as_order(in_unit(samples.order("PO-1", [Row {}]), ""))])
  rows = [Row { hours: 2, extra: days(1, 9) }]
  expect offer(edit books, invoice("A", [Row { extra: days(1, 10) }])) == "sent"
  expect offer(edit books, credit_note("C", "A", rows)) == "sent"
  expect offer(edit books, in_unit(invoice("B", rows), "DAY"))
    == "line 1 unit: has to be that of invoice A line 1, whose days it bills again"
}

// An invoice has billed 10 hours for January 1 to 10, and 50 of `unit` for the last day. Of those,
// 2 hours have been credited with January 1 to 5, and `credited` of the other line.
fn books_with_unit(unit: Str, credited: Int) -> Books {
  ordered = in_unit(samples.order("PO-1", [Row { hours: 400 }]), "")
  var books = Books([samples.as_order(ordered)])
  rows = [Row {}, Row { id: "2", hours: 50, extra: days(10, 10) }]
  var bill = samples.as_bill(invoice("A", rows, extra: days(1, 10)))
  credits = [
    Row { hours: 2, extra: days(1, 5) + crediting("A", "1") },
    Row { id: "2", hours: credited, extra: crediting("A", "2") },
  ]
  var note = samples.as_bill(credit_note("C", "A", credits))
  bill.lines[1].unit = unit
  note.lines[1].unit = unit
  expect books.record_invoice(bill, order: 0).is_empty()
  expect books.record_credit_note(note, Number(1)).is_empty()
  books
}

test "kilometres that were credited make no room for hours" {
  var books = books_with_unit("KMT", credited: 50)
  expect offer(edit books, invoice("B", [Row { hours: 52, extra: days(1, 5) }]))
    == "line 1 period: needs 52 on days of invoice A line 1, but its credits leave room for 2"
}

type Credited = Int where 0 <= it <= 50

test "freed days have room for just the hours credited, whatever else was" (credited: Credited) {
  unit = each("HUR", "DAY", "KMT")
  var books = books_with_unit(unit, credited)
  hours = if unit == "HUR" { 2 + credited } else { 2 }
  expect offer(edit books, invoice("B", [Row { hours, halves: 1, extra: days(1, 5) }]))
    .ends_with("room for {hours}")
  expect offer(edit books, invoice("B", [Row { hours, extra: days(1, 5) }])) == "sent"
}

test "a timesheet's rows make room together" {
  var books = books_with_order()
  rows = [Row { hours: 5 }, Row { id: "2", hours: 5 }]
  expect offer(edit books, invoice("A", rows, extra: days(1, 10))) == "sent"
  credited = rows.map(row => Row { ..row, hours: 2, extra: days(1, 2) + crediting("A", row.id) })
  expect offer(edit books, credit_note("C", "A", credited)) == "sent"
  expect offer(edit books, invoice("B", [Row { hours: 5 }], "PO-2", extra: days(1, 2)))
    .ends_with("room for 4")
  expect offer(edit books, invoice("B", [Row { hours: 4 }], "PO-2", extra: days(1, 2))) == "sent"
}
