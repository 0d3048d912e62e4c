// Which hours and days a credit note frees, and when its date matters.
import ./runs { listed }
import ./sample_books { balances, books_with_order, exhausted_books, file_note, offer }
import ./samples { Row, credit_note, crediting, dated, days, invoice, order_of }

test "a full credit frees its own line, and no other" {
  var books = exhausted_books()
  expect offer(edit books, credit_note("C", "A", [each(Row {}, Row { hours: 1, rate: 1000 })]))
    == "sent"
  expect balances(books) == "1000 0 0"
  audit = [Row { item: "Audit", hours: 1 }]
  expect offer(edit books, invoice("B", audit)).starts_with("order PO-1 line 2 amount")
  expect offer(edit books, invoice("B", audit, "PO-2", extra: days(1, 1)))
    .starts_with("line 1 period")
  expect offer(edit books, invoice("B", [Row {}], extra: days(1, 10))) == "sent"
}

test "a partial credit frees its hours and the days that it names" {
  var books = exhausted_books()
  expect offer(edit books, credit_note("C", "A", [Row { hours: 3, extra: days(4, 6) }])) == "sent"
  expect offer(edit books, invoice("B", [Row { hours: 3, extra: days(4, 7) }]))
    .contains("2027-01-07 is already")
  expect offer(edit books, invoice("B", [Row { hours: 4, extra: days(4, 6) }]))
    .ends_with("room for 3")
  expect offer(edit books, invoice("B", [Row { hours: 4 }])).contains("300.00 of 1000.00 is left")
  expect offer(edit books, invoice("B", [Row { hours: 3, extra: days(4, 6) }])) == "sent"
}

test "a price correction frees money, but no hours" {
  var books = exhausted_books()
  expect offer(edit books, credit_note("C", "A", [Row { rate: 10 }])) == "sent"
  expect balances(books) == "1900 900 10"
}

// What's used after a credit for 10 hours that were billed with a discount. It has to be the same
// for a draft and a record.
fn balances_after_credit(discount: Int, rows: [Row]) -> Text {
  var books = books_with_order()
  expect books.record_invoice(samples.as_bill(invoice("A", [Row { discount }])), order: 0)
    .is_empty()
  var filed = copy books
  note = credit_note("C", "A", rows)
  expect offer(edit books, note) == "sent"
    and file_note(edit filed, note).is_empty()
    and balances(filed) == balances(books)
  balances(books)
}

// Hours are freed only with the money that they were billed at.
test balances_after_credit {
  0, [Row { discount: 990 }]                         => "990 990 10"
  0, [Row { hours: 5, discount: 1 }]                 => "501 501 10"
  0, [Row { hours: 5, discount: -1 }]                => "499 499 5"
  100, [Row { hours: 5, discount: 50 }]              => "450 450 5"
  100, [Row { hours: 5, discount: 51 }]              => "451 451 10"
  100, [Row { hours: 5 }]                            => "400 400 5"
  -50, [Row {}]                                      => "50 50 0"
  1000, [Row { discount: 1000 }]                     => "0 0 0"
  0, [Row {}, Row { id: "2", rate: 90, hours: -10 }] => "900 900 10"
  0, [Row {}, Row { id: "2", hours: -1, discount: 890 }] => "990 990 10"
  100, [Row { discount: 100 }, Row { id: "2", hours: -9, discount: -90 }] => "810 810 9"
  100, [Row { discount: 100 }, Row { id: "2", hours: -9 }] => "900 900 10"
  0, [Row { hours: 2 }, Row { id: "2", hours: 8, discount: 792 }] => "792 792 8"
  0, [Row { hours: 5, discount: 10 }, Row { id: "2", hours: -4 }] => "910 910 10"
  100, [Row { hours: 12, discount: 120 }, Row { id: "2", hours: -9, discount: -90 }] => "630 630 7"
}

test "a sent credit is judged by its stated amount" {
  var books = exhausted_books()
  expect file_note(edit books, credit_note("C", "A", [Row {}]).replace(">1000<", ">10<")).is_empty()
  expect balances(books) == "1990 990 10"
}

test "a small credit doesn't open the period again" {
  var books = exhausted_books()
  rows: List<Row> = each(
    [Row { hours: 1 }],
    [Row { hours: 1, extra: days(1, 10) }],
    [Row { rate: 1, extra: days(9, 10) }],
    [Row { hours: 2, discount: 198, extra: days(9, 10) }],
    [Row { hours: 0, extra: days(9, 10) }],
    [Row { hours: 1, extra: days(1, 5) }, Row { id: "2", hours: 1, extra: days(6, 10) }],
    [Row {}, Row { id: "2", hours: -9 }],
  )
  expect offer(edit books, credit_note("C", "A", rows)) == "sent"
  expect offer(edit books, invoice("B", [Row { extra: days(10, 10) }], "PO-2"))
    .starts_with("line 1 period")
}

test "an invoice with a rebate can be credited in full" {
  var books = books_with_order()
  rows = [Row {}, Row { id: "2", hours: -2 }]
  expect offer(edit books, invoice("A", rows)) == "sent" and balances(books) == "800 800 8"
  reversed = rows.map(row => Row { ..row, extra: crediting("A", row.id) })
  expect offer(edit books, credit_note("C", "A", reversed)) == "sent" and balances(books) == "0 0 0"
}

test "a note's lines for one invoice line are netted, as a draft and as a record" {
  rows = [Row {}, Row { id: "2", hours: -2 }]
  both = [
    Row { hours: -1, extra: crediting("A", "2") },
    Row { id: "2", hours: 1, extra: crediting("A", "2") },
  ]
  note = credit_note("C", "A", each(both, both.reversed()))
  var books = books_with_order()
  expect offer(edit books, invoice("A", rows)) == "sent"
  var filed = copy books
  expect offer(edit books, note) == "sent" and balances(books) == "800 800 8"
  expect file_note(edit filed, note).is_empty() and balances(filed) == "800 800 8"
}

test "a negative line doesn't bring back days that an earlier note freed" {
  var books = exhausted_books()
  expect offer(edit books, credit_note("C", "A", [Row { hours: 3, extra: days(4, 6) }])) == "sent"
  expect offer(edit books, credit_note("D", "A", [Row { hours: 2 }, Row { id: "2", hours: -1 }]))
    == "sent"
  expect offer(edit books, invoice("B", [Row { hours: 3, extra: days(4, 6) }])) == "sent"
}

test "the days that a negative line names stay billed" {
  var books = exhausted_books()
  rows = [Row { extra: days(1, 10) }, Row { id: "2", hours: -7, extra: days(1, 7) }]
  expect offer(edit books, credit_note("C", "A", rows)) == "sent"
    and balances(books) == "1700 700 7"
  expect offer(edit books, invoice("B", [Row { hours: 3, extra: days(7, 10) }]))
    .contains("2027-01-07 is already")
  expect offer(edit books, invoice("B", [Row { hours: 3, extra: days(8, 10) }])) == "sent"
}

test "a sent note that charges for a line again bills its days again" {
  var books = exhausted_books()
  expect offer(edit books, credit_note("C", "A", [Row {}])) == "sent"
  expect file_note(edit books, credit_note("D", "A", [Row { hours: -1 }])).is_empty()
  expect balances(books) == "1100 100 1"
  expect offer(edit books, invoice("B", [Row { hours: 1, extra: days(3, 3) }]))
    .starts_with("line 1 period")
}

test "a note can't be dated ahead of one that decides what it frees" {
  (discount, first, second) = each(
    (
      200,
      credit_note("C", "A", [Row { item: "Audit" }]),
      credit_note("D", "A", [Row {}], discount: 200),
    ),
    (
      0,
      credit_note("C", "A", [Row { hours: 1, extra: days(1, 5) }]),
      credit_note("D", "A", [Row { hours: 1, extra: days(6, 10) }]),
    ),
  )
  var books = exhausted_books(discount)
  expect offer(edit books, first) == "sent"
  expect offer(edit books, dated(second, "2027-01-31"))
    == "date: has to follow credit note C of 2027-02-01, since their order decides what they free"
  expect offer(edit books, second) == "sent"
}

test "a note can't be dated ahead of the charge that it credits" {
  var books = exhausted_books()
  expect file_note(edit books, credit_note("C", "A", [Row { hours: -1 }])).is_empty()
  note = credit_note("D", "A", [Row { hours: 11 }])
  expect offer(edit books, dated(note, "2027-01-31")).starts_with("date")
    and offer(edit books, note) == "sent"
}

test "a note can be dated ahead of one that makes no difference to it" {
  var books = exhausted_books()
  expect offer(edit books, credit_note("C", "A", [Row { hours: 1, extra: days(1, 5) }])) == "sent"
  expect offer(edit books, dated(credit_note("D", "A", [Row { hours: 9 }]), "2027-01-31")) == "sent"
  expect balances(books) == "1000 0 0"
}

test "a note in the records keeps its number, and its place ahead of a backdated draft" {
  rows = [Row {}, Row { id: "2", item: "Audit" }]
  filed = [order_of(rows), invoice("I1", rows, discount: 200), credit_note("C1", "I1", rows[1..])]
  drafts = [
    dated(credit_note("C1", "I1", [Row { hours: 1 }]), "2027-01-30"),
    dated(credit_note("C2", "I1", [Row {}], discount: 200), "2027-01-31"),
    credit_note("C3", "I1", [Row {}], discount: 200),
  ]
  expect listed(filed, drafts) == [
    "number: C1 has already been used",
    "date: has to follow credit note C1 of 2027-02-01, since their order decides what they free",
    "sent",
  ]
}
