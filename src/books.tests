import ./sample_books {
  balances, books_with_order, exhausted_books, file_invoice, file_note, offer,
}
import ./samples {
  Row, Tax, also_called, between, credit_note, crediting, dated, days, delivered, exempt,
  for_client, for_order, for_order_line, in_unit, invoice, order_of, without,
}

test "an order can be used up exactly, but not by a cent more" {
  var books = books_with_order(discount: 500)
  expect offer(edit books, invoice("A", [Row {}])) == "sent"
  rest = invoice("B", [Row { item: "Audit" }], discount: 500)
  over = rest.replace("500</cbc:A", "499.99</cbc:A").replace("500<", "500.01<")
  expect offer(edit books, over) == "order PO-1 total: needs 500.01, but 500.00 of 1500.00 is left"
  expect offer(edit books, rest) == "sent"
}

test "an order line can't borrow from another" {
  var books = books_with_order()
  expect offer(edit books, invoice("A", [Row { hours: 6 }, Row { id: "2", hours: 5 }]))
    == "order PO-1 line 1 amount: needs 1100.00, but 1000.00 of 1000.00 is left"
}

test "a negative line can't free hours or money, even where the order sets no limit" {
  source = samples.order("PO-1", [Row {}], discount: -4000)
  var books = Books([samples.as_order(without(source, ["LineExtensionAmount", "Price"]))])
  expect offer(edit books, invoice("I1", [Row {}])) == "sent"
  expect offer(edit books, invoice("I2", [Row { hours: -10, discount: -1000 }]))
    == "order PO-1 line 1 quantity: would fall by 10, which takes a credit note"
  expect offer(edit books, invoice("I3", [Row { hours: -2 }]))
    == "order PO-1 line 1 amount: would fall by 200.00, which takes a credit note"
  expect offer(edit books, invoice("I4", [Row {}]))
    == "order PO-1 line 1 quantity: needs 10, but 0 of 10 is left"
}

test "a rebate that was ordered is sent, but no total below zero is" {
  rebate = Row { id: "2", item: "Rebate", hours: -1, rate: 200 }
  var books = Books([samples.as_order(samples.order("PO-1", [Row {}, rebate]))])
  expect offer(edit books, invoice("I1", [rebate]))
    == "order PO-1 total: would fall by 200.00, which takes a credit note"
  expect offer(edit books, invoice("I1", [Row { hours: 8 }, Row { id: "3", hours: -2 }, rebate]))
    == "sent"
  expect offer(edit books, invoice("I2", [Row { hours: 1 }], discount: 500))
    == "order PO-1 total: would fall by 400.00, which takes a credit note"
  expect offer(edit books, invoice("I3", [Row { hours: 1 }, Row { id: "2", hours: -1 }])) == "sent"
}

test "a figure's fall is checked just ahead of what's left of it" {
  var books = books_with_order()
  falls = Row { hours: -1 }
  too_much = Row { id: "2", item: "Audit", hours: 11 }
  expect offer(edit books, invoice("A", [falls, too_much]))
    .starts_with("order PO-1 line 1 amount: would")
  expect offer(edit books, invoice("A", [too_much, falls]))
    .starts_with("order PO-1 line 2 amount: needs")
  expect offer(edit books, invoice("A", [Row { ..falls, discount: -1200 }]))
    .starts_with("order PO-1 line 1 amount: needs")

  file_invoice(edit books, "A", [Row { hours: 30 }])
  expect offer(edit books, invoice("B", [falls])).starts_with("order PO-1 line 1 amount: would")
}

test "an earlier bill counts even if it was wrong" {
  var books = books_with_order()
  rows = [Row { rate: 10 }, Row { id: "2", extra: for_order_line("9") }]
  doubts = books.record_invoice(samples.as_bill(invoice("A", rows)), order: 0)
  expect doubts.map(doubt => "{doubt}") == ["line 2: order PO-1 has no line 9"]
  expect offer(edit books, invoice("B", [Row { hours: 1 }]))
    == "order PO-1 line 1 quantity: needs 1, but 0 of 10 is left"
  expect offer(edit books, invoice("B", [Row { item: "Audit" }]))
    == "order PO-1 total: needs 1000.00, but 900.00 of 2000.00 is left"
}

test "a number is used once" {
  var books = books_with_order()
  expect offer(edit books, invoice("A", [Row { hours: 1 }])) == "sent"
  expect offer(edit books, invoice("A", [Row { hours: 1 }])) == "number: A has already been used"
}

test "a new order doesn't make old days billable" {
  var books = books_with_order()
  rows = [Row { extra: days(4, 4) }]
  expect offer(edit books, invoice("A", rows)) == "sent"
  expect offer(edit books, invoice("B", rows, each("PO-1", "PO-2")))
    == "line 1 period: 2027-01-04 is already billed on invoice A line 1"
}

test "work that's dated only by its delivery is billed once" {
  var books = books_with_order()
  rows = [Row { hours: 1 }]
  sent = samples.as_bill(invoice("I1", rows, extra: delivered(20)))
  expect books.record_invoice(sent, order: 0).is_empty()
  expect offer(edit books, invoice("I2", rows, extra: delivered(20)))
    == "line 1 period: 2027-01-20 is already billed on invoice I1 line 1"
  expect offer(edit books, invoice("I3", rows, extra: delivered(21))) == "sent"
  expect offer(edit books, invoice("I4", rows, extra: days(1, 2) + delivered(20))) == "sent"
  expect offer(
    edit books,
    invoice("I5", [Row { hours: 1, extra: days(9, 9) }], extra: delivered(20)),
  ) == "sent"
  expect offer(edit books, invoice("I6", rows, extra: days(21, 25)))
    == "line 1 period: 2027-01-21 is already billed on invoice I3 line 1"
}

test "a credit frees the day of a delivery, unless it names other days" {
  var books = books_with_order()
  expect offer(edit books, invoice("A", [Row {}], extra: delivered(20))) == "sent"
  expect offer(edit books, credit_note("C", "A", [Row { extra: days(18, 19) }]))
    == "line 1: matches no invoice line"
  expect offer(edit books, credit_note("C", "A", [Row {}])) == "sent"
  expect offer(edit books, invoice("B", [Row {}], extra: delivered(20))) == "sent"
}

test "a full credit frees its own line, and no other" {
  var books = exhausted_books()
  expect offer(edit books, credit_note("C", "A", [each(Row {}, Row { hours: 1, rate: 1000 })]))
    == "sent"
  expect balances(books) == "1000 0 0"
  audit = [Row { item: "Audit", hours: 1 }]
  expect offer(edit books, invoice("B", audit)).starts_with("order PO-1 line 2 amount")
  expect offer(edit books, invoice("B", audit, "PO-2", extra: days(1, 1)))
    .starts_with("line 1 period")
  expect offer(edit books, invoice("B", [Row {}], extra: days(1, 10))) == "sent"
}

test "a credit that says it's for something else doesn't free the advice" {
  var books = exhausted_books()
  of_debit_note = crediting("DN-1", "1").replace("InvoiceDocument", "DebitNoteDocument")
  note = each(
    credit_note("C", "A", [Row { extra: for_order_line("2") }]),
    credit_note("C", "A", [Row {}]).replace(crediting("A"), for_order("PO-2") + crediting("A")),
    credit_note("C", "A", [Row { item: "Late fee", extra: of_debit_note }]),
  )
  expect offer(edit books, note) == "line 1: matches no invoice line"
  expect file_note(edit books, note).size == 1 and balances(books) == "2000 1000 10"
}

test "a partial credit frees its hours and the days that it names" {
  var books = exhausted_books()
  expect offer(edit books, credit_note("C", "A", [Row { hours: 3, extra: days(4, 6) }])) == "sent"
  expect offer(edit books, invoice("B", [Row { hours: 3, extra: days(4, 7) }]))
    .contains("2027-01-07 is already")
  expect offer(edit books, invoice("B", [Row { hours: 4, extra: days(4, 6) }]))
    .ends_with("room for 3")
  expect offer(edit books, invoice("B", [Row { hours: 4 }])).contains("300.00 of 1000.00 is left")
  expect offer(edit books, invoice("B", [Row { hours: 3, extra: days(4, 6) }])) == "sent"
}

test "the days that a partial credit frees have room for just its hours" {
  var books = exhausted_books()
  expect offer(edit books, credit_note("C", "A", [Row { hours: 2, extra: days(1, 9) }])) == "sent"
  expect offer(edit books, invoice("B", [Row { hours: 9, extra: days(1, 9) }], "PO-2"))
    == "line 1 period: needs 9 on days of invoice A line 1, but its credits leave room for 2"

  expect offer(edit books, invoice("B", [Row { hours: 1, extra: days(1, 4) }], "PO-2")) == "sent"
  expect offer(edit books, invoice("D", [Row { hours: 2, extra: days(5, 9) }], "PO-2"))
    .ends_with("room for 1")
  expect offer(edit books, invoice("D", [Row { hours: 1, extra: days(5, 9) }], "PO-2")) == "sent"
}

// Invoice I1 has billed 150 hours of advice and 20 of audit, for January 1 to February 15. A note
// has credited `rows`.
fn books_after_credit(rows: [Row]) -> Books {
  ordered = [Row { hours: 400 }, Row { id: "2", item: "Audit", hours: 100 }]
  var books = Books([samples.as_order(samples.order("PO-1", ordered))])
  billed = [Row { hours: 150 }, Row { id: "2", item: "Audit", hours: 20 }]
  expect offer(edit books, invoice("I1", billed, extra: between("01-01", "02-15"))) == "sent"
  expect offer(edit books, credit_note("C1", "I1", rows)) == "sent"
  books
}

test "a line that bills freed days together with new ones has to be split" {
  hour = Row { hours: 1, extra: between("02-01", "02-15") }
  var books = books_after_credit([hour])
  period = each(
    between("02-01", "02-28"),
    between("02-15", "02-16"),
    between("02-03", "02-03") + between("03-01", "03-05"),
  )
  expect offer(edit books, invoice("I2", [Row { hours: each(100, 1) }], extra: period))
    == "line 1 period: is only partly within invoice I1 line 1, so split it"

  rest = Row { id: "2", hours: 50, extra: between("02-16", "02-28") }
  expect offer(edit books, invoice("I3", [hour, rest])) == "sent"
}

test "a day that's still billed is shown ahead of a split, and a full credit needs none" {
  audit = Row { id: "2", item: "Audit", hours: 20 }
  var books = books_after_credit([Row { hours: 1, extra: between("02-01", "02-15") }, audit])
  expect offer(edit books, invoice("I2", [Row { hours: 1, extra: between("01-31", "02-28") }]))
    == "line 1 period: 2027-01-31 is already billed on invoice I1 line 1"
  expect offer(edit books, invoice("I3", [
    Row { ..audit, hours: 30, extra: between("02-01", "02-28") },
  ])) == "sent"
}

test "of two lines that have to be split, the first is shown" {
  freed = between("02-01", "02-15")
  rows = [Row { hours: 1, extra: freed }, Row { id: "2", item: "Audit", hours: 1, extra: freed }]
  var books = books_after_credit(rows)
  draft = invoice("I2", [Row { item: "Audit" }, Row { id: "2" }], extra: between("02-01", "02-28"))
  expect offer(edit books, draft)
    == "line 1 period: is only partly within invoice I1 line 2, so split it"
}

test "hours that were credited can't be billed again as days" {
  var books = Books([samples.as_order(in_unit(samples.order("PO-1", [Row {}]), ""))])
  rows = [Row { hours: 2, extra: days(1, 9) }]
  expect offer(edit books, invoice("A", [Row { extra: days(1, 10) }])) == "sent"
  expect offer(edit books, credit_note("C", "A", rows)) == "sent"
  expect offer(edit books, in_unit(invoice("B", rows), "DAY"))
    == "line 1 unit: has to be that of invoice A line 1, whose days it bills again"
}

// An invoice has billed 10 hours for January 1 to 10, and 50 of `unit` for the last day. Of those,
// 2 hours have been credited with January 1 to 5, and `credited` of the other line.
fn books_with_unit(unit: Str, credited: Int) -> Books {
  ordered = in_unit(samples.order("PO-1", [Row { hours: 400 }]), "")
  var books = Books([samples.as_order(ordered)])
  rows = [Row {}, Row { id: "2", hours: 50, extra: days(10, 10) }]
  var bill = samples.as_bill(invoice("A", rows, extra: days(1, 10)))
  credits = [
    Row { hours: 2, extra: days(1, 5) + crediting("A", "1") },
    Row { id: "2", hours: credited, extra: crediting("A", "2") },
  ]
  var note = samples.as_bill(credit_note("C", "A", credits))
  bill.lines[1].unit = unit
  note.lines[1].unit = unit
  expect books.record_invoice(bill, order: 0).is_empty()
  expect books.record_credit_note(note, Number(1)).is_empty()
  books
}

test "kilometres that were credited make no room for hours" {
  var books = books_with_unit("KMT", credited: 50)
  expect offer(edit books, invoice("B", [Row { hours: 52, extra: days(1, 5) }]))
    == "line 1 period: needs 52 on days of invoice A line 1, but its credits leave room for 2"
}

type Credited = Int where 0 <= it <= 50

test "freed days have room for just the hours credited, whatever else was" (credited: Credited) {
  unit = each("HUR", "DAY", "KMT")
  var books = books_with_unit(unit, credited)
  hours = if unit == "HUR" { 2 + credited } else { 2 }
  expect offer(edit books, invoice("B", [Row { hours, halves: 1, extra: days(1, 5) }]))
    .ends_with("room for {hours}")
  expect offer(edit books, invoice("B", [Row { hours, extra: days(1, 5) }])) == "sent"
}

test "a timesheet's rows make room together" {
  var books = books_with_order()
  rows = [Row { hours: 5 }, Row { id: "2", hours: 5 }]
  expect offer(edit books, invoice("A", rows, extra: days(1, 10))) == "sent"
  credited = rows.map(row => Row { ..row, hours: 2, extra: days(1, 2) + crediting("A", row.id) })
  expect offer(edit books, credit_note("C", "A", credited)) == "sent"
  expect offer(edit books, invoice("B", [Row { hours: 5 }], "PO-2", extra: days(1, 2)))
    .ends_with("room for 4")
  expect offer(edit books, invoice("B", [Row { hours: 4 }], "PO-2", extra: days(1, 2))) == "sent"
}

test "a price correction frees money, but no hours" {
  var books = exhausted_books()
  expect offer(edit books, credit_note("C", "A", [Row { rate: 10 }])) == "sent"
  expect balances(books) == "1900 900 10"
}

// What's used after a credit for 10 hours that were billed with a discount. It has to be the same
// for a draft and a record.
fn after_credit(discount: Int, rows: [Row]) -> Text {
  var books = books_with_order()
  expect books.record_invoice(samples.as_bill(invoice("A", [Row { discount }])), order: 0)
    .is_empty()
  var filed = copy books
  note = credit_note("C", "A", rows)
  expect offer(edit books, note) == "sent"
    and file_note(edit filed, note).is_empty()
    and balances(filed) == balances(books)
  balances(books)
}

// Hours are freed only with the money that they were billed at.
test after_credit {
  0, [Row { discount: 990 }]                         => "990 990 10"
  0, [Row { hours: 5, discount: 1 }]                 => "501 501 10"
  0, [Row { hours: 5, discount: -1 }]                => "499 499 5"
  100, [Row { hours: 5, discount: 50 }]              => "450 450 5"
  100, [Row { hours: 5, discount: 51 }]              => "451 451 10"
  100, [Row { hours: 5 }]                            => "400 400 5"
  -50, [Row {}]                                      => "50 50 0"
  1000, [Row { discount: 1000 }]                     => "0 0 0"
  0, [Row {}, Row { id: "2", rate: 90, hours: -10 }] => "900 900 10"
  0, [Row {}, Row { id: "2", hours: -1, discount: 890 }] => "990 990 10"
  100, [Row { discount: 100 }, Row { id: "2", hours: -9, discount: -90 }] => "810 810 9"
  100, [Row { discount: 100 }, Row { id: "2", hours: -9 }] => "900 900 10"
  0, [Row { hours: 2 }, Row { id: "2", hours: 8, discount: 792 }] => "792 792 8"
  0, [Row { hours: 5, discount: 10 }, Row { id: "2", hours: -4 }] => "910 910 10"
  100, [Row { hours: 12, discount: 120 }, Row { id: "2", hours: -9, discount: -90 }] => "630 630 7"
}

test "a sent credit is judged by its stated amount" {
  var books = exhausted_books()
  expect file_note(edit books, credit_note("C", "A", [Row {}]).replace(">1000<", ">10<")).is_empty()
  expect balances(books) == "1990 990 10"
}

test "a small credit doesn't open the period again" {
  var books = exhausted_books()
  rows: List<Row> = each(
    [Row { hours: 1 }],
    [Row { hours: 1, extra: days(1, 10) }],
    [Row { rate: 1, extra: days(9, 10) }],
    [Row { hours: 2, discount: 198, extra: days(9, 10) }],
    [Row { hours: 0, extra: days(9, 10) }],
    [Row { hours: 1, extra: days(1, 5) }, Row { id: "2", hours: 1, extra: days(6, 10) }],
    [Row {}, Row { id: "2", hours: -9 }],
  )
  expect offer(edit books, credit_note("C", "A", rows)) == "sent"
  expect offer(edit books, invoice("B", [Row { extra: days(10, 10) }], "PO-2"))
    .starts_with("line 1 period")
}

test "nothing can be credited twice" {
  var books = exhausted_books()
  rows = [Row { hours: 6 }]
  expect offer(edit books, credit_note("C", "A", rows)) == "sent"
  expect offer(edit books, credit_note("C", "A", rows)) == "number: C has already been used"
  expect offer(edit books, credit_note("D", "A", rows))
    == "invoice A line 1 amount: credits 600.00, but 400.00 is left to credit"
  expect offer(edit books, credit_note("D", "A", [Row { hours: -1 }])).contains("credits -100.00")
}

test "a credit has to give back the invoice's discount" {
  var books = exhausted_books(discount: 200)
  rows = [Row {}, Row { id: "2", item: "Audit" }]
  expect offer(edit books, credit_note("C", "A", rows))
    == "invoice A total: credits 2000.00, but 1800.00 is left to credit"
  expect offer(edit books, credit_note("C", "A", [Row {}], discount: 100)) == "sent"
  expect balances(books) == "900 0 0"
}

test "an invoice whose tax code contradicts its rate is held, but can be credited" {
  var books = books_with_order()
  wrong = [Row { hours: 1, tax: Tax { code: "AE", percent: 19 } }]
  no_rate = [Row { hours: 1, tax: Tax { code: "S", percent: none } }]
  right = [Row { hours: 1, tax: Tax { code: "AE", percent: 0 } }]
  expect books.record_invoice(samples.as_bill(invoice("I1", wrong)), order: 0).is_empty()
  expect offer(edit books, credit_note("C1", "I1", wrong)) == "sent"
  expect offer(edit books, invoice("I2", no_rate)) == "VAT S 0% rate: should be above 0%"
  expect offer(edit books, invoice("I3", wrong)) == "VAT AE 19% rate: should be 0%"
  expect offer(edit books, invoice("I4", right)) == "sent"
}

test "a credit has to give back the tax that was charged" {
  var books = exhausted_books(discount: 200)
  expect offer(edit books, credit_note("C", "A", [Row { tax: exempt }], 100, exempt))
    == "line 1 tax category: is VAT E 0%, but invoice A line 1 says VAT O 0%"
  expect offer(edit books, credit_note("C", "A", [Row {}], discount: 100)) == "sent"
}

test "so does a charge on the whole note" {
  var books = exhausted_books()
  var note = samples.as_bill(credit_note("C", "A", [Row { hours: 0 }], discount: -100))
  note.adjustments[0].category.code = "E"
  expect books.send_credit_note(note, Number(1)) fails Hold {
    figure: "VAT E 0% subtotal",
    problem: "isn't on invoice A",
  }
}

test "a note that's worth nothing frees nothing" {
  var books = books_with_order()
  expect offer(edit books, invoice("A", [Row {}], extra: days(1, 31))) == "sent"
  note = credit_note("C", "A", [Row {}], discount: 1000)
  expect offer(edit books, note)
    == "discounts: take off 1000.00, but these lines had at most 0.00 off on invoice A"
  expect file_note(edit books, note).size == 1 and balances(books) == "1000 1000 10"
  expect offer(edit books, invoice("B", [Row {}], each("PO-1", "PO-2"), extra: days(1, 31)))
    .starts_with("line 1 period")
}

// Whether a note for the advice is sent, and what's used if it's filed anyway.
fn with_discounts(on_invoice: Int, on_note: Int) -> (Bool, Text) {
  var books = exhausted_books(on_invoice), filed = exhausted_books(on_invoice)
  note = credit_note("C", "A", [Row {}], on_note)
  is_sent = offer(edit books, note) == "sent"
  expect file_note(edit filed, note).is_empty() == is_sent
  (is_sent, balances(filed))
}

test with_discounts {
  0, 1       => (false, "1001 1 10")
  0, -1      => (true, "999 0 0")
  200, 0     => (true, "800 0 0")
  200, 100   => (true, "900 0 0")
  200, 101   => (false, "901 101 10")
  1000, 1000 => (false, "1000 1000 10")
  2000, 1000 => (true, "0 0 0")
}

test "the last note for an invoice carries the rest of its discount" {
  var books = exhausted_books(discount: 200)
  expect offer(edit books, credit_note("C", "A", [Row { item: "Audit" }])) == "sent"
  expect offer(edit books, credit_note("D", "A", [Row {}], discount: 201)).starts_with("discounts")
  expect offer(edit books, credit_note("D", "A", [Row { hours: 9 }], discount: 100))
    .starts_with("discounts")
  expect offer(edit books, credit_note("D", "A", [Row {}], discount: 200)) == "sent"
  expect balances(books) == "0 0 0"
}

test "a note can't be dated ahead of one that decides what it frees" {
  (discount, first, second) = each(
    (
      200,
      credit_note("C", "A", [Row { item: "Audit" }]),
      credit_note("D", "A", [Row {}], discount: 200),
    ),
    (
      0,
      credit_note("C", "A", [Row { hours: 1, extra: days(1, 5) }]),
      credit_note("D", "A", [Row { hours: 1, extra: days(6, 10) }]),
    ),
  )
  var books = exhausted_books(discount)
  expect offer(edit books, first) == "sent"
  expect offer(edit books, dated(second, "2027-01-31"))
    == "date: has to follow credit note C of 2027-02-01, since their order decides what they free"
  expect offer(edit books, second) == "sent"
}

test "a note can't be dated ahead of the charge that it credits" {
  var books = exhausted_books()
  expect file_note(edit books, credit_note("C", "A", [Row { hours: -1 }])).is_empty()
  note = credit_note("D", "A", [Row { hours: 11 }])
  expect offer(edit books, dated(note, "2027-01-31")).starts_with("date")
    and offer(edit books, note) == "sent"
}

test "a note can be dated ahead of one that makes no difference to it" {
  var books = exhausted_books()
  expect offer(edit books, credit_note("C", "A", [Row { hours: 1, extra: days(1, 5) }])) == "sent"
  expect offer(edit books, dated(credit_note("D", "A", [Row { hours: 9 }]), "2027-01-31")) == "sent"
  expect balances(books) == "1000 0 0"
}

test "a rebate can't be passed off as a discount, and stay on the order" {
  var books = books_with_order()
  expect offer(edit books, invoice("A", [Row {}, Row { id: "2", hours: -2 }])) == "sent"
  note = credit_note("C", "A", [Row { extra: crediting("A", "1") }], discount: 200)
  expect offer(edit books, note).starts_with("discounts")
}

test "a discount belongs to the lines in its tax category" {
  var books = books_with_order()
  rows = [Row {}, Row { id: "2", item: "Audit", tax: exempt }]
  bill = samples.as_bill(invoice("A", rows, discount: 100))
  expect books.record_invoice(bill, order: 0).is_empty()
  expect offer(edit books, credit_note("C", "A", [Row { item: "Audit" }], discount: 1))
    .starts_with("discounts")
  expect offer(edit books, credit_note("C", "A", [Row {}], discount: 100)) == "sent"
}

test "an invoice with a rebate can be credited in full" {
  var books = books_with_order()
  rows = [Row {}, Row { id: "2", hours: -2 }]
  expect offer(edit books, invoice("A", rows)) == "sent" and balances(books) == "800 800 8"
  reversed = rows.map(row => Row { ..row, extra: crediting("A", row.id) })
  expect offer(edit books, credit_note("C", "A", reversed)) == "sent" and balances(books) == "0 0 0"
}

test "crediting a rebate can't overdraw its order line" {
  var books = books_with_order()
  rows = [Row {}, Row { id: "2", hours: -2 }, Row { id: "3", item: "Audit", hours: 5 }]
  expect offer(edit books, invoice("A", rows)) == "sent"
  note = credit_note("C", "A", rows[1..].map(row => Row { ..row, extra: crediting("A", row.id) }))
  var with_room = copy books
  expect offer(edit with_room, note) == "sent" and balances(with_room) == "1000 1000 10"

  expect offer(edit books, invoice("B", [Row { hours: 2 }])) == "sent"
  expect offer(edit books, note)
    == "order PO-1 line 1 amount: needs 200.00, but 0.00 of 1000.00 is left"
  expect balances(books) == "1500 1000 10"
}

test "crediting a rebate can't overdraw its order" {
  var books = books_with_order(discount: 1200)
  rebate = [Row { item: "Audit", hours: -2 }]
  file_invoice(edit books, "A", rebate)
  expect offer(edit books, invoice("B", [Row {}])) == "sent"
  expect offer(edit books, credit_note("C", "A", rebate))
    == "order PO-1 total: needs 200.00, but 0.00 of 800.00 is left"
}

test "a note that charges for an hour again needs room for it" {
  var books = exhausted_books()
  expect offer(edit books, credit_note("C", "A", [Row { hours: -1 }, Row { id: "2", rate: 20 }]))
    == "order PO-1 line 1 quantity: needs 1, but 0 of 10 is left"
}

test "an order that's overdrawn can be credited" {
  var books = books_with_order()
  expect books.record_invoice(samples.as_bill(invoice("A", [Row { hours: 30 }])), order: 0)
    .is_empty()
  expect offer(edit books, credit_note("C", "A", [Row { hours: 1 }])) == "sent"
  expect balances(books) == "2900 2900 29"
}

test "work that a negative invoice paid back can't be credited as well" {
  var books = books_with_order()
  file_invoice(edit books, "I1", [Row {}])
  file_invoice(edit books, "I2", [Row { hours: -10 }])
  expect offer(edit books, credit_note("C1", "I1", [Row {}]))
    == "order PO-1 line 1 amount: gives back 1000.00, but 0.00 is billed"

  file_invoice(edit books, "I3", [Row {}], order: 1)
  file_invoice(edit books, "I4", [Row { hours: -2 }], order: 1)
  expect offer(edit books, credit_note("C2", "I3", [Row { hours: 8 }])) == "sent"
  expect offer(edit books, credit_note("C3", "I3", [Row { hours: 1 }]))
    == "order PO-2 line 1 amount: gives back 100.00, but 0.00 is billed"
}

test "nor can what it paid back on no order line, though any line is shown first" {
  var books = books_with_order()
  file_invoice(edit books, "I1", [Row {}])
  file_invoice(edit books, "I2", [Row { item: "Goodwill on I1", hours: -3 }])
  expect offer(edit books, credit_note("C1", "I1", [Row {}]))
    == "order PO-1 total: gives back 1000.00, but 700.00 is billed"

  file_invoice(edit books, "I3", [Row {}, Row { id: "2", item: "Audit" }], order: 1)
  file_invoice(edit books, "I4", [Row { hours: -11 }], order: 1)
  expect offer(edit books, credit_note("C1", "I1", [
    Row {},
    Row { id: "2", extra: crediting("I3") },
  ])) == "order PO-2 line 1 amount: gives back 1000.00, but -100.00 is billed"
}

test "a note isn't held for what it leaves alone or raises, for hours, or without an order" {
  var books = books_with_order()
  file_invoice(edit books, "A", [Row {}, Row { id: "2", item: "Audit", hours: -2 }])
  file_invoice(edit books, "B", [Row { hours: -10, rate: 10 }])
  expect offer(edit books, credit_note("C", "A", [Row { hours: 1 }])) == "sent"
  expect offer(edit books, credit_note("D", "B", [Row { hours: -1, rate: 10 }])) == "sent"
  expect offer(edit books, credit_note("E", "A", [
    Row { hours: 2 },
    Row { id: "2", item: "Audit", hours: -1 },
  ])) == "sent"

  for (id, hours) in [("X", 10), ("Y", -20)] {
    _ = books.record_invoice(samples.as_bill(invoice(id, [Row { hours }], "PO-0")), none)
  }

  expect offer(edit books, credit_note("F", "X", [Row {}])) == "sent"
}

test "a note for two invoices frees each one's own order" {
  var books = exhausted_books()
  expect offer(edit books, invoice("B", [Row {}], "PO-2")) == "sent"
  rows = [Row { hours: 1 }, Row { id: "2", hours: 4, extra: crediting("B") }]
  expect offer(edit books, credit_note("C", "A", rows, discount: 50))
    .starts_with("discounts and charges")
  expect offer(edit books, credit_note("C", "A", rows)) == "sent"
  expect balances(books) == "1900 900 9" and books.ledger.used(:total(1)).text() == "600"

  doubts = file_note(edit books, credit_note("D", "A", rows, discount: 50))
  expect doubts.map(doubt => doubt.figure) == ["discounts", "discounts", "discounts and charges"]
  expect balances(books) == "1850 850 9" and books.ledger.used(:total(1)).text() == "250"
}

// What's used after a credit note that went out unchecked, and how many doubts it raises.
fn after_sent_credit(rows: [Row]) -> (Text, Int) {
  var books = exhausted_books()
  doubts = file_note(edit books, credit_note("C", "A", rows))
  (balances(books), doubts.size)
}

test after_sent_credit {
  [Row { hours: 15 }]                                         => ("1000 0 0", 1)
  [Row { item: "Goodwill" }]                                  => ("2000 1000 10", 1)
  [Row { hours: 2 }, Row { id: "2", item: "Goodwill" }]       => ("1800 800 8", 1)
  [Row { hours: 2 }, Row { id: "2", item: "Fee", hours: -1 }] => ("1900 900 10", 2)
}

test "what a sent note gave back can't be credited again, even if it freed nothing" {
  var books = exhausted_books()
  rows: List<Row> = each([Row { item: "Goodwill", hours: 15 }], [Row { hours: 15 }])
  expect file_note(edit books, credit_note("C", "A", rows)).size == 1
  expect offer(edit books, credit_note("D", "A", [Row { item: "Audit" }]))
    == "invoice A total: credits 1000.00, but 500.00 is left to credit"
  expect offer(edit books, credit_note("D", "A", [Row { item: "Audit", hours: 5 }])) == "sent"
}

test "a sent note's charge uses up the order, even if it fits no line" {
  var books = exhausted_books()
  expect offer(edit books, credit_note("C", "A", [Row {}])) == "sent"
  expect not file_note(edit books, credit_note("D", "A", [
    Row { item: "Reversal of C", hours: -10 },
  ])).is_empty()
  expect offer(edit books, invoice("B", [Row {}]))
    == "order PO-1 total: needs 1000.00, but 0.00 of 2000.00 is left"

  // A later note can give the charge back, but not an earlier one.
  refund = credit_note("E", "A", [Row { hours: 0 }], discount: -2000)
  expect offer(edit books, dated(refund, "2027-01-31")).starts_with("date")
  expect offer(edit books, refund) == "sent"
}

test "a sent note's charge isn't put on another client's invoice" {
  var books = exhausted_books()
  note = for_client(credit_note("C", "A", [Row { hours: -1 }]), "Bolt")
  expect file_note(edit books, note).size == 1 and balances(books) == "2000 1000 10"
}

test "a note's lines for one invoice line are netted, as a draft and as a record" {
  rows = [Row {}, Row { id: "2", hours: -2 }]
  both = [
    Row { hours: -1, extra: crediting("A", "2") },
    Row { id: "2", hours: 1, extra: crediting("A", "2") },
  ]
  note = credit_note("C", "A", each(both, both.reversed()))
  var books = books_with_order()
  expect offer(edit books, invoice("A", rows)) == "sent"
  var filed = copy books
  expect offer(edit books, note) == "sent" and balances(books) == "800 800 8"
  expect file_note(edit filed, note).is_empty() and balances(filed) == "800 800 8"
}

test "a negative line doesn't bring back days that an earlier note freed" {
  var books = exhausted_books()
  expect offer(edit books, credit_note("C", "A", [Row { hours: 3, extra: days(4, 6) }])) == "sent"
  expect offer(edit books, credit_note("D", "A", [Row { hours: 2 }, Row { id: "2", hours: -1 }]))
    == "sent"
  expect offer(edit books, invoice("B", [Row { hours: 3, extra: days(4, 6) }])) == "sent"
}

test "the days that a negative line names stay billed" {
  var books = exhausted_books()
  rows = [Row { extra: days(1, 10) }, Row { id: "2", hours: -7, extra: days(1, 7) }]
  expect offer(edit books, credit_note("C", "A", rows)) == "sent"
    and balances(books) == "1700 700 7"
  expect offer(edit books, invoice("B", [Row { hours: 3, extra: days(7, 10) }]))
    .contains("2027-01-07 is already")
  expect offer(edit books, invoice("B", [Row { hours: 3, extra: days(8, 10) }])) == "sent"
}

test "a sent note that charges for a line again bills its days again" {
  var books = exhausted_books()
  expect offer(edit books, credit_note("C", "A", [Row {}])) == "sent"
  expect file_note(edit books, credit_note("D", "A", [Row { hours: -1 }])).is_empty()
  expect balances(books) == "1100 100 1"
  expect offer(edit books, invoice("B", [Row { hours: 1, extra: days(3, 3) }]))
    .starts_with("line 1 period")
}

test "a sent note that gives back more than its invoice's total gets a warning" {
  var books = exhausted_books(discount: 200)
  note = credit_note("C", "A", [Row {}, Row { id: "2", item: "Audit" }])
  expect file_note(edit books, note).map(doubt => "{doubt}")
    == ["invoice A total: credits more than is still billed"]
  expect balances(books) == "0 0 0"
}

test "an order links two names for one client" {
  var books = Books([samples.as_order(also_called(samples.order("PO-1", [Row {}]), "ACM"))])
  rows = [Row { hours: 1, extra: days(4, 4) }]
  expect offer(edit books, invoice("A", rows)) == "sent"
  expect offer(edit books, for_client(invoice("B", rows), "ACM")).starts_with("line 1 period")
  expect offer(edit books, for_client(credit_note("C", "A", rows), "ACM")) == "sent"
}

test "a line break in a client's name doesn't make it a new client" {
  wrapped = "Acme\n    Ltd"
  var books = Books([
    samples.as_order(for_client(samples.order("PO-1", [Row {}]), "Acme Ltd")),
    samples.as_order(for_client(samples.order("PO-2", [Row {}]), wrapped)),
  ])
  rows = [Row { extra: days(4, 4) }]
  expect offer(edit books, for_client(invoice("A", rows), "Acme Ltd")) == "sent"
  expect offer(edit books, for_client(invoice("B", rows, "PO-2"), wrapped))
    .starts_with("line 1 period")
}

test "an invoice that fits two clients' orders is held" {
  source = samples.order("PO-1", [Row {}])
  var books = Books([samples.as_order(source), samples.as_order(for_client(source, "Bolt"))])
  expect offer(edit books, also_called(invoice("A", [Row {}]), "Bolt"))
    == "order PO-1: fits more than one order in the records"
}

test "an order without a value has no room" {
  source = without(order_of([Row {}]), ["LineExtensionAmount", "Quantity"])
  var books = Books([samples.as_order(source)])
  expect offer(edit books, invoice("A", [Row {}])) == "order PO-1: states no value before tax"
}

test "an earlier bill in another unit counts by its amount" {
  var books = books_with_order()
  source = in_unit(invoice("A", [Row { hours: 1, rate: 800 }]), "DAY")
  expect books.record_invoice(samples.as_bill(source), order: 0).is_empty()
  expect balances(books) == "800 800 0"
}

test "an order line without limits leaves only the order's total" {
  source = samples.order("PO-1", [Row {}, Row { id: "2", item: "Audit" }])
  var books = Books([samples.as_order(without(source, ["LineExtensionAmount", "Quantity"]))])
  expect offer(edit books, invoice("A", [Row { hours: 21 }])).starts_with("order PO-1 total")
  expect offer(edit books, invoice("A", [Row { hours: 20 }])) == "sent"
}

// Notes that went out unchecked can say anything. Each of these names invoice A or B, or both.
type Hours = Int where -12 <= it <= 12
type Hundreds = Int where -6 <= it <= 6
type Wording = advice | audit | goodwill

data SentRow { wording: Wording, hours: Hours, is_for_b: Bool }
type SentRows = List<SentRow> where 1 <= it.size <= 3

data SentNote { rows: SentRows, discount: Hundreds }
type SentNotes = List<SentNote> where it.size <= 3

// The most that it can have given back for an invoice. Nothing says which of two a discount is for.
fn SentNote.given_back(self, is_for_b: Bool) -> Int {
  own = @rows.filter(row => row.is_for_b == is_for_b)
  lines = own.sum(row => row.hours * 100)
  whole = lines - @discount * 100
  if own.is_empty() { return 0 }
  if own.size == @rows.size { whole } else { max(lines, whole) }
}

// Invoices A and B have used up PO-1 and PO-2, and then the notes were sent.
fn books_after(notes: [SentNote]) -> Books {
  var books = exhausted_books()
  expect offer(edit books, invoice("B", [Row {}, Row { id: "2", item: "Audit" }], "PO-2")) == "sent"
  for number, note in notes {
    rows = List.filled_by(note.rows.size, at => Row {
      id: "{at}",
      item: note.rows[at].wording.name,
      hours: note.rows[at].hours,
      extra: crediting(if note.rows[at].is_for_b { "B" } else { "A" }),
    })

    _ = file_note(edit books, credit_note("C{number}", "A", rows, note.discount * 100))
  }

  books
}

test "no draft gives back more than is left of an invoice" (notes: SentNotes) {
  var books = books_after(notes)
  left = 2000 - notes.sum(note => note.given_back(is_for_b: false))

  // A charge on the whole note gives money back without needing room on a line. The draft's number
  // puts it after the sent notes.
  draft = credit_note("C9", "A", [Row { hours: 0 }], discount: -max(left, 0) - 1)
  expect offer(edit books, draft).starts_with("invoice A total")

  if left > 0 and notes.all(note => note.rows.all(row => not row.is_for_b)) {
    expect offer(edit books, credit_note("C9", "A", [Row { hours: 0 }], discount: -left)) == "sent"
  }
}

test "an order never has more room than its notes gave back" (notes: SentNotes) {
  books = books_after(notes)
  for order in 0..2 {
    used = books.ledger.used(:total(order)).text().to_int() else panic("it's in whole euros")
    expect used >= 2000 - notes.sum(note => note.given_back(is_for_b: order == 1))
  }
}
