// How far a bill may raise or lower what's used of an order: invoices, then credit notes, and then
// ordered rebates.
import ./books { Books }
import ./runs { listed }
import ./sample_books { balances, books_with_order, exhausted_books, file_invoice, offer }
import ./samples { Row, credit_note, crediting, dated, days, invoice, order_of, without }

test "an order can be used up exactly, but not by a cent more" {
  var books = books_with_order(discount: 500)
  expect offer(edit books, invoice("A", [Row {}])) == "sent"
  rest = invoice("B", [Row { item: "Audit" }], discount: 500)
  over = rest.replace("500</cbc:A", "499.99</cbc:A").replace("500<", "500.01<")
  expect offer(edit books, over) == "order PO-1 total: needs 500.01, but 500.00 of 1500.00 is left"
  expect offer(edit books, rest) == "sent"
}

test "an order line can't borrow from another" {
  var books = books_with_order()
  expect offer(edit books, invoice("A", [Row { hours: 6 }, Row { id: "2", hours: 5 }]))
    == "order PO-1 line 1 amount: needs 1100.00, but 1000.00 of 1000.00 is left"
}

test "an order line without limits leaves only the order's total" {
  source = samples.order("PO-1", [Row {}, Row { id: "2", item: "Audit" }])
  var books = Books([samples.as_order(without(source, ["LineExtensionAmount", "Quantity"]))])
  expect offer(edit books, invoice("A", [Row { hours: 21 }])).starts_with("order PO-1 total")
  expect offer(edit books, invoice("A", [Row { hours: 20 }])) == "sent"
}

test "a negative line can't free hours or money, even where the order sets no limit" {
  source = samples.order("PO-1", [Row {}], discount: -4000)
  var books = Books([samples.as_order(without(source, ["LineExtensionAmount", "Price"]))])
  expect offer(edit books, invoice("I1", [Row {}])) == "sent"
  expect offer(edit books, invoice("I2", [Row { hours: -10, discount: -1000 }]))
    == "order PO-1 line 1 quantity: would fall by 10, which takes a credit note"
  expect offer(edit books, invoice("I3", [Row { hours: -2 }]))
    == "order PO-1 line 1 amount: would fall by 200.00, which takes a credit note"
  expect offer(edit books, invoice("I4", [Row {}]))
    == "order PO-1 line 1 quantity: needs 10, but 0 of 10 is left"
}

test "a figure's fall is checked just ahead of what's left of it" {
  var books = books_with_order()
  falls = Row { hours: -1 }
  too_much = Row { id: "2", item: "Audit", hours: 11 }
  expect offer(edit books, invoice("A", [falls, too_much]))
    .starts_with("order PO-1 line 1 amount: would")
  expect offer(edit books, invoice("A", [too_much, falls]))
    .starts_with("order PO-1 line 2 amount: needs")
  expect offer(edit books, invoice("A", [Row { ..falls, discount: -1200 }]))
    .starts_with("order PO-1 line 1 amount: needs")

  file_invoice(edit books, "A", [Row { hours: 30 }])
  expect offer(edit books, invoice("B", [falls])).starts_with("order PO-1 line 1 amount: would")
}

test "an order that's overdrawn can be credited" {
  var books = books_with_order()
  expect books.record_invoice(samples.as_bill(invoice("A", [Row { hours: 30 }])), order: 0)
    .is_empty()
  expect offer(edit books, credit_note("C", "A", [Row { hours: 1 }])) == "sent"
  expect balances(books) == "2900 2900 29"
}

test "a note that charges for an hour again needs room for it" {
  var books = exhausted_books()
  expect offer(edit books, credit_note("C", "A", [Row { hours: -1 }, Row { id: "2", rate: 20 }]))
    == "order PO-1 line 1 quantity: needs 1, but 0 of 10 is left"
}

test "crediting a rebate can't overdraw its order line" {
  var books = books_with_order()
  rows = [Row {}, Row { id: "2", hours: -2 }, Row { id: "3", item: "Audit", hours: 5 }]
  expect offer(edit books, invoice("A", rows)) == "sent"
  note = credit_note("C", "A", rows[1..].map(row => Row { ..row, extra: crediting("A", row.id) }))
  var with_room = copy books
  expect offer(edit with_room, note) == "sent" and balances(with_room) == "1000 1000 10"

  expect offer(edit books, invoice("B", [Row { hours: 2 }])) == "sent"
  expect offer(edit books, note)
    == "order PO-1 line 1 amount: needs 200.00, but 0.00 of 1000.00 is left"
  expect balances(books) == "1500 1000 10"
}

test "crediting a rebate can't overdraw its order" {
  var books = books_with_order(discount: 1200)
  rows = [Row { item: "Audit", hours: -2 }]
  file_invoice(edit books, "A", rows)
  expect offer(edit books, invoice("B", [Row {}])) == "sent"
  expect offer(edit books, credit_note("C", "A", rows))
    == "order PO-1 total: needs 200.00, but 0.00 of 800.00 is left"
}

test "work that a negative invoice paid back can't be credited as well" {
  var books = books_with_order()
  file_invoice(edit books, "I1", [Row {}])
  file_invoice(edit books, "I2", [Row { hours: -10 }])
  expect offer(edit books, credit_note("C1", "I1", [Row {}]))
    == "order PO-1 line 1 amount: gives back 1000.00, but 0.00 is billed"

  file_invoice(edit books, "I3", [Row {}], order: 1)
  file_invoice(edit books, "I4", [Row { hours: -2 }], order: 1)
  expect offer(edit books, credit_note("C2", "I3", [Row { hours: 8 }])) == "sent"
  expect offer(edit books, credit_note("C3", "I3", [Row { hours: 1 }]))
    == "order PO-2 line 1 amount: gives back 100.00, but 0.00 is billed"
}

test "a note can't take an order's total below zero, though a line that falls so is shown first" {
  var books = books_with_order()
  file_invoice(edit books, "I1", [Row {}])
  file_invoice(edit books, "I2", [Row { item: "Goodwill on I1", hours: -3 }])
  expect offer(edit books, credit_note("C1", "I1", [Row {}]))
    == "order PO-1 total: gives back 1000.00, but 700.00 is billed"

  file_invoice(edit books, "I3", [Row {}, Row { id: "2", item: "Audit" }], order: 1)
  file_invoice(edit books, "I4", [Row { hours: -11 }], order: 1)
  expect offer(edit books, credit_note("C1", "I1", [
    Row {},
    Row { id: "2", extra: crediting("I3") },
  ])) == "order PO-2 line 1 amount: gives back 1000.00, but -100.00 is billed"
}

test "a note isn't held for what it leaves alone or raises, for hours, or without an order" {
  var books = books_with_order()
  file_invoice(edit books, "A", [Row {}, Row { id: "2", item: "Audit", hours: -2 }])
  file_invoice(edit books, "B", [Row { hours: -10, rate: 10 }])
  expect offer(edit books, credit_note("C", "A", [Row { hours: 1 }])) == "sent"
  expect offer(edit books, credit_note("D", "B", [Row { hours: -1, rate: 10 }])) == "sent"
  expect offer(edit books, credit_note("E", "A", [
    Row { hours: 2 },
    Row { id: "2", item: "Audit", hours: -1 },
  ])) == "sent"

  for (id, hours) in [("X", 10), ("Y", -20)] {
    _ = books.record_invoice(samples.as_bill(invoice(id, [Row { hours }], "PO-0")), none)
  }

  expect offer(edit books, credit_note("F", "X", [Row {}])) == "sent"
}

const rebate = Row { id: "2", item: "Rebate", hours: -1 }

fn half_of(row: Row) -> Row { Row { ..row, hours: 0, halves: row.hours } }

// The order may give a rebate's amount, its quantity and price, or all three.
fn order_with(rows: [Row]) -> Text {
  source = order_of(rows)
  each(source, without(source, ["LineExtensionAmount"]), without(source, ["Quantity", "Price"]))
}

fn work_and_rebate() -> List<Row> {
  [Row {}, each(rebate, Row { ..rebate, hours: 1, rate: -100 })]
}

test "an invoice with an ordered rebate can be reversed and billed again" {
  rows = work_and_rebate()
  filed = [order_with(rows), invoice("I1", rows, extra: days(1, 31))]
  drafts = [
    credit_note("C1", "I1", rows[1..]),
    credit_note("C2", "I1", rows),
    invoice("I2", rows, extra: days(1, 31)),
  ]
  expect listed(filed, drafts)
    == ["invoice I1 total: credits -100.00, but 900.00 is left to credit", "sent", "sent"]
}

test "an ordered rebate can be billed in halves, but not as a charge" {
  rows = work_and_rebate()
  drafts = [
    invoice("I1", [half_of(Row { ..rows[1], hours: -rows[1].hours })]),
    invoice("I2", rows.map(half_of)),
    invoice("I3", rows.map(half_of)),
  ]
  expect listed([order_with(rows)], drafts)
    == ["order PO-1 line 2 amount: needs 50.00, but -100.00 of -100.00 is left", "sent", "sent"]
}

test "half of an invoice and its rebate can be reversed, and then the rest" {
  rows = work_and_rebate()
  drafts = [
    credit_note("C1", "I1", rows.map(half_of)),
    credit_note("C2", "I1", rows.map(half_of)),
    invoice("I2", rows),
  ]
  expect listed([order_with(rows), invoice("I1", rows)], drafts) == ["sent", "sent", "sent"]
}

test "less rebate still has to fit the order's total" {
  expect listed([order_with([Row {}, rebate])], [invoice("I1", [Row {}, half_of(rebate)])])
    == ["order PO-1 total: needs 950.00, but 900.00 of 900.00 is left"]
}

fn verdict_for(ordered: Row, billed: Row) -> Text {
  listed([order_of([Row {}, ordered])], [invoice("I1", [Row { hours: 5 }, billed])])[0]
}

test "a quantity may rise to zero only if it's negative, and a rebate's" {
  as_unit = Row { ..rebate, hours: 1, rate: -100 }
  fee = Row { ..rebate, rate: -100 }
  expect verdict_for(rebate, Row { ..rebate, hours: 1, discount: 200 })
    == "order PO-1 line 2 quantity: needs 1, but -1 of -1 is left"
  expect verdict_for(as_unit, Row { ..as_unit, hours: 2 })
    == "order PO-1 line 2 quantity: needs 2, but 1 of 1 is left"
  expect verdict_for(fee, Row { ..fee, hours: 0 })
    == "order PO-1 line 2 quantity: needs 0, but -1 of -1 is left"
}

test "a rebate that's been charged back can't be reversed too, even once it's left out" {
  rows = [Row {}, rebate]
  later: List<Text> = each([], [dated(order_of([Row { hours: 20 }]), "2027-03-01")])
  filed = [order_with(rows), invoice("I1", rows), invoice("I2", [Row { ..rebate, hours: 1 }])]
  expect listed(filed + later, [credit_note("C1", "I1", rows)])
    == ["order PO-1 line 2 amount: needs 100.00, but -100.00 of -100.00 is left"]
}

test "a rebate that was ordered is sent, but no total below zero is" {
  ordered = Row { id: "2", item: "Rebate", hours: -1, rate: 200 }
  var books = Books([samples.as_order(samples.order("PO-1", [Row {}, ordered]))])
  expect offer(edit books, invoice("I1", [ordered]))
    == "order PO-1 total: would fall by 200.00, which takes a credit note"
  expect offer(edit books, invoice("I1", [Row { hours: 8 }, Row { id: "3", hours: -2 }, ordered]))
    == "sent"
  expect offer(edit books, invoice("I2", [Row { hours: 1 }], discount: 500))
    == "order PO-1 total: would fall by 400.00, which takes a credit note"
  expect offer(edit books, invoice("I3", [Row { hours: 1 }, Row { id: "2", hours: -1 }])) == "sent"
}
