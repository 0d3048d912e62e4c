// The order of a draft note's checks, its tax, and how notes that went out unchecked are booked.
import ./runs { listed }
import ./sample_books { balances, books_with_order, exhausted_books, file_note, offer }
import ./samples {
  Row, Tax, credit_note, crediting, dated, exempt, for_client, invoice, order_of, reduced_rate,
  standard_rate,
}

test "a note is held for its lines' places, then their amounts, its discount and their tax" {
  advice = Row { tax: standard_rate }
  design = Row { ..advice, id: "2", item: "Design" }
  half = Row { ..design, hours: 5 }
  filed = [
    order_of([advice, design]),
    invoice("I1", [advice]),
    invoice("I2", [Row { ..half, id: "1" }, half]),
  ]
  fair = Row { ..advice, extra: crediting("I1", "1") }
  mistaxed = Row { ..fair, tax: reduced_rate }
  too_much = Row { ..mistaxed, hours: 11 }
  vague = Row { ..half, hours: 1, extra: crediting("I2") }
  drafts = [
    credit_note("C1", "I1", [too_much, vague], 100, reduced_rate),
    credit_note(
      "C2",
      "I1",
      [too_much, Row { ..vague, extra: crediting("I2", "1") }],
      100,
      reduced_rate,
    ),
    credit_note("C3", "I1", [too_much], 100, reduced_rate),
    credit_note("C4", "I1", [mistaxed], 100, reduced_rate),
    credit_note("C5", "I1", [mistaxed]),
    credit_note("C6", "I1", [fair]),
  ]
  expect listed(filed, drafts) == [
    "line 2: could credit any of 2 invoice lines",
    "discounts and charges: could belong to any of several invoices",
    "invoice I1 line 1 amount: credits 1100.00, but 1000.00 is left to credit",
    "discounts: take off 100.00, but these lines had at most 0.00 off on invoice I1",
    "line 1 tax category: is VAT S 7%, but invoice I1 line 1 says VAT S 19%",
    "sent",
  ]
}

test "a credit has to give back the tax that was charged" {
  var books = exhausted_books(discount: 200)
  expect offer(edit books, credit_note("C", "A", [Row { tax: exempt }], 100, exempt))
    == "line 1 tax category: is VAT E 0%, but invoice A line 1 says VAT O 0%"
  expect offer(edit books, credit_note("C", "A", [Row {}], discount: 100)) == "sent"
}

test "a charge on a whole note needs a tax category that its invoice had" {
  var books = exhausted_books()
  var note = samples.as_bill(credit_note("C", "A", [Row { hours: 0 }], discount: -100))
  note.adjustments[0].category.code = "E"
  expect books.send_credit_note(note, Number(1)) fails Hold {
    figure: "VAT E 0% subtotal",
    problem: "isn't on invoice A",
  }
}

test "an invoice whose tax code contradicts its rate is held, but can be credited" {
  var books = books_with_order()
  wrong = [Row { hours: 1, tax: Tax { code: "AE", percent: 19 } }]
  no_rate = [Row { hours: 1, tax: Tax { code: "S", percent: none } }]
  right = [Row { hours: 1, tax: Tax { code: "AE", percent: 0 } }]
  expect books.record_invoice(samples.as_bill(invoice("I1", wrong)), order: 0).is_empty()
  expect offer(edit books, credit_note("C1", "I1", wrong)) == "sent"
  expect offer(edit books, invoice("I2", no_rate)) == "VAT S 0% rate: should be above 0%"
  expect offer(edit books, invoice("I3", wrong)) == "VAT AE 19% rate: should be 0%"
  expect offer(edit books, invoice("I4", right)) == "sent"
}

test "a note for two invoices frees each one's own order" {
  var books = exhausted_books()
  expect offer(edit books, invoice("B", [Row {}], "PO-2")) == "sent"
  rows = [Row { hours: 1 }, Row { id: "2", hours: 4, extra: crediting("B") }]
  expect offer(edit books, credit_note("C", "A", rows, discount: 50))
    .starts_with("discounts and charges")
  expect offer(edit books, credit_note("C", "A", rows)) == "sent"
  expect balances(books) == "1900 900 9" and books.ledger.used(:total(1)).text() == "600"

  doubts = file_note(edit books, credit_note("D", "A", rows, discount: 50))
  expect doubts.map(doubt => doubt.figure) == ["discounts", "discounts", "discounts and charges"]
  expect balances(books) == "1850 850 9" and books.ledger.used(:total(1)).text() == "250"
}

// What's used after a credit note that went out unchecked, and how many doubts it raises.
fn balances_after_sent_note(rows: [Row]) -> (Text, Int) {
  var books = exhausted_books()
  doubts = file_note(edit books, credit_note("C", "A", rows))
  (balances(books), doubts.size)
}

test balances_after_sent_note {
  [Row { hours: 15 }]                                         => ("1000 0 0", 1)
  [Row { item: "Goodwill" }]                                  => ("2000 1000 10", 1)
  [Row { hours: 2 }, Row { id: "2", item: "Goodwill" }]       => ("1800 800 8", 1)
  [Row { hours: 2 }, Row { id: "2", item: "Fee", hours: -1 }] => ("1900 900 10", 2)
}

test "a sent note's charge uses up the order, even if it fits no line" {
  var books = exhausted_books()
  expect offer(edit books, credit_note("C", "A", [Row {}])) == "sent"
  expect not file_note(edit books, credit_note("D", "A", [
    Row { item: "Reversal of C", hours: -10 },
  ])).is_empty()
  expect offer(edit books, invoice("B", [Row {}]))
    == "order PO-1 total: needs 1000.00, but 0.00 of 2000.00 is left"

  // A later note can give the charge back, but not an earlier one.
  refund = credit_note("E", "A", [Row { hours: 0 }], discount: -2000)
  expect offer(edit books, dated(refund, "2027-01-31")).starts_with("date")
  expect offer(edit books, refund) == "sent"
}

test "a sent note's charge isn't put on another client's invoice" {
  var books = exhausted_books()
  note = for_client(credit_note("C", "A", [Row { hours: -1 }]), "Bolt")
  expect file_note(edit books, note).size == 1 and balances(books) == "2000 1000 10"
}

test "a sent note that gives back more than its invoice's total gets a warning" {
  var books = exhausted_books(discount: 200)
  note = credit_note("C", "A", [Row {}, Row { id: "2", item: "Audit" }])
  expect file_note(edit books, note).map(doubt => "{doubt}")
    == ["invoice A total: credits more than is still billed"]
  expect balances(books) == "0 0 0"
}
