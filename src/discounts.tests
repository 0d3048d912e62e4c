// How much of a discount on the whole invoice a credit note may keep back.
import ./sample_books { balances, books_with_order, exhausted_books, file_note, offer }
import ./samples { Row, credit_note, crediting, days, exempt, invoice }

test "a credit has to give back the invoice's discount" {
  var books = exhausted_books(discount: 200)
  rows = [Row {}, Row { id: "2", item: "Audit" }]
  expect offer(edit books, credit_note("C", "A", rows))
    == "invoice A total: credits 2000.00, but 1800.00 is left to credit"
  expect offer(edit books, credit_note("C", "A", [Row {}], discount: 100)) == "sent"
  expect balances(books) == "900 0 0"
}

test "a note that's worth nothing frees nothing" {
  var books = books_with_order()
  expect offer(edit books, invoice("A", [Row {}], extra: days(1, 31))) == "sent"
  note = credit_note("C", "A", [Row {}], discount: 1000)
  expect offer(edit books, note)
    == "discounts: take off 1000.00, but these lines had at most 0.00 off on invoice A"
  expect file_note(edit books, note).size == 1 and balances(books) == "1000 1000 10"
  expect offer(edit books, invoice("B", [Row {}], each("PO-1", "PO-2"), extra: days(1, 31)))
    .starts_with("line 1 period")
}

// Whether a note for the advice is sent, and what's used if it's filed anyway.
fn credit_with_discounts(on_invoice: Int, on_note: Int) -> (Bool, Text) {
  var books = exhausted_books(on_invoice), filed = exhausted_books(on_invoice)
  note = credit_note("C", "A", [Row {}], on_note)
  is_sent = offer(edit books, note) == "sent"
  expect file_note(edit filed, note).is_empty() == is_sent
  (is_sent, balances(filed))
}

test credit_with_discounts {
  0, 1       => (false, "1001 1 10")
  0, -1      => (true, "999 0 0")
  200, 0     => (true, "800 0 0")
  200, 100   => (true, "900 0 0")
  200, 101   => (false, "901 101 10")
  1000, 1000 => (false, "1000 1000 10")
  2000, 1000 => (true, "0 0 0")
}

test "the last note for an invoice carries the rest of its discount" {
  var books = exhausted_books(discount: 200)
  expect offer(edit books, credit_note("C", "A", [Row { item: "Audit" }])) == "sent"
  expect offer(edit books, credit_note("D", "A", [Row {}], discount: 201)).starts_with("discounts")
  expect offer(edit books, credit_note("D", "A", [Row { hours: 9 }], discount: 100))
    .starts_with("discounts")
  expect offer(edit books, credit_note("D", "A", [Row {}], discount: 200)) == "sent"
  expect balances(books) == "0 0 0"
}

test "a rebate can't be passed off as a discount, and stay on the order" {
  var books = books_with_order()
  expect offer(edit books, invoice("A", [Row {}, Row { id: "2", hours: -2 }])) == "sent"
  note = credit_note("C", "A", [Row { extra: crediting("A", "1") }], discount: 200)
  expect offer(edit books, note).starts_with("discounts")
}

test "a discount belongs to the lines in its tax category" {
  var books = books_with_order()
  rows = [Row {}, Row { id: "2", item: "Audit", tax: exempt }]
  bill = samples.as_bill(invoice("A", rows, discount: 100))
  expect books.record_invoice(bill, order: 0).is_empty()
  expect offer(edit books, credit_note("C", "A", [Row { item: "Audit" }], discount: 1))
    .starts_with("discounts")
  expect offer(edit books, credit_note("C", "A", [Row {}], discount: 100)) == "sent"
}
