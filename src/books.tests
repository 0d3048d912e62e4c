import ./sample_books { balances, books_with_order, offer }
import ./samples { Row, for_order_line, in_unit, invoice }

test "an earlier bill counts even if it was wrong" {
  var books = books_with_order()
  rows = [Row { rate: 10 }, Row { id: "2", extra: for_order_line("9") }]
  doubts = books.record_invoice(samples.as_bill(invoice("A", rows)), order: 0)
  expect doubts.map(doubt => "{doubt}") == ["line 2: order PO-1 has no line 9"]
  expect offer(edit books, invoice("B", [Row { hours: 1 }]))
    == "order PO-1 line 1 quantity: needs 1, but 0 of 10 is left"
  expect offer(edit books, invoice("B", [Row { item: "Audit" }]))
    == "order PO-1 total: needs 1000.00, but 900.00 of 2000.00 is left"
}

test "an invoice's number is used once" {
  var books = books_with_order()
  expect offer(edit books, invoice("A", [Row { hours: 1 }])) == "sent"
  expect offer(edit books, invoice("A", [Row { hours: 1 }])) == "number: A has already been used"
}

test "an earlier bill in another unit counts by its amount" {
  var books = books_with_order()
  source = in_unit(invoice("A", [Row { hours: 1, rate: 800 }]), "DAY")
  expect books.record_invoice(samples.as_bill(source), order: 0).is_empty()
  expect balances(books) == "800 800 0"
}
