import ./samples { Row, for_order_line, invoice }

// 10 hours of advice and 10 of audit at 100.00, less a discount.
fn books_with_order(discount: Int = 0) -> Books {
  rows = [Row {}, Row { id: "2", item: "Audit" }]
  Books(["PO-1", "PO-2"].map(id => samples.as_order(samples.order(id, rows, discount))))
}

fn Books.offer(edit self, source: Str) -> Text {
  supplied = rules.parse(samples.euro_rules)
  bill = samples.as_bill(source)
  @send(bill, supplied[0]) catch reason { return "{reason}" }
  "sent"
}

test "an order can be used up exactly, but not by a cent more" {
  var books = books_with_order(discount: 500)
  expect books.offer(invoice("A", [Row {}])) == "sent"
  rest = invoice("B", [Row { item: "Audit" }], discount: 500)
  over = rest.replace("500</cbc:A", "499.99</cbc:A").replace("500<", "500.01<")
  expect books.offer(over) == "order PO-1 total: needs 500.01, but 500.00 of 1500.00 is left"
  expect books.offer(rest) == "sent"
}

test "an order line can't borrow from another" {
  var books = books_with_order()
  expect books.offer(invoice("A", [Row { hours: 6 }, Row { id: "2", hours: 5 }]))
    == "order PO-1 line 1 amount: needs 1100.00, but 1000.00 of 1000.00 is left"
}

test "an earlier bill counts even if it was wrong" {
  var books = books_with_order()
  rows = [Row { rate: 10 }, Row { id: "2", extra: for_order_line("9") }]
  doubts = books.record_invoice(samples.as_bill(invoice("A", rows)), order: 0)
  expect doubts.map(doubt => "{doubt}") == ["line 2: order PO-1 has no line 9"]
  expect books.offer(invoice("B", [Row { hours: 1 }]))
    == "order PO-1 line 1 quantity: needs 1, but 0 of 10 is left"
  expect books.offer(invoice("B", [Row { item: "Audit" }]))
    == "order PO-1 total: needs 1000.00, but 900.00 of 2000.00 is left"
}

test "a number is used once" {
  var books = books_with_order()
  expect books.offer(invoice("A", [Row { hours: 1 }])) == "sent"
  expect books.offer(invoice("A", [Row { hours: 1 }])) == "number: A has already been used"
}

test "a new order doesn't make old days billable" {
  var books = books_with_order()
  rows = [Row { extra: samples.days(4, 4) }]
  expect books.offer(invoice("A", rows)) == "sent"
  expect books.offer(invoice("B", rows, each("PO-1", "PO-2")))
    == "line 1 period: 2027-01-04 is already billed on invoice A line 1"
}
