// Books for the tests that send or file one bill at a time.
import ./books { Books }
import ./hold { Hold }
import ./ledger { OrderLineRef }
import ./rules
import ./samples { Row, days, invoice }

// 10 hours of advice and 10 of audit at 100.00, less a discount.
pub fn books_with_order(discount: Int = 0) -> Books {
  rows = [Row {}, Row { id: "2", item: "Audit" }]
  Books(["PO-1", "PO-2"].map(id => samples.as_order(samples.order(id, rows, discount))))
}

// Invoice A has used up PO-1, for January 1 to 10.
pub fn exhausted_books(discount: Int = 0) -> Books {
  var books = books_with_order(discount)
  rows = [Row {}, Row { id: "2", item: "Audit" }]
  expect offer(edit books, invoice("A", rows, discount: discount, extra: days(1, 10))) == "sent"
  books
}

pub fn offer(edit books: Books, source: Str) -> Text {
  supplied = rules.parse(samples.euro_rules)
  bill = samples.as_bill(source)
  books.send(bill, supplied[0]) catch reason { return "{reason}" }
  "sent"
}

// Books a credit note that went out unchecked.
pub fn file_note(edit books: Books, source: Str) -> List<Hold> {
  books.record_credit_note(samples.as_bill(source), rules.parse(samples.euro_rules)[0].step)
}

// Books an invoice that went out unchecked.
pub fn file_invoice(edit books: Books, id: Str, rows: [Row], order: Int = 0) {
  _ = books.record_invoice(samples.as_bill(invoice(id, rows, books.orders[order].id)), order)
}

// PO-1's total, and its first line's amount and quantity.
pub fn balances(books: Books) -> Text {
  first = OrderLineRef { order: 0, line: :current(0) }
  "{books.ledger.used(:total(0))} {books.ledger.used(:amount(first))} {books.ledger.used(:quantity(first))}"
}
