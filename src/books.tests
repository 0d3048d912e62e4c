import ./sample_books { balances, books_with_order, exhausted_books, file_note, offer }
import ./samples {
  Row, Tax, credit_note, crediting, dated, days, delivered, exempt, for_client, for_order,
  for_order_line, in_unit, invoice,
}

test "an earlier bill counts even if it was wrong" {
  var books = books_with_order()
  rows = [Row { rate: 10 }, Row { id: "2", extra: for_order_line("9") }]
  doubts = books.record_invoice(samples.as_bill(invoice("A", rows)), order: 0)
  expect doubts.map(doubt => "{doubt}") == ["line 2: order PO-1 has no line 9"]
  expect offer(edit books, invoice("B", [Row { hours: 1 }]))
    == "order PO-1 line 1 quantity: needs 1, but 0 of 10 is left"
  expect offer(edit books, invoice("B", [Row { item: "Audit" }]))
    == "order PO-1 total: needs 1000.00, but 900.00 of 2000.00 is left"
}

test "a number is used once" {
  var books = books_with_order()
  expect offer(edit books, invoice("A", [Row { hours: 1 }])) == "sent"
  expect offer(edit books, invoice("A", [Row { hours: 1 }])) == "number: A has already been used"
}

test "a credit frees the day of a delivery, unless it names other days" {
  var books = books_with_order()
  expect offer(edit books, invoice("A", [Row {}], extra: delivered(20))) == "sent"
  expect offer(edit books, credit_note("C", "A", [Row { extra: days(18, 19) }]))
    == "line 1: matches no invoice line"
  expect offer(edit books, credit_note("C", "A", [Row {}])) == "sent"
  expect offer(edit books, invoice("B", [Row {}], extra: delivered(20))) == "sent"
}

test "a credit that says it's for something else doesn't free the advice" {
  var books = exhausted_books()
  of_debit_note = crediting("DN-1", "1").replace("InvoiceDocument", "DebitNoteDocument")
  note = each(
    credit_note("C", "A", [Row { extra: for_order_line("2") }]),
    credit_note("C", "A", [Row {}]).replace(crediting("A"), for_order("PO-2") + crediting("A")),
    credit_note("C", "A", [Row { item: "Late fee", extra: of_debit_note }]),
  )
  expect offer(edit books, note) == "line 1: matches no invoice line"
  expect file_note(edit books, note).size == 1 and balances(books) == "2000 1000 10"
}

test "nothing can be credited twice" {
  var books = exhausted_books()
  rows = [Row { hours: 6 }]
  expect offer(edit books, credit_note("C", "A", rows)) == "sent"
  expect offer(edit books, credit_note("C", "A", rows)) == "number: C has already been used"
  expect offer(edit books, credit_note("D", "A", rows))
    == "invoice A line 1 amount: credits 600.00, but 400.00 is left to credit"
  expect offer(edit books, credit_note("D", "A", [Row { hours: -1 }])).contains("credits -100.00")
}

test "an invoice whose tax code contradicts its rate is held, but can be credited" {
  var books = books_with_order()
  wrong = [Row { hours: 1, tax: Tax { code: "AE", percent: 19 } }]
  no_rate = [Row { hours: 1, tax: Tax { code: "S", percent: none } }]
  right = [Row { hours: 1, tax: Tax { code: "AE", percent: 0 } }]
  expect books.record_invoice(samples.as_bill(invoice("I1", wrong)), order: 0).is_empty()
  expect offer(edit books, credit_note("C1", "I1", wrong)) == "sent"
  expect offer(edit books, invoice("I2", no_rate)) == "VAT S 0% rate: should be above 0%"
  expect offer(edit books, invoice("I3", wrong)) == "VAT AE 19% rate: should be 0%"
  expect offer(edit books, invoice("I4", right)) == "sent"
}

test "a credit has to give back the tax that was charged" {
  var books = exhausted_books(discount: 200)
  expect offer(edit books, credit_note("C", "A", [Row { tax: exempt }], 100, exempt))
    == "line 1 tax category: is VAT E 0%, but invoice A line 1 says VAT O 0%"
  expect offer(edit books, credit_note("C", "A", [Row {}], discount: 100)) == "sent"
}

test "so does a charge on the whole note" {
  var books = exhausted_books()
  var note = samples.as_bill(credit_note("C", "A", [Row { hours: 0 }], discount: -100))
  note.adjustments[0].category.code = "E"
  expect books.send_credit_note(note, Number(1)) fails Hold {
    figure: "VAT E 0% subtotal",
    problem: "isn't on invoice A",
  }
}

test "a note for two invoices frees each one's own order" {
  var books = exhausted_books()
  expect offer(edit books, invoice("B", [Row {}], "PO-2")) == "sent"
  rows = [Row { hours: 1 }, Row { id: "2", hours: 4, extra: crediting("B") }]
  expect offer(edit books, credit_note("C", "A", rows, discount: 50))
    .starts_with("discounts and charges")
  expect offer(edit books, credit_note("C", "A", rows)) == "sent"
  expect balances(books) == "1900 900 9" and books.ledger.used(:total(1)).text() == "600"

  doubts = file_note(edit books, credit_note("D", "A", rows, discount: 50))
  expect doubts.map(doubt => doubt.figure) == ["discounts", "discounts", "discounts and charges"]
  expect balances(books) == "1850 850 9" and books.ledger.used(:total(1)).text() == "250"
}

// What's used after a credit note that went out unchecked, and how many doubts it raises.
fn after_sent_credit(rows: [Row]) -> (Text, Int) {
  var books = exhausted_books()
  doubts = file_note(edit books, credit_note("C", "A", rows))
  (balances(books), doubts.size)
}

test after_sent_credit {
  [Row { hours: 15 }]                                         => ("1000 0 0", 1)
  [Row { item: "Goodwill" }]                                  => ("2000 1000 10", 1)
  [Row { hours: 2 }, Row { id: "2", item: "Goodwill" }]       => ("1800 800 8", 1)
  [Row { hours: 2 }, Row { id: "2", item: "Fee", hours: -1 }] => ("1900 900 10", 2)
}

test "what a sent note gave back can't be credited again, even if it freed nothing" {
  var books = exhausted_books()
  rows: List<Row> = each([Row { item: "Goodwill", hours: 15 }], [Row { hours: 15 }])
  expect file_note(edit books, credit_note("C", "A", rows)).size == 1
  expect offer(edit books, credit_note("D", "A", [Row { item: "Audit" }]))
    == "invoice A total: credits 1000.00, but 500.00 is left to credit"
  expect offer(edit books, credit_note("D", "A", [Row { item: "Audit", hours: 5 }])) == "sent"
}

test "a sent note's charge uses up the order, even if it fits no line" {
  var books = exhausted_books()
  expect offer(edit books, credit_note("C", "A", [Row {}])) == "sent"
  expect not file_note(edit books, credit_note("D", "A", [
    Row { item: "Reversal of C", hours: -10 },
  ])).is_empty()
  expect offer(edit books, invoice("B", [Row {}]))
    == "order PO-1 total: needs 1000.00, but 0.00 of 2000.00 is left"

  // A later note can give the charge back, but not an earlier one.
  refund = credit_note("E", "A", [Row { hours: 0 }], discount: -2000)
  expect offer(edit books, dated(refund, "2027-01-31")).starts_with("date")
  expect offer(edit books, refund) == "sent"
}

test "a sent note's charge isn't put on another client's invoice" {
  var books = exhausted_books()
  note = for_client(credit_note("C", "A", [Row { hours: -1 }]), "Bolt")
  expect file_note(edit books, note).size == 1 and balances(books) == "2000 1000 10"
}

test "a sent note that gives back more than its invoice's total gets a warning" {
  var books = exhausted_books(discount: 200)
  note = credit_note("C", "A", [Row {}, Row { id: "2", item: "Audit" }])
  expect file_note(edit books, note).map(doubt => "{doubt}")
    == ["invoice A total: credits more than is still billed"]
  expect balances(books) == "0 0 0"
}

test "an earlier bill in another unit counts by its amount" {
  var books = books_with_order()
  source = in_unit(invoice("A", [Row { hours: 1, rate: 800 }]), "DAY")
  expect books.record_invoice(samples.as_bill(source), order: 0).is_empty()
  expect balances(books) == "800 800 0"
}

// Notes that went out unchecked can say anything. Each of these names invoice A or B, or both.
type Hours = Int where -12 <= it <= 12
type Hundreds = Int where -6 <= it <= 6
type Wording = advice | audit | goodwill

data SentRow { wording: Wording, hours: Hours, is_for_b: Bool }
type SentRows = List<SentRow> where 1 <= it.size <= 3

data SentNote { rows: SentRows, discount: Hundreds }
type SentNotes = List<SentNote> where it.size <= 3

// The most that it can have given back for an invoice. Nothing says which of two a discount is for.
fn SentNote.given_back(self, is_for_b: Bool) -> Int {
  own = @rows.filter(row => row.is_for_b == is_for_b)
  lines = own.sum(row => row.hours * 100)
  whole = lines - @discount * 100
  if own.is_empty() { return 0 }
  if own.size == @rows.size { whole } else { max(lines, whole) }
}

// Invoices A and B have used up PO-1 and PO-2, and then the notes were sent.
fn books_after(notes: [SentNote]) -> Books {
  var books = exhausted_books()
  expect offer(edit books, invoice("B", [Row {}, Row { id: "2", item: "Audit" }], "PO-2")) == "sent"
  for number, note in notes {
    rows = List.filled_by(note.rows.size, at => Row {
      id: "{at}",
      item: note.rows[at].wording.name,
      hours: note.rows[at].hours,
      extra: crediting(if note.rows[at].is_for_b { "B" } else { "A" }),
    })

    _ = file_note(edit books, credit_note("C{number}", "A", rows, note.discount * 100))
  }

  books
}

test "no draft gives back more than is left of an invoice" (notes: SentNotes) {
  var books = books_after(notes)
  left = 2000 - notes.sum(note => note.given_back(is_for_b: false))

  // A charge on the whole note gives money back without needing room on a line. The draft's number
  // puts it after the sent notes.
  draft = credit_note("C9", "A", [Row { hours: 0 }], discount: -max(left, 0) - 1)
  expect offer(edit books, draft).starts_with("invoice A total")

  if left > 0 and notes.all(note => note.rows.all(row => not row.is_for_b)) {
    expect offer(edit books, credit_note("C9", "A", [Row { hours: 0 }], discount: -left)) == "sent"
  }
}

test "an order never has more room than its notes gave back" (notes: SentNotes) {
  books = books_after(notes)
  for order in 0..2 {
    used = books.ledger.used(:total(order)).text().to_int() else panic("it's in whole euros")
    expect used >= 2000 - notes.sum(note => note.given_back(is_for_b: order == 1))
  }
}
