import ./sample_books { balances, books_with_order, exhausted_books, file_note, offer }
import ./samples {
  Row, credit_note, crediting, days, delivered, for_client, for_order, for_order_line, invoice,
  with_item_id,
}

fn placed(source: Str) -> Text {
  rows = [
    Row { extra: days(1, 9) },
    Row { id: "2", extra: days(10, 19) },
    Row { id: "3", item: "Audit", extra: for_order_line("X") },
  ]
  sent = [Billed(samples.as_bill(samples.invoice("A", rows)), none, [none, none, none])]
  note = samples.as_bill(source)
  named = look_up(sent, Map.of_pairs([("A", 0)]), note, note.lines[0])
  target = find_target(sent, named, note, note.lines[0]) catch reason { return reason.problem }

  rows[target.line].id
}

fn placed_row(row: Row) -> Text { placed(credit_note("C", "A", [row])) }

test placed_row {
  Row { item: "Audit" }              => "3"
  Row { extra: days(12, 13) }        => "2"
  Row { item: "Refund", extra: crediting("A", "1") } => "1"
  Row { extra: crediting("", "2") }  => "2"
  Row {}                             => "could credit any of 2 invoice lines"
  Row { item: "Goodwill" }           => "matches no invoice line"
  Row { extra: crediting("A", "4") } => "matches no invoice line"
  Row { extra: crediting("A", "1") + days(20, 21) } => "matches no invoice line"
  Row { item: "Audit", extra: for_order_line("Y") } => "matches no invoice line"
  Row { extra: crediting("B", "1") } => "invoice B isn't in the records"
}

test "a note's invoice has to be its client's, and in its currency" {
  source = credit_note("C", "A", [Row { item: "Audit" }])
  expect placed(for_client(source, "Bolt")) == "invoice A is another client's"
  expect placed(source.replace("EUR", "USD")) == "invoice A is in EUR, not USD"
  expect placed(credit_note("C", "", [Row {}])) == "names no invoice"
}

test "of two named invoices that a note can't credit, the first is shown" {
  (extra, expected): (Text, Text) = each(
    (crediting("A") + crediting("B"), "invoice A is in EUR, not USD"),
    (crediting("B") + crediting("A"), "invoice B isn't in the records"),
  )
  expect placed(credit_note("C", "A", [Row { extra }]).replace("EUR", "USD")) == expected
}

test "the lines that a whole note lists narrow down which one it credits" {
  expect placed(credit_note("C", "A", [Row {}]).replace(crediting("A"), crediting("A", "2"))) == "2"
}

test "a credit for another item number isn't for that line" {
  sent = [
    Billed(samples.as_bill(with_item_id(samples.invoice("A", [Row {}]), "ADV")), none, [none]),
  ]
  source = credit_note("C", "A", [Row { extra: crediting("A", "1") }])
  id = each("ADV", "TAX")
  placement = place(sent, Map.of_pairs([("A", 0)]), samples.as_bill(with_item_id(source, id)))
  expect placement.doubts.is_empty() == (id == "ADV")
}

test "another document's line number isn't an invoice's" {
  kind = each("CreditNote", "DebitNote", "Reminder", "SelfBilledCreditNote", "SelfBilledInvoice")
  extra = crediting("X", "1").replace("InvoiceDocument", "{kind}Document")
  expect placed_row(Row { item: "Late fee", extra }) == "matches no invoice line"
  expect placed_row(Row { item: "Audit", extra }) == "3"
}

test "a line's own order outranks the note's, and NA is no order" {
  (on_note, on_line, expected) = each(
    ("PO-1", "", "3"),
    ("NA", "", "3"),
    ("PO-2", "PO-1", "3"),
    ("PO-1", "PO-2", "matches no invoice line"),
  )
  extra = "<cac:OrderLineReference>{for_order(on_line)}</cac:OrderLineReference>"
  source = credit_note("C", "A", [Row { item: "Audit", extra }])
  expect placed(source.replace(crediting("A"), for_order(on_note) + crediting("A"))) == expected
}

test "a credit for another order, order line or kind of document frees no line" {
  var books = exhausted_books()
  of_debit_note = crediting("DN-1", "1").replace("InvoiceDocument", "DebitNoteDocument")
  note = each(
    credit_note("C", "A", [Row { extra: for_order_line("2") }]),
    credit_note("C", "A", [Row {}]).replace(crediting("A"), for_order("PO-2") + crediting("A")),
    credit_note("C", "A", [Row { item: "Late fee", extra: of_debit_note }]),
  )
  expect offer(edit books, note) == "line 1: matches no invoice line"
  expect file_note(edit books, note).size == 1 and balances(books) == "2000 1000 10"
}

test "a credit frees the day of a delivery, unless it names other days" {
  var books = books_with_order()
  expect offer(edit books, invoice("A", [Row {}], extra: delivered(20))) == "sent"
  expect offer(edit books, credit_note("C", "A", [Row { extra: days(18, 19) }]))
    == "line 1: matches no invoice line"
  expect offer(edit books, credit_note("C", "A", [Row {}])) == "sent"
  expect offer(edit books, invoice("B", [Row {}], extra: delivered(20))) == "sent"
}
