import ./books { Books }
import ./sample_books { offer }
import ./samples {
  Row, also_called, for_client, for_order_line, in_unit, invoice, order_of, with_item_id, without,
}

fn matched(source: Str) -> Text {
  rows = [Row { id: "A", item: "Audit" }, Row { id: "B" }, Row { id: "C", item: "Audit" }]
  orders = [
    samples.as_order(for_client(samples.order("PO-1", [Row {}]), "Bolt")),
    samples.as_order(samples.order("PO-1", rows)),
    samples.as_order(with_item_id(samples.order("PO-2", [Row {}]), "ADV")),
  ]
  bill = samples.as_bill(source)
  at = find_order(orders, bill) catch reason { return "{reason}" }
  positions = match_lines(orders[at], bill) catch reason { return "{reason}" }
  positions.map(position => orders[at].lines[position].id).join(" ")
}

fn matched_row(row: Row) -> Text { matched(invoice("1", [row])) }

test matched_row {
  Row { item: " ADVICE" }                           => "B"
  Row { item: "Audit", extra: for_order_line("C") } => "C"
  Row { item: "Audit" }                             => "line 1: order PO-1 has several lines for Audit"
  Row { item: "Lunch" }                             => "line 1: order PO-1 has no line for Lunch"
  Row { extra: for_order_line("D") }                => "line 1: order PO-1 has no line D"
  Row { rate: 99 }                                  => "line 1 price: is 99.00, but order line B says 100.00"
}

test "an invoice's order has to be its client's, and in its currency" {
  source = invoice("1", [Row {}])
  expect matched(for_client(source, "bolt")) == "1"
  expect matched(for_client(source, "Cog")) == "order PO-1: is another client's"
  expect matched(source.replace("EUR", "USD")) == "order PO-1: is in EUR, not USD"
  expect matched(source.replace("PO-1", "PO-3")) == "order PO-3: isn't in the records"
  expect matched(source.replace("PO-1", "")) == "order: none is named"
}

test "the seller's item number outranks the name" {
  renamed = invoice("1", [Row { item: "Counsel" }], "PO-2")
  expect matched(with_item_id(renamed, "ADV")) == "1"
  named = invoice("1", [Row { extra: for_order_line("1") }], "PO-2")
  expect matched(with_item_id(named, "TAX")) == "line 1 item: is TAX, but order line 1 says ADV"
}

test "prices are compared for one unit" {
  for_eight = "<cbc:BaseQuantity>8</cbc:BaseQuantity></cac:Price>"
  source = invoice("1", [Row { rate: 800 }]).replace("</cac:Price>", for_eight)
  expect matched(source) == "B"
  expect matched(source.replace(">800<", ">800.01<"))
    == "line 1 price: is 800.01 per 8, but order line B says 100.00"
  expect matched(in_unit(source, "DAY")) == "line 1 unit: is DAY, but order line B says HUR"
}

test "an invoice that fits two clients' orders is held" {
  source = samples.order("PO-1", [Row {}])
  var books = Books([samples.as_order(source), samples.as_order(for_client(source, "Bolt"))])
  expect offer(edit books, also_called(invoice("A", [Row {}]), "Bolt"))
    == "order PO-1: fits more than one order in the records"
}

test "an order without a value has no room" {
  source = without(order_of([Row {}]), ["LineExtensionAmount", "Quantity"])
  var books = Books([samples.as_order(source)])
  expect offer(edit books, invoice("A", [Row {}])) == "order PO-1: states no value before tax"
}
