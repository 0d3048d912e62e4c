import ./samples { Row, order_of, without }

const discounted: Str = embed "../testdata/discounted.xml"

test "an invoice is read" {
  bill = samples.as_bill(discounted)
  expect bill.title() == "invoice INV-1" and bill.currency == "EUR"
  expect bill.client.identifiers.map(known => known.key) == ["7300010000001", "acme"]
  expect "{bill.periods[0]}" == "2027-01-01 to 2027-01-31"
  expect bill.lines.map(line => "{line.quantity}") == ["7.5", "2.333333333333333", "5"]
  expect bill.tax_groups.map(group => "{group.category}") == ["VAT S 19%", "VAT S 7%"]
  expect "{bill.totals.tax} {bill.totals.payable}" == "176.04 1043.43"
}

fn refusal_of(source: Str) -> Text {
  _ = parse(source) catch e { return e.reason }
  "accepted"
}

fn refusal(written: Str, instead: Str) -> Text { refusal_of(discounted.replace(written, instead)) }

test refusal {
  "xsd:Invoice-2", "xsd:Order-2"   => "Invoice at XML line 3 isn't in its UBL 2 namespace"
  "CommonBasicComponents", "Other" => "Invoice at XML line 3 has no DocumentCurrencyCode"
  "INV-1", ""                      => "Invoice at XML line 3 has no ID"
  "INV-1", "1</cbc:ID><cbc:ID>2"   => "Invoice at XML line 3 has more than one ID"
  "ID>3<", "ID>1<"                 => "Invoice at XML line 3 has two lines numbered 1"
  "SEK", "EUR"                     => "Invoice at XML line 3 needs exactly one TaxTotal in EUR"
  `EUR">1043`, `USD">1043`         => "PayableAmount at XML line 57 is in USD, not EUR"
  "2027-02-01", "2027-02-30"       => "IssueDate at XML line 7 isn't a date"
  "2027-02-01", "2027-02-011"      => "IssueDate at XML line 7 isn't a date"
  "2027-01-01", "2027-03-01"       => "InvoicePeriod at XML line 11 ends before it starts"
}

test "a value that could be misread is refused" {
  expect refusal("1043.43", each("1043,43", "", "10<x/>43.43")).contains("isn't a decimal number")
  expect refusal(">8<", ">0<").ends_with("has a BaseQuantity that isn't above 0")
  expect refusal(`HUR">8<`, `DAY">1<`).ends_with("is per DAY, but the quantity is in HUR")
  expect refusal(">true<", ">yes<").ends_with("isn't true or false")
  expect refusal(">380<", ">381<").ends_with("should be a CreditNote")
}

// A credit note with a type code.
fn is_read_as_note(code: Str) -> Bool {
  source = samples.credit_note("C", "A", [Row {}]).replace(
    "<cbc:IssueDate>",
    "<cbc:CreditNoteTypeCode>{code}</cbc:CreditNoteTypeCode><cbc:IssueDate>",
  )
  _ = parse(source) catch _ { return false }
  true
}

test "a debit note isn't taken for a credit, nor a factored credit note for an invoice" {
  expect not is_read_as_note("383")
  expect refusal(">380<", ">396<").ends_with("should be a CreditNote")
}

test "no type code is read both as a charge and as a credit" {
  for code in 1..1000 {
    is_invoice = refusal(">380<", ">{code}<") == "accepted"
    is_note = is_read_as_note("{code}")

    // EN 16931 lists 81 for both.
    expect if code == 81 { is_invoice and is_note } else { is_invoice != is_note }
    if code is 83 | 381 | 396 | 532 { expect is_note }
    if code is 380 | 383 | 384 | 386 { expect is_invoice }
  }
}

test "an order's value is worked out from what it states" {
  var source = samples.order("PO-1", [Row {}, Row { id: "2", hours: 3 }], discount: 50)
  for left_out in ["TaxExclusiveAmount", "AnticipatedMonetaryTotal", "LineExtensionAmount"] {
    source = without(source, [left_out])
    expect samples.as_order(source).value?.text() == "1250"
  }

  expect samples.as_order(without(source, ["Quantity"])).value is none
}

test "an invoice is for one order" {
  other = "<cac:OrderLineReference><cac:OrderReference><cbc:ID>PO-2</cbc:ID></cac:OrderReference>"
  expect refusal("<cac:Item>", "{other}</cac:OrderLineReference><cac:Item>")
    .ends_with("names more than one order")
}

test "nothing that a check needs is assumed" {
  name = each("IssueDate", "LegalMonetaryTotal", "PayableAmount", "PriceAmount", "InvoicedQuantity")
  expect refusal_of(without(discounted, [name])).ends_with("has no {name}")
  expect refusal(` currencyID="EUR">1043`, ">1043").ends_with("has no currencyID")
  expect refusal_of(without(discounted, ["InvoiceLine"])) == "Invoice at XML line 3 has no lines"
  expect refusal_of(without(discounted, ["Party"])).ends_with("has no name or identifier")
  expect refusal("Invoice", "Reminder").ends_with("isn't an Invoice, a CreditNote or an Order")
}

test "an element that isn't read is passed over, with all that's in it" {
  unread = "<cac:AdditionalDocumentReference><cbc:ID>2</cbc:ID></cac:AdditionalDocumentReference>"
  expect samples.as_bill(samples.invoice("A", [Row { extra: unread }], extra: unread))
    == samples.as_bill(samples.invoice("A", [Row {}]))
  expect samples.as_order(order_of([Row { extra: unread }], unread))
    == samples.as_order(order_of([Row {}]))
}

test "a period with one date is that day" {
  (left_out, day) = each(("StartDate", "2027-01-31"), ("EndDate", "2027-01-01"))
  expect "{samples.as_bill(without(discounted, [left_out])).periods[0]}" == day
}

test "a delivery date is read only where it's an invoice's period" {
  no_date = samples.delivered(32)
  expect parse(samples.invoice("A", [Row {}], extra: no_date)) fails Unreadable {
    reason: "ActualDeliveryDate at XML line 1 isn't a date",
  }

  expect parse(samples.invoice("A", [Row {}], extra: samples.days(1, 2) + no_date)) succeeds
  note = samples.credit_note("C", "A", [Row {}])
  source = each(
    samples.invoice("A", [Row { extra: no_date }], extra: "<cac:Delivery/>"),
    note.replace("</CreditNote>", no_date + "</CreditNote>"),
  )
  expect samples.as_bill(source).periods.is_empty()
}

test "an order's discount counts when only its totals show it" {
  source = samples.order("PO-1", [Row {}], discount: 50)
  order = samples.as_order(without(source, ["TaxExclusiveAmount", "AllowanceCharge"]))
  expect order.value?.text() == "950"
}

test "an order's charge counts when only its totals show it" {
  source = samples.order("PO-1", [Row {}], discount: -50)
  order = samples.as_order(without(source, ["TaxExclusiveAmount", "AllowanceCharge"]))
  expect order.value?.text() == "1050"
}

// An order for 1000 with a discount of 200 and a charge of 50. It has no TaxExclusiveAmount.
fn value_without(left_out: [Text]) -> Text? {
  charge = "<cac:AllowanceCharge><cbc:ChargeIndicator>true</cbc:ChargeIndicator>"
    + "<cbc:Amount currencyID='EUR'>50</cbc:Amount></cac:AllowanceCharge>"
  total = "<cbc:ChargeTotalAmount currencyID='EUR'>50</cbc:ChargeTotalAmount>"
  end = "</cac:AnticipatedMonetaryTotal>"
  source = samples.order("PO-1", [Row {}], 200, extra: charge).replace(end, total + end)
  samples.as_order(without(source, left_out + ["TaxExclusiveAmount"])).value?.text()
}

expect value_without(["AllowanceTotalAmount"]) == "850"

test "an order is worth the same whichever totals it leaves out" {
  var left_out = List<Text>()
  for name in ["AllowanceTotalAmount", "ChargeTotalAmount", "LineExtensionAmount"] {
    if each(true, false) { left_out.push(name) }
  }

  expect value_without(left_out) == "850"
}

test "an order line without an amount has its discount taken off" {
  source = samples.order("PO-1", [Row { discount: 30 }]).replace("LineExtensionAmount", "Other")
  expect samples.as_order(source).lines[0].amount?.text() == "970"
}

test "an item without a name goes by its number, or else its description" {
  source = samples.invoice("A", [Row {}])
    .replace("<cbc:Name>Advice</cbc:Name>", "<cbc:Description>Talks</cbc:Description>")
  expect samples.as_bill(source).lines[0].item.name == "Talks"
  expect samples.as_bill(samples.with_item_id(source, "ADV")).lines[0].item.name == "ADV"
}

test "a damaged file is read or refused" (position: u16, new_byte: u8) {
  var source = copy discounted.bytes
  source[Int(position) % discounted.size] = new_byte
  reason = {
    _ = parse(source)
    Text("read")
  } catch e {
    e.reason
  }

  expect not reason.is_empty()
}
