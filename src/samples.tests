// Writes small UBL documents for tests. They're in whole euros, and they add up.
import ./documents { Bill, Order }
import ./number { Rounding }
import ./orders
import ./ubl

pub const euro_rules = `[{"currency": "EUR", "mode": "half_up", "step": 0.01, "tax": "per_group"}]`

// What's taxed has to come to whole hundreds.
pub data Tax { code: Text, percent: Int? }

pub const untaxed = Tax { code: "O", percent: none }
pub const zero_rate = Tax { code: "Z", percent: 0 }
pub const exempt = Tax { code: "E", percent: none }
pub const reduced_rate = Tax { code: "S", percent: 7 }
pub const standard_rate = Tax { code: "S", percent: 19 }

// A line. `extra` is more XML to put in it.
pub data Row {
  id: Text = "1",
  item: Text = "Advice",
  hours: Int = 10,
  halves: Int = 0,  // Half hours, on top of the whole ones.
  rate: Int = 100,
  discount: Int = 0,  // A charge if it's negative.
  tax: Tax = untaxed,
  extra: Text = "",
}

pub fn Row.amount(self) -> Int { @hours * @rate + @halves * @rate / 2 - @discount }

fn cac(name: Str, inside: Str) -> Text { "<cac:{name}>{inside}</cac:{name}>" }
fn cbc(name: Str, value: Str) -> Text { "<cbc:{name}>{value}</cbc:{name}>" }
fn euros(name: Str, amount: Int) -> Text { "<cbc:{name} currencyID='EUR'>{amount}</cbc:{name}>" }

// A period in 2027, between two days such as "01-31".
pub fn between(first: Str, last: Str) -> Text {
  cac("InvoicePeriod", cbc("StartDate", "2027-{first}") + cbc("EndDate", "2027-{last}"))
}

// A period in January 2027.
pub fn days(first: Int, last: Int) -> Text {
  between("01-{first.zero_pad(2)}", "01-{last.zero_pad(2)}")
}

// An order's dates in January 2027.
pub fn valid(first: Int, last: Int) -> Text {
  days(first, last).replace("InvoicePeriod", "ValidityPeriod")
}

// A delivery in January 2027.
pub fn delivered(day: Int) -> Text {
  cac("Delivery", cbc("ActualDeliveryDate", "2027-01-{day.zero_pad(2)}"))
}

pub fn for_order_line(id: Str) -> Text { cac("OrderLineReference", cbc("LineID", id)) }

pub fn for_order(id: Str) -> Text { cac("OrderReference", cbc("ID", id)) }

pub fn with_item_id(source: Str, id: Str) -> Text {
  source.replace("</cac:Item>", cac("SellersItemIdentification", cbc("ID", id)) + "</cac:Item>")
}

fn Tax.xml(self, tag: Str) -> Text {
  rate = if @percent is some(percent) { cbc("Percent", "{percent}") } else { "" }
  cac(tag, cbc("ID", @code) + rate + cac("TaxScheme", cbc("ID", "VAT")))
}

fn adjustment(discount: Int, category: Str = "") -> Text {
  if discount == 0 { return "" }
  is_charge = discount < 0
  cac(
    "AllowanceCharge",
    cbc("ChargeIndicator", "{is_charge}") + euros("Amount", discount.abs()) + category,
  )
}

fn Row.xml(self, quantity_tag: Str) -> Text {
  cbc("ID", @id)
    + "<cbc:{quantity_tag} unitCode='HUR'>{F64(2 * @hours + @halves) / 2.0}</cbc:{quantity_tag}>"
    + euros("LineExtensionAmount", @amount())
    + adjustment(@discount)
    + @extra
    + cac("Item", cbc("Name", @item) + @tax.xml("ClassifiedTaxCategory"))
    + cac("Price", euros("PriceAmount", @rate))
}

fn document(
  root: Str,
  id: Str,
  party_tag: Str,
  discount: Int,
  body: Str,
  tax: Tax = untaxed,
) -> Text {
  prefix = "urn:oasis:names:specification:ubl:schema:xsd:"
  "<{root} xmlns='{prefix}{root}-2' xmlns:cac='{prefix}CommonAggregateComponents-2'"
    + " xmlns:cbc='{prefix}CommonBasicComponents-2'>"
    + cbc("ID", id)
    + cbc("IssueDate", "2027-02-01")
    + cbc("DocumentCurrencyCode", "EUR")
    + cac(party_tag, cac("Party", cac("PartyName", cbc("Name", "Acme"))))
    + adjustment(discount, tax.xml("TaxCategory"))
    + "{body}</{root}>"
}

fn totals(rows: [Row], discount: Int, tax: Int = 0) -> Text {
  lines = rows.sum(row => row.amount())
  euros("LineExtensionAmount", lines)
    + euros(if discount < 0 { "ChargeTotalAmount" } else { "AllowanceTotalAmount" }, discount.abs())
    + euros("TaxExclusiveAmount", lines - discount)
    + euros("TaxInclusiveAmount", lines - discount + tax)
    + euros("PayableAmount", lines - discount + tax)
}

fn order_lines(rows: [Row]) -> Text {
  rows.map(row => cac("OrderLine", cac("LineItem", row.xml("Quantity")))).join("")
}

// An order that leaves its value to be worked out from its lines, unless `extra` has totals.
pub fn order_of(rows: [Row], extra: Str = "", id: Str = "PO-1", discount: Int = 0) -> Text {
  document("Order", id, "BuyerCustomerParty", discount, extra + order_lines(rows))
}

// An order that states all of its totals.
pub fn order(id: Str, rows: [Row], discount: Int = 0, extra: Str = "") -> Text {
  order_of(rows, extra + cac("AnticipatedMonetaryTotal", totals(rows, discount)), id, discount)
}

pub fn status(code: Str) -> Text { cbc("LineStatusCode", code) }

// Totals that give an order's value.
pub fn worth(value: Int) -> Text {
  cac("AnticipatedMonetaryTotal", euros("TaxExclusiveAmount", value))
}

pub fn change(
  sequence: Int,
  rows: [Row],
  extra: Str = "",
  order_id: Str = "PO-1",
  discount: Int = 0,
) -> Text {
  body = cbc("SequenceNumberID", "{sequence}") + extra + for_order(order_id) + order_lines(rows)
  document("OrderChange", "CHANGE", "BuyerCustomerParty", discount, body)
}

pub fn cancellation(order_id: Str = "PO-1") -> Text {
  source = document("OrderCancellation", "END", "BuyerCustomerParty", 0, for_order(order_id))
  without(source, ["DocumentCurrencyCode"])
}

// Gives a document another IssueDate than February 1, 2027.
pub fn dated(source: Str, date: Str) -> Text {
  source.replace(cbc("IssueDate", "2027-02-01"), cbc("IssueDate", date))
}

// Puts a document's hours in another unit, or in none if `unit` is empty.
pub fn in_unit(source: Str, unit: Str) -> Text {
  attribute = if unit.is_empty() { "" } else { " unitCode='{unit}'" }
  source.replace(" unitCode='HUR'", attribute)
}

// Gives a document another client than Acme. `identifiers` is more XML for the client's details.
pub fn for_client(source: Str, name: Str, identifiers: Str = "") -> Text {
  source.replace("Acme", name).replace("<cac:Party>", "{identifiers}<cac:Party>")
}

// Gives Acme a second name.
pub fn also_called(source: Str, name: Str) -> Text {
  source.replace("Acme", "Acme</cbc:Name></cac:PartyName><cac:PartyName><cbc:Name>{name}")
}

fn bill_body(root: Str, quantity_tag: Str, rows: [Row], discount: Int, discount_tax: Tax) -> Text {
  var subtotals = "", all_tax = 0
  for tax in Set.of(rows.map(row => row.tax) + [discount_tax]) {
    own = rows.filter(row => row.tax == tax)
    off = if tax == discount_tax { discount } else { 0 }
    if own.is_empty() and off == 0 { continue }
    taxable = own.sum(row => row.amount()) - off
    due = taxable * (tax.percent else 0) / 100
    figures = euros("TaxableAmount", taxable) + euros("TaxAmount", due)
    subtotals.add(cac("TaxSubtotal", figures + tax.xml("TaxCategory")))
    all_tax += due
  }

  cac("TaxTotal", euros("TaxAmount", all_tax) + subtotals)
    + cac("LegalMonetaryTotal", totals(rows, discount, all_tax))
    + rows.map(row => cac("{root}Line", row.xml(quantity_tag))).join("")
}

pub fn invoice(
  id: Str,
  rows: [Row],
  order_id: Str = "PO-1",
  discount: Int = 0,
  extra: Str = "",
  discount_tax: Tax = untaxed,
) -> Text {
  body = extra
    + for_order(order_id)
    + bill_body("Invoice", "InvoicedQuantity", rows, discount, discount_tax)
  document("Invoice", id, "AccountingCustomerParty", discount, body, discount_tax)
}

pub fn crediting(invoice_id: Str, line: Str = "") -> Text {
  cac(
    "BillingReference",
    cac("InvoiceDocumentReference", cbc("ID", invoice_id))
      + cac("BillingReferenceLine", cbc("ID", line)),
  )
}

pub fn credit_note(
  id: Str,
  invoice_id: Str,
  rows: [Row],
  discount: Int = 0,
  discount_tax: Tax = untaxed,
) -> Text {
  body = crediting(invoice_id)
    + bill_body("CreditNote", "CreditedQuantity", rows, discount, discount_tax)
  document("CreditNote", id, "AccountingCustomerParty", discount, body, discount_tax)
}

// Removes every element with one of these names. Each name has to be there.
pub fn without(source: Str, names: [Text]) -> Text {
  var rest: Text = source
  for name in names {
    tag = if rest.contains("</cac:{name}>") { "cac:{name}" } else { "cbc:{name}" }
    rest = without_tag(rest, tag) else panic("the sample has the element that's left out")
  }

  rest
}

fn without_tag(source: Str, tag: Str) -> Text? {
  (head, some(tail)) = source.cut_text("</{tag}>") else return none
  start = try (head.find_bytes("<{tag}>") else head.find_bytes("<{tag} "))
  head[..start] + (without_tag(tail, tag) else tail)
}

pub fn as_bill(source: Str) -> Bill {
  :bill(bill) = ubl.parse(source) else panic("the sample is a bill")
  bill
}

pub fn as_order(source: Str) -> Order {
  :order(found) = ubl.parse(source) else panic("the sample is an order")
  orders.completed(found.order, Rounding.finest())
}
