// Turns UBL 2 files into documents.
import big
import unicode
import ./documents {
  Adjustment, Bill, Change, Client, Document, IdKind, Identifier, Item, Kind, Line, Order,
  OrderLine, OrderReference, Price, Reference, TaxCategory, TaxGroup, TaxedAdjustment, Totals,
  Version,
}
import ./fields {
  Unreadable, amount, find, optional_amount, optional_date, optional_number, optional_text,
  read_each, required, text, unreadable,
}
import ./number { Number, Positive }
import ./period { Period }
import ./xml { Element, Xml }

// Nothing that's read here lies deeper.
const depth: u8 = 6

pub fn parse(source: [u8]) -> Document {
  root = Xml.parse(source, depth) catch e { fail Unreadable { reason: e.message } }
  if root.namespace != "{fields.namespace_prefix}{root.name}-2" {
    fail unreadable(root, "isn't in its UBL 2 namespace")
  }

  match root.name {
    "Invoice" => :bill(read_bill(root, :invoice))
    "CreditNote" => :bill(read_bill(root, :credit_note))
    "Order" => :order(read_version(root))
    "OrderChange" => :change(read_change(root))
    "OrderCancellation" => :cancellation(read_order_reference(root))
    else => fail unreadable(root, "isn't an Invoice, a CreditNote or an Order")
  }
}

// The type codes that EN 16931 has for a credit note. It allows 81 on an invoice too.
const credit_codes: List<Text> = [
  "81", "83", "261", "262", "296", "308", "381", "396", "420", "458", "532",
]

// If the code and the root disagree, nothing says whether the client pays or is paid.
fn check_type_code(root: Element) {
  if optional_text(root, "InvoiceTypeCode") is some(code)
      and code != "81"
      and credit_codes.has(code) {
    fail unreadable(root, "has a credit note's type code, {code}, so it should be a CreditNote")
  }

  if optional_text(root, "CreditNoteTypeCode") is some(code) and not credit_codes.has(code) {
    fail unreadable(root, "has type code {code}, which isn't a credit note's")
  }
}

fn read_bill(root: Element, kind: Kind) -> Bill {
  check_type_code(root)
  currency = text(root, "DocumentCurrencyCode")
  lines = read_each(root, kind.line_tag, line => read_line(line, kind, currency))
  check_line_ids(root, lines.map(line => line.id))
  tax_total = find_tax_total(root, currency)
  Bill {
    kind,
    id: text(root, "ID"),
    issued: optional_date(root, "IssueDate") else fail unreadable(root, "has no IssueDate"),
    client: read_client(required(root, "AccountingCustomerParty")),
    currency,
    order: if kind is :invoice { read_order_number(root) } else { read_own_order(root) },
    references: read_each(root, "BillingReference", read_reference),
    periods: if kind is :invoice { read_invoice_periods(root) } else { read_periods(root) },
    lines,
    adjustments: read_each(root, "AllowanceCharge", element => TaxedAdjustment {
      adjustment: read_adjustment(element, currency),
      category: read_category(required(element, "TaxCategory")),
    }),
    tax_groups: read_each(tax_total, "TaxSubtotal", element => TaxGroup {
      category: read_category(required(element, "TaxCategory")),
      taxable: amount(element, "TaxableAmount", currency),
      tax: amount(element, "TaxAmount", currency),
    }),
    totals: read_totals(required(root, "LegalMonetaryTotal"), tax_total, currency),
  }
}

fn read_order_number(invoice: Element) -> Text? {
  named = fields.all_texts(invoice, "OrderReference/ID")
    + fields.all_texts(invoice, "InvoiceLine/OrderLineReference/OrderReference/ID")
  first = try named.first()
  if named.any(other => other != first) { fail unreadable(invoice, "names more than one order") }
  first
}

// Peppol writes NA where it needs an order number and there's none.
fn read_own_order(parent: Element, below: Str = "") -> Text? {
  id = try optional_text(parent, "{below}OrderReference/ID")
  if id == "NA" { none } else { id }
}

// An order with just one version needs no date, so a bad one doesn't make it unreadable.
fn read_version(root: Element) -> Version {
  issued = optional_date(root, "IssueDate") catch _ { none }
  Version { order: read_order(root), issued }
}

fn read_order(root: Element) -> Order {
  currency = text(root, "DocumentCurrencyCode")
  lines =
    read_each(root, "OrderLine", line => read_order_line(required(line, "LineItem"), currency))
  check_line_ids(root, lines.map(line => line.id))
  (value, adjustments) = read_order_value(root, currency)
  Order {
    id: text(root, "ID"),
    client: read_client(required(root, "BuyerCustomerParty")),
    currency,
    lines,
    value,
    adjustments,
    dates: read_order_dates(root),
  }
}

fn read_change(root: Element) -> Change {
  named = optional_text(root, "DocumentCurrencyCode") else first_currency(root)
  currency = named else ""  // Then it has no amounts to read.
  lines =
    read_each(root, "OrderLine", line => read_changed_line(required(line, "LineItem"), currency))
  if not lines.is_empty() { check_line_ids(root, lines.map(line => line.id)) }
  (value, adjustments) = read_order_value(root, currency)
  Change {
    order: read_order_reference(root),
    sequence: read_sequence(root),
    currency: named,
    lines,
    value,
    adjustments,
    dates: read_order_dates(root),
  }
}

fn first_currency(element: Element) -> Text? {
  element.attribute("currencyID") else element.children.filter_map(first_currency).first()
}

fn read_sequence(change: Element) -> big.Nat {
  digits = text(change, "SequenceNumberID")
  if big.Nat.parse_decimal(digits, max_digits: digits.size) is some(sequence)
      and not sequence.is_zero() {
    return sequence
  }

  fail unreadable(change, "has a SequenceNumberID that isn't a whole number from 1")
}

fn read_order_reference(root: Element) -> OrderReference {
  OrderReference {
    id: text(root, "OrderReference/ID"),
    client: read_client(required(root, "BuyerCustomerParty")),
  }
}

// A period with only one date may be just a deadline for accepting the order.
fn read_order_dates(root: Element) -> List<Period> {
  read_each(root, "ValidityPeriod", element => {
    has_both = optional_text(element, "StartDate") is not none
      and optional_text(element, "EndDate") is not none
    if has_both { read_period(element) } else { none }
  }).filter_map(found => found)
}

// Returns the value that the totals give, and the adjustments for working one out.
fn read_order_value(root: Element, currency: Str) -> (Number?, Number) {
  if order_total(root, "TaxExclusiveAmount", currency) is some(value) { return (value, Number(0)) }
  adjustments = read_order_adjustments(root, currency)
  (order_total(root, "LineExtensionAmount", currency)?.plus(adjustments), adjustments)
}

fn order_total(root: Element, name: Str, currency: Str) -> Number? {
  optional_amount(root, "AnticipatedMonetaryTotal/{name}", currency)
}

fn read_order_adjustments(root: Element, currency: Str) -> Number {
  charges =
    order_total(root, "ChargeTotalAmount", currency) else listed(root, currency, of_charges: true)
  discounts = order_total(root, "AllowanceTotalAmount", currency)
    else listed(root, currency, of_charges: false)
  charges.minus(discounts)
}

fn read_line_adjustments(line: Element, currency: Str) -> Number {
  listed(line, currency, of_charges: true).minus(listed(line, currency, of_charges: false))
}

// The sum of an element's own charges, or of its discounts.
fn listed(parent: Element, currency: Str, of_charges: Bool) -> Number {
  all = read_each(parent, "AllowanceCharge", element => read_adjustment(element, currency))
  number.total(all.filter(one => one.is_charge == of_charges).map(one => one.amount))
}

fn read_order_line(line: Element, currency: Str) -> OrderLine {
  unit = find(line, "Quantity")?.attribute("unitCode")
    else find(line, "Price/BaseQuantity")?.attribute("unitCode")
  stated = optional_amount(line, "LineExtensionAmount", currency)
  OrderLine {
    id: text(line, "ID"),
    item: read_item(required(line, "Item")),
    quantity: optional_number(line, "Quantity"),
    unit,
    price: find(line, "Price").map(element => read_price(element, unit, currency)),
    amount: stated,
    adjustments: if stated is none { read_line_adjustments(line, currency) } else { Number(0) },
  }
}

fn read_changed_line(line: Element, currency: Str) -> OrderLine {
  is_closed = optional_text(line, "LineStatusCode") is some("2" | "Cancelled")
  OrderLine { ..read_order_line(line, currency), is_closed }
}

fn check_line_ids(root: Element, ids: [Text]) {
  if ids.is_empty() { fail unreadable(root, "has no lines") }
  var seen = Set<Text>()
  for id in ids {
    if not seen.add(id) { fail unreadable(root, "has two lines numbered {id}") }
  }
}

// A second TaxTotal may restate the tax in the tax office's currency.
fn find_tax_total(root: Element, currency: Str) -> read Element {
  var found = List<Int>()
  for at, child in root.children {
    if not fields.is_named(child, "TaxTotal") { continue }
    if required(child, "TaxAmount").attribute("currencyID") == currency { found.push(at) }
  }

  [only] = found else fail unreadable(root, "needs exactly one TaxTotal in {currency}")
  root.children[only]
}

fn read_totals(totals: Element, tax_total: Element, currency: Str) -> Totals {
  Totals {
    lines: amount(totals, "LineExtensionAmount", currency),
    discounts: optional_amount(totals, "AllowanceTotalAmount", currency) else Number(0),
    charges: optional_amount(totals, "ChargeTotalAmount", currency) else Number(0),
    before_tax: amount(totals, "TaxExclusiveAmount", currency),
    tax: amount(tax_total, "TaxAmount", currency),
    with_tax: amount(totals, "TaxInclusiveAmount", currency),
    prepaid: optional_amount(totals, "PrepaidAmount", currency) else Number(0),
    rounding: optional_amount(totals, "PayableRoundingAmount", currency) else Number(0),
    payable: amount(totals, "PayableAmount", currency),
  }
}

fn read_line(line: Element, kind: Kind, currency: Str) -> Line {
  quantity = required(line, kind.quantity_tag)
  Line {
    id: text(line, "ID"),
    item: read_item(required(line, "Item")),
    quantity: fields.as_number(quantity),
    unit: quantity.attribute("unitCode"),
    price: read_price(required(line, "Price"), quantity.attribute("unitCode"), currency),
    adjustments: read_each(line, "AllowanceCharge", element => read_adjustment(element, currency)),
    amount: amount(line, "LineExtensionAmount", currency),
    category: read_category(required(line, "Item/ClassifiedTaxCategory")),
    tax: optional_amount(line, "TaxTotal/TaxAmount", currency),
    periods: read_periods(line),
    order: read_own_order(line, "OrderLineReference/"),
    order_line: optional_text(line, "OrderLineReference/LineID"),
    references: read_each(line, "BillingReference", read_reference),
  }
}

const other_bills: List<Text> = [
  "CreditNote", "DebitNote", "Reminder", "SelfBilledCreditNote", "SelfBilledInvoice",
]

// Another kind of document's line numbers say nothing about an invoice's.
fn read_reference(reference: Element) -> Reference {
  invoice = optional_text(reference, "InvoiceDocumentReference/ID")
  is_for_other = invoice is none
    and other_bills.any(
      kind => reference.children.any(child => fields.is_named(child, "{kind}DocumentReference"))
    )
  if is_for_other { return Reference { invoice, lines: [] } }
  Reference { invoice, lines: fields.all_texts(reference, "BillingReferenceLine/ID") }
}

const client_identifiers: List<Text> = [
  "SupplierAssignedAccountID",
  "Party/EndpointID",
  "Party/PartyIdentification/ID",
  "Party/PartyName/Name",
  "Party/PartyTaxScheme/CompanyID",
  "Party/PartyLegalEntity/RegistrationName",
  "Party/PartyLegalEntity/CompanyID",
]

fn read_client(party: Element) -> Client {
  identifiers = client_identifiers.flat_map(
    path => fields.find_all(party, path).map(element => read_identifier(element, path))
  )
  if identifiers.is_empty() { fail unreadable(party, "has no name or identifier") }
  Client { identifiers }
}

fn read_identifier(element: Element, path: Str) -> Identifier {
  key = documents.name_key(element.text)
  is_name = element.name is "Name" | "RegistrationName"
  if is_name or not key.chars.all(unicode.is_digit) { return Identifier { key } }

  scheme = documents.name_key(element.attribute("schemeID") else "")
  Identifier {
    key,
    kind: IdKind { element: path, scheme: if scheme.is_empty() { none } else { scheme } },
  }
}

fn read_item(item: Element) -> Item {
  id = optional_text(item, "SellersItemIdentification/ID")
  name = optional_text(item, "Name") else id else text(item, "Description")
  Item { id, name, name_key: documents.name_key(name) }
}

fn read_price(price: Element, unit: Text?, currency: Str) -> Price {
  if find(price, "BaseQuantity")?.attribute("unitCode") is some(priced)
      and unit is some(counted)
      and priced != counted {
    fail unreadable(price, "is per {priced}, but the quantity is in {counted}")
  }

  per = Positive.of(optional_number(price, "BaseQuantity") else Number(1))
    else fail unreadable(price, "has a BaseQuantity that isn't above 0")
  Price {
    amount: amount(price, "PriceAmount", currency),
    per,
    adjustment: find(price, "AllowanceCharge").map(element => read_adjustment(element, currency)),
  }
}

fn read_adjustment(element: Element, currency: Str) -> Adjustment {
  is_charge = match text(element, "ChargeIndicator") {
    "true" | "1" => true
    "false" | "0" => false
    else => fail unreadable(element, "has a ChargeIndicator that isn't true or false")
  }

  Adjustment {
    is_charge,
    amount: amount(element, "Amount", currency),
    percent: optional_number(element, "MultiplierFactorNumeric"),
    base: optional_amount(element, "BaseAmount", currency),
  }
}

fn read_category(category: Element) -> TaxCategory {
  TaxCategory {
    scheme: text(category, "TaxScheme/ID"),
    code: text(category, "ID"),
    percent: optional_number(category, "Percent") else Number(0),  // "Outside the scope" has none.
  }
}

fn read_periods(parent: Element) -> List<Period> {
  read_each(parent, "InvoicePeriod", read_period).filter_map(found => found)
}

// Without a period, an invoice is for the day of its delivery. UBL lets it have several.
fn read_invoice_periods(invoice: Element) -> List<Period> {
  stated = read_periods(invoice)
  if not stated.is_empty() { return stated }
  read_each(invoice, "Delivery", delivery => optional_date(delivery, "ActualDeliveryDate"))
    .filter_map(day => Period.of(try day, try day))
}

// An InvoicePeriod without dates only says when tax falls due.
fn read_period(element: Element) -> Period? {
  start = optional_date(element, "StartDate")
  end = optional_date(element, "EndDate")
  first = try (start else end)
  days = Period.of(first, end else first) else fail unreadable(element, "ends before it starts")
  days
}
