// What the documents state. None of their figures has been checked yet.
import big
import time { Date }
import unicode
import ./number { Number, Positive }
import ./period { Period }

// A name without its differences of case or spacing.
pub fn name_key(name: Str) -> Text { unicode.name_key(unicode.words(name).join(" ")) }

// Where an identifier was given: the path to its element, and any schemeID.
pub data IdKind { element: Text, scheme: Text? }

fn IdKind.is_same(self, other: IdKind) -> Bool {
  if @scheme is some(ours) and other.scheme is some(theirs) {
    ours == theirs
  } else {
    @element == other.element
  }
}

// A client's name or identifier. Only an identifier of digits alone has a `kind`, since unrelated
// registers give out the same numbers.
pub data Identifier { key: Text, kind: IdKind? = none }

fn Identifier.is_same(self, other: Identifier) -> Bool {
  if @key != other.key { return false }
  if @kind is some(ours) and other.kind is some(theirs) { return ours.is_same(theirs) }
  @kind is none and other.kind is none
}

// A client's orders and our invoices seldom carry the same set of identifiers, so a client is known
// by every one that a document gives, including its name.
pub data Client { identifiers: List<Identifier> }

pub fn Client.is_same(self, other: Client) -> Bool {
  @identifiers.any(ours => other.identifiers.any(theirs => ours.is_same(theirs)))
}

// `id` is the seller's.
pub data Item { id: Text?, name: Text, name_key: Text }

pub fn Item.has_other_id(self, other: Item) -> Bool {
  @id is some(ours) and other.id is some(theirs) and ours != theirs
}

pub fn Item.is_same(self, other: Item) -> Bool {
  if @id is some(ours) and other.id is some(theirs) {
    ours == theirs
  } else {
    @name_key == other.name_key
  }
}

// The price of `per` units, after its adjustment. That one's base is the list price.
pub data Price { amount: Number, per: Positive, adjustment: Adjustment? }

pub fn Price.is_same(self, other: Price) -> Bool {
  number.is_same_ratio(@amount, @per, other.amount, other.per)
}

pub Price is Shown {
  fn text(self) -> Text {
    if @per.equals(Number(1)) { @amount.as_money() } else { "{@amount.as_money()} per {@per}" }
  }
}

pub data TaxCategory { scheme: Text, code: Text, percent: Number }

pub TaxCategory is Shown {
  fn text(self) -> Text { "{@scheme} {@code} {@percent}%" }
}

// A discount or a charge.
pub data Adjustment { is_charge: Bool, amount: Number, percent: Number?, base: Number? }

pub fn Adjustment.signed_amount(self) -> Number {
  if @is_charge { @amount } else { Number(0).minus(@amount) }
}

// An adjustment to the whole document.
pub data TaxedAdjustment { adjustment: Adjustment, category: TaxCategory }

// What a credit note, or one of its lines, says that it credits.
pub data Reference { invoice: Text?, lines: List<Text> }

pub data Line {
  id: Text,
  item: Item,
  quantity: Number,
  unit: Text?,
  price: Price,
  adjustments: List<Adjustment>,
  amount: Number,  // After its adjustments, and before tax.
  category: TaxCategory,
  tax: Number?,
  periods: List<Period>,  // Only those that the line itself states.
  order: Text?,           // Likewise.
  order_line: Text?,
  references: List<Reference>,
}

pub data TaxGroup { category: TaxCategory, taxable: Number, tax: Number }

pub data Totals {
  lines: Number,
  discounts: Number,
  charges: Number,
  before_tax: Number,
  tax: Number,
  with_tax: Number,
  prepaid: Number,
  rounding: Number,
  payable: Number,
}

pub table Kind | title: Str    | line_tag: Str    | quantity_tag: Str {
  credit_note  | "credit note" | "CreditNoteLine" | "CreditedQuantity"
  invoice      | "invoice"     | "InvoiceLine"    | "InvoicedQuantity"
}

// An invoice or a credit note.
pub data Bill {
  kind: Kind,
  id: Text,
  issued: Date,
  client: Client,
  currency: Text,
  order: Text?,
  references: List<Reference>,
  periods: List<Period>,
  lines: List<Line>,
  adjustments: List<TaxedAdjustment>,
  tax_groups: List<TaxGroup>,
  totals: Totals,
}

pub fn Bill.title(self) -> Text { "{@kind.title} {@id}" }

// Drafts are sent, and sent bills are booked, in this order. The size puts 9 before 10.
pub data Rank { issued: Date, size: Int, id: Text }

pub Rank is Ordered

pub fn Bill.rank(self) -> Rank { Rank { issued: @issued, size: @id.size, id: @id } }

// How one version of an order that's been sent again had a line.
pub data Listing { issued: Date, id: Text, item: Item, unit: Text? }

// The document that first gave an order one of its lines.
pub type Origin = first_order | change(sequence: Int) | later_version

// An order needn't fix all of these. A line for expenses may have just an amount.
pub data OrderLine {
  id: Text,
  item: Item,
  quantity: Number?,
  unit: Text?,
  price: Price?,
  amount: Number?,
  adjustments: Number,  // Its charges less its discounts, for working out a missing amount.
  is_closed: Bool = false,
  origin: Origin = :first_order,
  has_late_unit: Bool = false,   // It had no unit until a change or a version gave it one.
  listings: List<Listing> = [],  // Empty unless the order has versions that differ.
}

// Why an order's next change, and any after it, haven't been applied.
pub table Obstacle | problem: Str {
  missing          | "isn't in the records"
  contradiction    | "alters a currency, unit or item number"
}

// `value` is before tax. `adjustments` is for working out a missing one, as on a line. An order
// without `dates` is good for any day.
pub data Order {
  id: Text,
  client: Client,
  currency: Text,
  lines: List<OrderLine>,
  value: Number?,
  adjustments: Number,
  dates: List<Period>,
  changes_applied: Int = 0,
  obstacle: Obstacle? = none,
  is_cancelled: Bool = false,
  // Only earlier versions have these, so they just take sent lines.
  left_out: List<OrderLine> = [],
}

// An index in an order's `lines`, or in its `left_out`.
pub type LinePosition = current(Int) | left_out(Int)

pub fn Order.line(self, at: LinePosition) -> read OrderLine? {
  match at {
    :current(index) => @lines.get(index)
    :left_out(index) => @left_out.get(index)
  }
}

pub fn Order.line_title(self, at: LinePosition) -> Text {
  line = @line(at) else panic("a bill counts on a line that its order has had")
  "order {@id} line {line.id}"
}

pub fn Order.has_versions(self) -> Bool {
  @lines.first() is some(line) and not line.listings.is_empty()
}

// A whole Order as it was sent. Its date only ranks it among others with its number. An OrderChange
// makes no new version, and no order has both changes and versions that differ.
pub data Version { order: Order, issued: Date? }

// Two clients may use the same order number.
pub data OrderReference { id: Text, client: Client }

// An OrderChange. Its lines, value and dates are read as an order's, but it may have none of them.
pub data Change {
  order: OrderReference,
  sequence: big.Nat,
  currency: Text?,
  lines: List<OrderLine>,
  value: Number?,
  adjustments: Number,  // Without a value, these only tell whether two changes are copies.
  dates: List<Period>,
}

pub type Document = bill(Bill) | order(Version) | change(Change) | cancellation(OrderReference)
