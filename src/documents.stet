// What the documents state. None of their figures has been checked yet.
import time { Date }
import ./number { Number, Positive }
import ./period { Period }

// A client's orders and our invoices seldom carry the same set of identifiers, so a client is known
// by every one that a document gives, including its name.
pub data Client { keys: List<Text> }

pub data Item { id: Text?, name: Text, name_key: Text }

// The price of `per` units.
pub data Price { amount: Number, per: Positive, discount: PriceDiscount? }
pub data PriceDiscount { list_price: Number, amount: Number }

pub data TaxCategory { scheme: Text, code: Text, percent: Number }

pub TaxCategory is Shown {
  fn text(self) -> Text { "{@scheme} {@code} {@percent}%" }
}

// A discount or a charge.
pub data Adjustment { is_charge: Bool, amount: Number, percent: Number?, base: Number? }

// An adjustment to the whole document.
pub data TaxedAdjustment { adjustment: Adjustment, category: TaxCategory }

pub data Line {
  id: Text,
  item: Item,
  quantity: Number,
  unit: Text?,
  price: Price,
  adjustments: List<Adjustment>,
  amount: Number,  // After its adjustments, and before tax.
  category: TaxCategory,
  tax: Number?,
  periods: List<Period>,  // Only those that the line itself states.
}

pub data TaxGroup { category: TaxCategory, taxable: Number, tax: Number }

pub data Totals {
  lines: Number,
  discounts: Number,
  charges: Number,
  before_tax: Number,
  tax: Number,
  with_tax: Number,
  prepaid: Number,
  rounding: Number,
  payable: Number,
}

pub table Kind | title: Str    | line_tag: Str    | quantity_tag: Str {
  credit_note  | "credit note" | "CreditNoteLine" | "CreditedQuantity"
  invoice      | "invoice"     | "InvoiceLine"    | "InvoicedQuantity"
}

// An invoice or a credit note.
pub data Bill {
  kind: Kind,
  id: Text,
  issued: Date,
  client: Client,
  currency: Text,
  periods: List<Period>,
  lines: List<Line>,
  adjustments: List<TaxedAdjustment>,
  tax_groups: List<TaxGroup>,
  totals: Totals,
}

pub fn Bill.title(self) -> Text { "{@kind.title} {@id}" }
