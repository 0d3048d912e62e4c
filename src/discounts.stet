// How much of an invoice's discounts a credit note can keep back, and still undo what it credits.
import ./arithmetic
import ./credit_formulas
import ./documents { Adjustment, Bill, Line, TaxCategory, TaxedAdjustment }
import ./formulas
import ./number { Number, Positive, Rounding }

fn share_of(adjustment: Adjustment, part: Number, whole: Number, step: Positive) -> Number {
  spec off = -formulas.signed(adjustment)
  claim result.value() == credit_formulas.share_of(off, part.value(), whole.value(), step)

  // It's less than two steps above the exact share.
  claim if off > 0 and whole.value() > 0 {
    (result.value() - 2 * step.value()) * whole.value() < off * part.value()
  }

  discount = Number(0).minus(adjustment.signed_amount())
  if not discount.is_positive() or part.is_zero() or not whole.is_positive() { return Number(0) }
  if part.equals(whole) { return discount }

  upward = Rounding { step, mode: :ceiling }
  proof number.rounds_within_a_step(upward, off * part.value(), whole.value())
  discount.scaled(part, whole, upward).plus(step)
}

pub fn least_cost(quantity: Number, billed: Line, step: Positive) -> Number {
  claim result.value() == credit_formulas.least_cost(quantity.value(), billed, step)

  gross = quantity.scaled(billed.price.amount, billed.price.per, Rounding { step, mode: :floor })
  shares =
    billed.adjustments.map(adjustment => share_of(adjustment, quantity, billed.quantity, step))
  gross.minus(number.total(shares))
}

fn credited_in(invoice: Bill, amounts: [Number], category: TaxCategory) -> Number {
  claim result.value() == credit_formulas.credited_in(invoice, number.values(amounts), category)

  var sum = Number(0)
  for at, amount in amounts {
    if invoice.lines[at].category == category { sum = sum.plus(amount) }
  }

  sum
}

// `amounts` has what's credited of each of the invoice's lines.
pub fn discount_on(invoice: Bill, amounts: [Number], step: Positive) -> Number {
  claim result.value() == credit_formulas.discount_on(invoice, number.values(amounts), step)
  claim if invoice.adjustments.is_empty() { result.value() == 0 }

  var sum = Number(0)
  for TaxedAdjustment { adjustment, category } in invoice.adjustments {
    part = credited_in(invoice, amounts, category)
    sum = sum.plus(share_of(adjustment, part, arithmetic.lines_in(invoice, category), step))
  }

  if sum.is_positive() { sum } else { Number(0) }
}
