// What a credit has to give back for what it frees, in unbounded integers. None of this runs:
// discounts.stet and refunds.stet are proved against it, so they must stay separate.
import ./documents { Bill, Line, TaxCategory }
import ./formulas { lines_in, signed }
import ./number { Positive, Rounding }
import ./period { covers }

// The most of a discount on `whole` that can belong to `part`. The invoice and the credit were each
// rounded, so it's rounded up and has a step to spare.
pub spec fn share_of(discount: Int, part: Int, whole: Int, step: Positive) -> Int {
  if discount <= 0 or part == 0 or whole <= 0 { return 0 }
  if part == whole { return discount }
  Rounding { step, mode: :ceiling }.of_fraction(discount * part, whole) + step.value()
}

// The least that `quantity` of an invoice line can have cost, after that line's own discounts.
pub spec fn least_cost(quantity: Int, billed: Line, step: Positive) -> Int {
  gross = Rounding { step, mode: :floor }.of_fraction(
    quantity * billed.price.amount.value(),
    billed.price.per.value(),
  )
  gross
    - billed.adjustments.sum(off => share_of(-signed(off), quantity, billed.quantity.value(), step))
}

// Whether a credit note's line is on the terms that were billed.
pub spec fn is_work(credit: Line, billed: Line, step: Positive) -> Bool {
  quantity = credit.quantity.value()
  credit.unit == billed.unit
    and credit.price.amount.value() * billed.price.per.value()
      == billed.price.amount.value() * credit.price.per.value()
    and (quantity <= 0 or credit.amount.value() >= least_cost(quantity, billed, step))
}

pub spec fn names_day(lines: [Line], billed: Line, step: Positive, day: Int) -> Bool {
  any credit in lines {
    is_work(credit, billed, step) and covers(credit.periods, day)
  }
}

pub spec fn quantity_of(lines: [Line], billed: Line, step: Positive) -> Int {
  lines.sum(credit => if is_work(credit, billed, step) { credit.quantity.value() } else { 0 })
}

pub spec fn cost_of(lines: [Line], billed: Line, step: Positive) -> Int {
  lines.sum(credit => if is_work(credit, billed, step) {
    least_cost(credit.quantity.value(), billed, step)
  } else {
    0
  })
}

// The harm to rule out is hours that are freed for less than they were billed at. On a line without
// discounts, the money is short of hours times price by at most a step for each line of the note.
pub proof fn hours_cost_their_price(lines: [Line], billed: Line, step: Positive) {
  require billed.adjustments.is_empty()

  spec per = billed.price.per.value()
  spec price = billed.price.amount.value()
  claim (cost_of(lines, billed, step) + lines.size * step.value()) * per
    >= quantity_of(lines, billed, step) * price

  if lines.last() is some(last) {
    rest = lines[..lines.size - 1]
    quantity = last.quantity.value()
    hours_cost_their_price(rest, billed, step)
    number.rounds_within_a_step(Rounding { step, mode: :floor }, quantity * price, per)
    prove (least_cost(quantity, billed, step) + step.value()) * per >= quantity * price
  }
}

// `amounts` has what's credited of each of the invoice's lines.
pub spec fn credited_in(invoice: Bill, amounts: [Int], category: TaxCategory) -> Int {
  range_list(0, amounts.size)
    .sum(at => if invoice.lines.get(at)?.category == category { amounts.get(at) else 0 } else { 0 })
}

// The most of an invoice's discounts on the whole document that can belong to `amounts`. Each one
// is spread over the lines in its tax category.
pub spec fn discount_on(invoice: Bill, amounts: [Int], step: Positive) -> Int {
  shares = invoice.adjustments.sum(taxed => {
    part = credited_in(invoice, amounts, taxed.category)
    share_of(-signed(taxed.adjustment), part, lines_in(invoice, taxed.category), step)
  })

  max(shares, 0)
}
