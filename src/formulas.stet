// What it means for a bill to add up, in unbounded integers. None of this runs: arithmetic.stet is
// proved against it, so the two must stay separate.
import ./documents { Adjustment, Bill, Line, Price, TaxCategory, TaxGroup }
import ./number { Number, value_of }
import ./rules { Rule }

pub spec fn adds_up(bill: Bill, rule: Rule) -> Bool {
  (every line in bill.lines { line_adds_up(line, rule) })
    and adjustments_add_up(bill, rule)
    and has_one_group_per_category(bill)
    and (every group in bill.tax_groups { group_adds_up(bill, group, rule) })
    and totals_add_up(bill, rule)
}

pub spec fn percent_of(base: Int, percent: Number, rule: Rule) -> Int {
  rule.rounding().of_fraction(base * percent.value(), value_of(100))
}

pub spec fn is_rounded(amount: Number, rule: Rule) -> Bool {
  amount.value() == rule.rounding().of_fraction(amount.value(), 1)
}

pub spec fn signed(adjustment: Adjustment) -> Int {
  if adjustment.is_charge { adjustment.amount.value() } else { -adjustment.amount.value() }
}

pub spec fn adjustment_adds_up(adjustment: Adjustment, usual_base: Int, rule: Rule) -> Bool {
  percent = adjustment.percent else return is_rounded(adjustment.amount, rule)
  base = if adjustment.base is some(stated) { stated.value() } else { usual_base }
  adjustment.amount.value() == percent_of(base, percent, rule)
}

// A price may have more places than an amount, so its discount is compared after rounding.
pub spec fn price_adds_up(price: Price, rule: Rule) -> Bool {
  adjustment = price.adjustment else return true
  list_price = price.amount.value() - signed(adjustment)
  (if adjustment.base is some(stated) { stated.value() == list_price })
    and if adjustment.percent is some(percent) {
      rule.rounding().of_fraction(adjustment.amount.value(), 1)
        == percent_of(list_price, percent, rule)
    }
}

pub spec fn line_adds_up(line: Line, rule: Rule) -> Bool {
  price = line.price.amount.value()
  gross = rule.rounding().of_fraction(line.quantity.value() * price, line.price.per.value())
  price_adds_up(line.price, rule)
    and (every adjustment in line.adjustments { adjustment_adds_up(adjustment, gross, rule) })
    and line.amount.value() == gross + line.adjustments.sum(adjustment => signed(adjustment))
    and (if line.tax is some(tax) {
      tax.value() == percent_of(line.amount.value(), line.category.percent, rule)
    })
}

pub spec fn lines_in(bill: Bill, category: TaxCategory) -> Int {
  bill.lines.sum(line => if line.category == category { line.amount.value() } else { 0 })
}

pub spec fn adjustments_add_up(bill: Bill, rule: Rule) -> Bool {
  every taxed in bill.adjustments {
    adjustment_adds_up(taxed.adjustment, lines_in(bill, taxed.category), rule)
  }
}

pub spec fn has_one_group(bill: Bill, category: TaxCategory) -> Bool {
  bill.tax_groups.count(group => group.category == category) == 1
}

pub spec fn has_one_group_per_category(bill: Bill) -> Bool {
  (every line in bill.lines { has_one_group(bill, line.category) })
    and (every taxed in bill.adjustments { has_one_group(bill, taxed.category) })
    and (every group in bill.tax_groups { has_one_group(bill, group.category) })
}

pub spec fn taxable_in(bill: Bill, category: TaxCategory) -> Int {
  lines_in(bill, category) + adjustments_in(bill, category)
}

pub spec fn adjustments_in(bill: Bill, category: TaxCategory) -> Int {
  bill.adjustments.sum(taxed => if taxed.category == category {
    signed(taxed.adjustment)
  } else {
    0
  })
}

pub spec fn tax_by_line(bill: Bill, category: TaxCategory, rule: Rule) -> Int {
  on_lines = bill.lines.sum(line => if line.category == category {
    percent_of(line.amount.value(), category.percent, rule)
  } else {
    0
  })

  on_adjustments = bill.adjustments.sum(taxed => if taxed.category == category {
    percent_of(signed(taxed.adjustment), category.percent, rule)
  } else {
    0
  })

  on_lines + on_adjustments
}

pub spec fn rate_fits_code(category: TaxCategory) -> Bool {
  if category.scheme == "VAT" {
    (if category.code == "S" { category.percent.value() > 0 })
      and if category.code is "Z" | "E" | "AE" | "K" | "G" | "O" { category.percent.value() == 0 }
  }
}

// A credit note may have any rate, so that an invoice with a wrong one can still be credited.
pub spec fn group_adds_up(bill: Bill, group: TaxGroup, rule: Rule) -> Bool {
  taxable = taxable_in(bill, group.category)
  tax = match rule.tax {
    :per_group => percent_of(taxable, group.category.percent, rule)
    :per_line => tax_by_line(bill, group.category, rule)
  }

  (bill.kind is :credit_note or rate_fits_code(group.category))
    and group.taxable.value() == taxable
    and group.tax.value() == tax
}

pub spec fn adjustments_total(bill: Bill, of_charges: Bool) -> Int {
  bill.adjustments.sum(taxed => if taxed.adjustment.is_charge == of_charges {
    taxed.adjustment.amount.value()
  } else {
    0
  })
}

pub spec fn totals_add_up(bill: Bill, rule: Rule) -> Bool {
  stated = bill.totals
  lines = bill.lines.sum(line => line.amount.value())
  discounts = adjustments_total(bill, of_charges: false)
  charges = adjustments_total(bill, of_charges: true)
  tax = bill.tax_groups.sum(group => group.tax.value())
  due = lines - discounts + charges + tax - stated.prepaid.value()
  payable = rule.payable_rounding().of_fraction(due, 1)

  stated.lines.value() == lines
    and stated.discounts.value() == discounts
    and stated.charges.value() == charges
    and stated.before_tax.value() == lines - discounts + charges
    and stated.tax.value() == tax
    and stated.with_tax.value() == lines - discounts + charges + tax
    and is_rounded(stated.prepaid, rule)
    and stated.rounding.value() == payable - due
    and stated.payable.value() == payable
}
