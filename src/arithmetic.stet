// Recomputes a bill. Each figure is checked after those that it's made from, so the one that's
// reported is the cause, and not a total that inherited the mistake.
import ./documents { Adjustment, Bill, Line, Price, TaxCategory, TaxGroup }
import ./formulas
import ./hold { Hold }
import ./number { Number }
import ./rules { Rule }

pub fn check_figures(bill: Bill, rule: Rule) {
  claim succeeds == formulas.adds_up(bill, rule)

  for line in bill.lines { check_line(line, rule) }
  check_adjustments(bill, rule)
  check_categories(bill)
  for group in bill.tax_groups { check_group(bill, group, rule) }
  check_totals(bill, rule)
}

fn compare(figure: Str, stated: Number, expected: Number) {
  claim succeeds == (stated.value() == expected.value())

  if not stated.equals(expected) {
    fail Hold { figure, problem: "is {stated.as_money()}, should be {expected.as_money()}" }
  }
}

fn percent_of(base: Number, percent: Number, rule: Rule) -> Number {
  claim result.value() == formulas.percent_of(base.value(), percent, rule)

  base.scaled(percent, Number(100), rule.rounding())
}

// Discounts and charges are numbered separately, as in "discount 2".
fn adjustment_name(adjustments: [Adjustment], at: Int) -> Text {
  is_charge = adjustments[at].is_charge
  position = adjustments[..at].count(earlier => earlier.is_charge == is_charge) + 1
  if is_charge { "charge {position}" } else { "discount {position}" }
}

fn check_adjustment(figure: Str, adjustment: Adjustment, usual_base: Number, rule: Rule) {
  claim succeeds == formulas.adjustment_adds_up(adjustment, usual_base.value(), rule)

  expected = match adjustment.percent {
    some(percent) => percent_of(adjustment.base else usual_base, percent, rule)
    none => adjustment.amount.rounded(rule.rounding())
  }

  compare(figure, adjustment.amount, expected)
}

fn check_price(figure: Str, price: Price, rule: Rule) {
  claim succeeds == formulas.price_adds_up(price, rule)

  adjustment = price.adjustment else return
  list_price = adjustment.base else price.amount.minus(adjustment.signed_amount())
  if adjustment.percent is some(percent) {
    compare(
      if adjustment.is_charge { "{figure} charge" } else { "{figure} discount" },
      adjustment.amount.rounded(rule.rounding()),
      percent_of(list_price, percent, rule),
    )
  }

  compare(figure, price.amount, list_price.plus(adjustment.signed_amount()))
}

fn check_line(line: Line, rule: Rule) {
  claim succeeds == formulas.line_adds_up(line, rule)

  check_price("line {line.id} price", line.price, rule)
  gross = line.quantity.scaled(line.price.amount, line.price.per, rule.rounding())
  var net = copy gross
  for at, adjustment in line.adjustments {
    invariant net.value()
      == gross.value() + line.adjustments[..at].sum(done => formulas.signed(done))

    check_adjustment(
      "line {line.id} {adjustment_name(line.adjustments, at)}",
      adjustment,
      gross,
      rule,
    )
    net = net.plus(adjustment.signed_amount())
  }

  compare("line {line.id} amount", line.amount, net)
  if line.tax is some(tax) {
    compare("line {line.id} tax", tax, percent_of(line.amount, line.category.percent, rule))
  }
}

pub fn lines_in(bill: Bill, category: TaxCategory) -> Number {
  claim result.value() == formulas.lines_in(bill, category)

  var sum = Number(0)
  for line in bill.lines {
    if line.category == category { sum = sum.plus(line.amount) }
  }

  sum
}

fn check_adjustments(bill: Bill, rule: Rule) {
  claim succeeds == formulas.adjustments_add_up(bill, rule)

  adjustments = bill.adjustments.map(taxed => taxed.adjustment)
  for at, taxed in bill.adjustments {
    check_adjustment(
      adjustment_name(adjustments, at),
      taxed.adjustment,
      lines_in(bill, taxed.category),
      rule,
    )
  }
}

fn check_has_one_group(bill: Bill, category: TaxCategory) {
  claim succeeds == formulas.has_one_group(bill, category)

  count = bill.tax_groups.count(group => group.category == category)
  if count == 0 {
    fail Hold { figure: "{category} subtotal", problem: "is missing" }
  }

  if count > 1 {
    fail Hold { figure: "{category} subtotal", problem: "is given {count} times" }
  }
}

fn check_categories(bill: Bill) {
  claim succeeds == formulas.has_one_group_per_category(bill)

  for line in bill.lines { check_has_one_group(bill, line.category) }
  for taxed in bill.adjustments { check_has_one_group(bill, taxed.category) }
  for group in bill.tax_groups { check_has_one_group(bill, group.category) }
}

pub fn taxable_in(bill: Bill, category: TaxCategory) -> Number {
  claim result.value() == formulas.taxable_in(bill, category)

  lines_in(bill, category).plus(adjustments_in(bill, category))
}

pub fn adjustments_in(bill: Bill, category: TaxCategory) -> Number {
  claim result.value() == formulas.adjustments_in(bill, category)

  var sum = Number(0)
  for taxed in bill.adjustments {
    if taxed.category == category { sum = sum.plus(taxed.adjustment.signed_amount()) }
  }

  sum
}

fn tax_by_line(bill: Bill, category: TaxCategory, rule: Rule) -> Number {
  claim result.value() == formulas.tax_by_line(bill, category, rule)

  var sum = Number(0)
  for line in bill.lines {
    if line.category == category {
      sum = sum.plus(percent_of(line.amount, category.percent, rule))
    }
  }

  for taxed in bill.adjustments {
    if taxed.category == category {
      sum = sum.plus(percent_of(taxed.adjustment.signed_amount(), category.percent, rule))
    }
  }

  sum
}

fn check_rate(category: TaxCategory) {
  claim succeeds == formulas.rate_fits_code(category)

  if category.scheme != "VAT" { return }
  needed = match category.code {
    "S" if not category.percent.is_positive() => "above 0%"
    "Z" | "E" | "AE" | "K" | "G" | "O" if not category.percent.is_zero() => "0%"
    else => return
  }

  fail Hold { figure: "{category} rate", problem: "should be {needed}" }
}

fn check_group(bill: Bill, group: TaxGroup, rule: Rule) {
  claim succeeds == formulas.group_adds_up(bill, group, rule)

  if bill.kind is :invoice { check_rate(group.category) }
  compare("{group.category} taxable amount", group.taxable, taxable_in(bill, group.category))
  tax = match rule.tax {
    :per_group => percent_of(group.taxable, group.category.percent, rule)
    :per_line => tax_by_line(bill, group.category, rule)
  }

  compare("{group.category} tax", group.tax, tax)
}

fn adjustments_total(bill: Bill, of_charges: Bool) -> Number {
  claim result.value() == formulas.adjustments_total(bill, of_charges)

  var sum = Number(0)
  for taxed in bill.adjustments {
    if taxed.adjustment.is_charge == of_charges { sum = sum.plus(taxed.adjustment.amount) }
  }

  sum
}

fn check_totals(bill: Bill, rule: Rule) {
  claim succeeds == formulas.totals_add_up(bill, rule)

  var lines = Number(0), tax = Number(0)
  for at, line in bill.lines {
    invariant lines.value() == bill.lines[..at].sum(done => done.amount.value())

    lines = lines.plus(line.amount)
  }

  for at, group in bill.tax_groups {
    invariant tax.value() == bill.tax_groups[..at].sum(done => done.tax.value())

    tax = tax.plus(group.tax)
  }

  stated = bill.totals
  compare("total of lines", stated.lines, lines)
  compare("total of discounts", stated.discounts, adjustments_total(bill, of_charges: false))
  compare("total of charges", stated.charges, adjustments_total(bill, of_charges: true))
  compare("total before tax", stated.before_tax, lines.minus(stated.discounts).plus(stated.charges))
  compare("total tax", stated.tax, tax)
  compare("total with tax", stated.with_tax, stated.before_tax.plus(tax))
  compare("prepaid amount", stated.prepaid, stated.prepaid.rounded(rule.rounding()))

  due = stated.with_tax.minus(stated.prepaid)
  payable = due.rounded(rule.payable_rounding())
  compare("rounding amount", stated.rounding, payable.minus(due))
  compare("amount payable", stated.payable, payable)
}
