import ./samples { Row, Tax }

const discounted: Str = embed "../testdata/discounted.xml"
const in_cents = `"mode": "half_up", "step": 0.01, "tax": "per_group"`

fn verdict(source: Str, rule: Str = in_cents) -> Text {
  bill = samples.as_bill(source)
  supplied = rules.parse("[\{{rule}}]")
  check_figures(bill, supplied[0]) catch reason { return "{reason}" }
  "right"
}

fn with_figure(written: Str, instead: Str) -> Text { verdict(discounted.replace(written, instead)) }

expect verdict(discounted) == "right"

// Each figure in turn is a cent off.
test with_figure {
  "100.03", "100.04"   => "line 1 price: is 100.04, should be 100.03"
  "75.02", "75.03"     => "line 1 discount 1: is 75.03, should be 75.02"
  "675.21", "675.20"   => "line 1 amount: is 675.20, should be 675.21"
  "128.29", "128.28"   => "line 1 tax: is 128.28, should be 128.29"
  "245.87", "245.88"   => "line 2 amount: is 245.88, should be 245.87"
  "4.80", "4.81"       => "line 3 amount: is 54.75, should be 54.76"
  "18.42<", "18.43<"   => "discount 1: is 18.43, should be 18.42"
  "10.00", "10.01"     => "charge 1: is 10.01, should be 10.00"
  "902.66", "902.67"   => "VAT S 19% taxable amount: is 902.67, should be 902.66"
  "4.53", "4.54"       => "VAT S 7% tax: is 4.54, should be 4.53"
  "975.83", "975.84"   => "total of lines: is 975.84, should be 975.83"
  "18.420", "18.41"    => "total of discounts: is 18.41, should be 18.42"
  "10.0<", "9.99<"     => "total of charges: is 9.99, should be 10.00"
  "967.41", "967.40"   => "total before tax: is 967.40, should be 967.41"
  "176.04", "176.05"   => "total tax: is 176.05, should be 176.04"
  "1143.45", "1143.46" => "total with tax: is 1143.46, should be 1143.45"
  ">0.00", ">-0.01"    => "rounding amount: is -0.01, should be 0.00"
  "1043.43", "1043.42" => "amount payable: is 1043.42, should be 1043.43"
}

test "a fraction of a cent is reported" {
  expect with_figure("4.80", "4.801") == "line 3 charge 1: is 4.801, should be 4.80"
  expect with_figure("100.02", "100.025") == "prepaid amount: is 100.025, should be 100.03"
}

// Line 1's price is 19.97 off 120.00.
fn with_price_discount(percent: Str, has_base: Bool) -> Text {
  amount = `<cbc:Amount currencyID="EUR">19.97`
  source = discounted.replace(
    amount,
    "<cbc:MultiplierFactorNumeric>{percent}</cbc:MultiplierFactorNumeric>{amount}",
  )
  base = `<cbc:BaseAmount currencyID="EUR">120.00</cbc:BaseAmount>`
  verdict(if has_base { source } else { source.replace(base, "") })
}

test "a discount on a price is recomputed" {
  has_base = each(true, false)
  expect with_price_discount("16.64", has_base) == "right"
  expect with_price_discount("16.65", has_base)
    == "line 1 price discount: is 19.97, should be 19.98"
}

test "each tax category needs exactly one subtotal" {
  expect with_figure(">7.00<", ">5<") == "VAT S 7% subtotal: is missing"
  expect with_figure(">7.00<", ">19<") == "VAT S 19% subtotal: is given 2 times"
}

test "an invoice has VAT only under a code that charges it" {
  code = each("S", "Z", "E", "AE", "K", "G", "O", "L", "AA")
  percent: Int? = each(none, some(0), some(19), some(-5))
  rate = percent else 0
  rows = [Row { hours: 1, tax: Tax { code, percent } }]
  source = samples.invoice("A", rows)
  expect verdict(source) == match code {
    "S" if rate <= 0 => "VAT S {rate}% rate: should be above 0%"
    "S" | "L" | "AA" => "right"
    else => if rate == 0 { "right" } else { "VAT {code} {rate}% rate: should be 0%" }
  }

  expect verdict(source.replace("VAT", "GST")) == "right"
  expect verdict(samples.credit_note("C", "A", rows)) == "right"
}

test "a group's rate is checked just ahead of its taxable amount" {
  var bill = samples.as_bill(discounted)
  rule = rules.parse(samples.euro_rules)[0]
  bill.lines[2].category.code = "E"
  bill.adjustments[1].category.code = "E"
  bill.tax_groups[1].category.code = "E"
  bill.tax_groups[1].taxable = Number(0)
  expect check_figures(bill, rule) fails Hold { figure: "VAT E 7% rate", .. }
  bill.tax_groups[0].tax = Number(0)
  expect check_figures(bill, rule) fails Hold { figure: "VAT S 19% tax", .. }
}

test "of two mistakes, the one that feeds the other is reported" {
  source = discounted.replace("975.83", "975.84").replace("245.87", "245.88")
  expect verdict(source).starts_with("line 2 amount")
}

test "the rounding rule decides which figures are right" {
  expect verdict(discounted, in_cents.replace("half_up", "half_even"))
    == "line 1 amount: is 675.21, should be 675.20"
  expect verdict(discounted, in_cents.replace("0.01", "1"))
    == "line 1 discount 1: is 75.02, should be 75.00"

  cash = in_cents + `, "payable_step": 0.05`
  expect verdict(discounted, cash) == "rounding amount: is 0.00, should be 0.02"
  expect verdict(discounted.replace(">0.00", ">0.02").replace("1043.43", "1043.45"), cash)
    == "right"
}

test "tax can be rounded on each line" {
  // At 7.05%, 54.75 and 10.00 give 3.86 and 0.71, but their sum gives 4.56.
  source = discounted.replace(">7<", ">7.05<").replace(">7.00<", ">7.05<")
  expect verdict(source).ends_with("should be 4.56")
  expect verdict(source, in_cents.replace("per_group", "per_line")).ends_with("should be 4.57")
}
