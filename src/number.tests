fn decimal(text: Str) -> Number { Number.read(text) else panic("that's a number") }

fn reprinted(text: Str) -> Text? { (try Number.read(text)).as_money() }

test reprinted {
  "12"       => "12.00"
  "+012.500" => "12.50"
  "-.005"    => "-0.005"
  "-0."      => "0.00"
  "98765432109876543210.333333333333333333333333333333" => "98765432109876543210.333333333333333333333333333333"
}

test "only plain decimals are read" {
  expect Number.read(each("", ".", "-", "-+1", "1e3", "1,000", "1.2.3", " 1", "NaN")) is none
  expect Number.read("0." + "1".repeat(31)) is none
}

expect decimal("0.1").plus(decimal("0.2")).equals(decimal("0.3"))

fn round(text: Str, step: Str, mode: Round) -> Text {
  decimal(text).rounded(Rounding { step: decimal(step), mode }).text()
}

test round {
  "1.005", "0.01", :half_up                    => "1.01"
  "-1.005", "0.01", :half_up                   => "-1.01"
  "1.005", "0.01", :half_even                  => "1"
  "1.015", "0.01", :half_even                  => "1.02"
  "1.00500000000000000001", "0.01", :half_even => "1.01"
  "1.025", "0.05", :half_up                    => "1.05"
  "199.99", "1", :down                         => "199"
}

test "scaling agrees with whole numbers" (a: u8, b: u8, divisor: u8, mode: Round) {
  expected = Int(a).mul_div(b, divisor, mode) else return
  rounding = Rounding { step: Number(1), mode }
  expect Number(a).scaled(Number(b), Number(divisor), rounding).text() == "{expected}"
}

test "a number reads back" (number: Number) { expect Number.read(number.text()) == number }
