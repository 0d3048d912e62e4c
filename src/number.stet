// Exact decimals of any size, for amounts, prices, quantities and percentages. A built-in Decimal's
// 18 digits can't hold both a large total and a third of an hour as billing systems write it.
import big

pub const max_places = 30
const units_in_one: i128 = 1_000_000_000_000_000_000_000_000_000_000

pub type Number { units: big.Integer }
pub type Positive = Number where it.is_positive(), "must be above 0"

// The number as a count of its smallest unit, which is how claims speak of it.
pub spec fn Number.value(self) -> Int { @units.value() }
pub spec fn value_of(whole: Int) -> Int { whole * 1_000_000_000_000_000 * 1_000_000_000_000_000 }

pub fn Number.new(whole: u8) -> Number {
  claim result.value() == value_of(whole)

  Number { units: big.Integer.from_i128(units_in_one * whole) }
}

pub fn Number.plus(self, other: Number) -> Number {
  claim result.value() == @value() + other.value()

  Number { units: @units.add(other.units) }
}

pub fn Number.minus(self, other: Number) -> Number {
  claim result.value() == @value() - other.value()

  Number { units: @units.sub(other.units) }
}

pub fn Number.equals(self, other: Number) -> Bool {
  claim result == (@value() == other.value())

  @units.compare(other.units) == 0
}

pub fn Number.exceeds(self, other: Number) -> Bool {
  claim result == (@value() > other.value())

  @units.compare(other.units) > 0
}

pub fn Number.is_zero(self) -> Bool {
  claim result == (@value() == 0)

  @units.is_zero()
}

pub fn Number.is_positive(self) -> Bool {
  claim result == (@value() > 0)

  @units.sign() > 0
}

pub fn Number.is_negative(self) -> Bool {
  claim result == (@value() < 0)

  @units.sign() < 0
}

pub spec fn values(numbers: [Number]) -> [Int] { numbers.map(each => each.value()) }
pub spec fn sum_of(numbers: [Number]) -> Int { numbers.sum(each => each.value()) }

pub fn total(numbers: [Number]) -> Number {
  claim result.value() == sum_of(numbers)

  var sum = Number(0)
  for each in numbers { sum = sum.plus(each) }
  sum
}

pub fn add_at<K: Key + Copy>(edit sums: Map<K, Number>, key: K, amount: Number) {
  from key

  edit sum = sums.get_or_insert(key, Number(0))
  sum = sum.plus(amount)
}

// Rounds to a multiple of `step`, such as 0.01.
pub data Rounding { step: Positive, mode: Round }

// Drops only the digits that a Number can't hold.
pub fn Rounding.finest() -> Rounding {
  Rounding { step: Number { units: big.Integer.from_int(1) }, mode: :down }
}

// What each mode means. `divisor` is positive.
spec fn rounded_quotient(dividend: Int, divisor: Int, mode: Round) -> Int {
  if divisor <= 0 { return 0 }
  below = dividend.floor_div(divisor)
  rest = dividend - below * divisor
  goes_above = match mode {
    :floor => false
    :ceiling => true
    :up => dividend > 0
    :down => dividend < 0
    :half_up => 2 * rest > divisor or 2 * rest == divisor and dividend > 0
    :half_down => 2 * rest > divisor or 2 * rest == divisor and dividend < 0
    :half_even => 2 * rest > divisor or 2 * rest == divisor and below % 2 != 0
  }

  if rest > 0 and goes_above { below + 1 } else { below }
}

// The exact fraction `dividend / divisor`, rounded once.
pub spec fn Rounding.of_fraction(self, dividend: Int, divisor: Int) -> Int {
  opaque
  rounded_quotient(dividend, divisor * @step.value(), @mode) * @step.value()
}

// Whatever the mode, rounding moves a figure by less than one step.
pub proof fn rounds_within_a_step(rounding: Rounding, dividend: Int, divisor: Int) {
  require divisor > 0

  spec error = rounding.of_fraction(dividend, divisor) * divisor - dividend
  claim -rounding.step.value() * divisor < error < rounding.step.value() * divisor
}

// Returns `self * factor / divisor`. Only the final result is rounded.
pub fn Number.scaled(self, factor: Number, divisor: Positive, rounding: Rounding) -> Number {
  claim result.value() == rounding.of_fraction(@value() * factor.value(), divisor.value())

  rounded_fraction(@units.mul(factor.units), divisor.units, rounding)
}

pub fn Number.rounded(self, rounding: Rounding) -> Number {
  claim result.value() == rounding.of_fraction(@value(), 1)

  rounded_fraction(@units, big.Integer.from_int(1), rounding)
}

fn rounded_fraction(dividend: big.Integer, divisor: big.Integer, rounding: Rounding) -> Number {
  proved require divisor.value() > 0
  claim result.value() == rounding.of_fraction(dividend.value(), divisor.value())

  steps = dividend.div_rounded(divisor.mul(rounding.step.units), rounding.mode)
    else panic("the divisor and the step are positive")
  Number { units: steps.mul(rounding.step.units) }
}

// Whether `a / b` is exactly `c / d`.
pub fn is_same_ratio(a: Number, b: Positive, c: Number, d: Positive) -> Bool {
  claim result == (a.value() * d.value() == c.value() * b.value())

  a.units.mul(d.units).compare(c.units.mul(b.units)) == 0
}

// Writes every digit that matters, and pads the fraction with zeros to `min_places`.
pub fn Number.with_places(self, min_places: u8) -> Text {
  digits = @units.magnitude.decimal().pad_start(max_places + 1, '0')
  point = digits.size - max_places
  var end = digits.size
  while end > point + min_places and digits[end - 1] == '0' { end -= 1 }
  sign = if @units.negative { "-" } else { "" }
  if end == point {
    "{sign}{digits[..point]}"
  } else {
    "{sign}{digits[..point]}.{digits[point..end]}"
  }
}

pub fn Number.as_money(self) -> Text { @with_places(2) }

pub Number is Shown, FromText {
  is_number = true
  misfit = "must be a decimal number, such as 0.01"

  fn text(self) -> Text { @with_places(0) }

  // Reads XML Schema's decimal, which has no exponent and no separators. It never rounds.
  fn read(text: Str) -> Number? {
    unsigned = text.strip_prefix("-") else text.trim_prefix("+")
    (whole, after_point) = unsigned.cut('.')
    fraction = after_point else ""
    digits = whole + fraction
    if digits.is_empty() or not digits.bytes.all(byte => byte.is_digit()) { return none }
    if fraction.size > max_places { return none }
    padded = whole + fraction.pad_end(max_places, '0')
    magnitude = try big.Nat.parse_decimal(padded, max_digits: padded.size)
    Number { units: big.Integer.from_sign_and_magnitude(text.starts_with("-"), magnitude) }
  }
}
