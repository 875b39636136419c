// Exact arithmetic. Floats would make 0.1 / 0.3 differ from 0.3 / 0.9, so rounding would settle
// ties that belong to cost and name.
import big { Integer }

// Keeps a short text such as 1e999999999 from filling the memory. No float comes near it.
const max_exponent = big.max_decimal_digits

// It isn't kept in lowest terms, so compare values with `compare`, and not with `==`.
pub type Fraction { pub readonly numerator: Integer, pub readonly denominator: Integer }
  claim @denominator.value() > 0

pub spec fn Fraction.top(self) -> Int { @numerator.value() }
pub spec fn Fraction.bottom(self) -> Int { @denominator.value() }

pub spec fn Fraction.is_below(self, other: Fraction) -> Bool {
  @top() * other.bottom() < other.top() * @bottom()
}

pub spec fn Fraction.equals(self, other: Fraction) -> Bool {
  @top() * other.bottom() == other.top() * @bottom()
}

// A fraction for claims to work with, by the rules of school arithmetic.
pub spec data Ratio { top: Int, bottom: Int }

pub spec fn Fraction.ratio(self) -> Ratio { Ratio { top: @top(), bottom: @bottom() } }

pub spec fn Ratio.is_value_of(self, fraction: Fraction) -> Bool {
  fraction.top() * @bottom == @top * fraction.bottom()
}

pub spec fn Ratio.plus(self, other: Ratio) -> Ratio {
  Ratio { top: @top * other.bottom + other.top * @bottom, bottom: @bottom * other.bottom }
}

pub fn Fraction.whole(number: Int) -> Fraction {
  claim result.top() == number and result.bottom() == 1

  Fraction { numerator: Integer.from_int(number), denominator: Integer.from_int(1) }
}

// Returns none unless the denominator is above zero.
fn Fraction.of(take numerator: Integer, take denominator: Integer) -> Fraction? {
  if denominator.sign() > 0 { Fraction { numerator, denominator } } else { none }
}

fn power_of_ten(exponent: Size) -> Integer { Integer.from_int(10).pow(exponent) }

// Leading zeros count as digits, since the report pads every row to its longest flux.
fn read_exponent(text: Str) -> Int? {
  if text.bytes.count(byte => byte.is_digit()) > big.max_decimal_digits { return none }
  exponent = try text.to_int()
  if -max_exponent <= exponent <= max_exponent { exponent } else { none }
}

// Reads a decimal number, such as 12, -0.5 or 1.5E-06.
pub fn Fraction.read(text: Str) -> Fraction? {
  lowered = text.lower_ascii()
  (mantissa, exponent_text) = lowered.cut('e')
  exponent = if exponent_text is some(written) { try read_exponent(written) } else { 0 }

  is_negative = mantissa.starts_with("-")
  unsigned = mantissa.strip_prefix("-") else mantissa.trim_prefix("+")
  (whole_digits, after_point) = unsigned.cut('.')
  decimals = after_point else ""
  digits = whole_digits + decimals
  if not digits.bytes.all(byte => byte.is_digit()) { return none }

  magnitude = try big.Nat.parse_decimal(digits)
  number = Integer.from_sign_and_magnitude(is_negative, magnitude)
  shift = exponent - decimals.size
  Fraction.of(number.mul(power_of_ten(max(shift, 0))), power_of_ten(max(-shift, 0)))
}

// Returns -1, 0 or 1, as this is less than, equal to or greater than `other`.
pub fn Fraction.compare(self, other: Fraction) -> Int {
  claim result == if @is_below(other) { -1 } else if @equals(other) { 0 } else { 1 }

  @numerator.mul(other.denominator).compare(other.numerator.mul(@denominator))
}

pub fn Fraction.is_negative(self) -> Bool { @numerator.sign() < 0 }
pub fn Fraction.is_positive(self) -> Bool { @numerator.sign() > 0 }

// Of two decimals' denominators, one divides the other. The sum keeps the larger, so a long total
// doesn't grow with every term.
pub fn Fraction.plus(self, other: Fraction) -> Fraction {
  claim @ratio().plus(other.ratio()).is_value_of(result)
  claim if @top() >= 0 and other.top() >= 0 { result.top() >= 0 }

  (own_scale, other_scale) = scales_to_match(@denominator, other.denominator)
  Fraction {
    numerator: @numerator.mul(own_scale).add(other.numerator.mul(other_scale)),
    denominator: @denominator.mul(own_scale),
  }
}

// A sum doesn't depend on how its first term is written.
pub proof fn sums_agree(total: Fraction, term: Fraction, same_total: Ratio, sum: Fraction) {
  require same_total.is_value_of(total)
  require total.ratio().plus(term.ratio()).is_value_of(sum)
  claim same_total.plus(term.ratio()).is_value_of(sum)
}

// Returns what to multiply each denominator by, to make the two equal.
fn scales_to_match(a: Integer, b: Integer) -> (Integer, Integer) {
  proved require a.value() > 0, b.value() > 0
  claim result.0.value() > 0 and result.1.value() > 0
  claim a.value() * result.0.value() == b.value() * result.1.value()

  if exact_quotient(a, b) is some(scale) { return (Integer.from_int(1), scale) }
  if exact_quotient(b, a) is some(scale) { return (scale, Integer.from_int(1)) }
  (copy b, copy a)
}

fn exact_quotient(dividend: Integer, divisor: Integer) -> Integer? {
  division = try dividend.div_rem_floor(divisor)
  if division.remainder.is_zero() { division.quotient } else { none }
}

pub fn Fraction.times(self, other: Fraction) -> Fraction {
  claim result.top() == @top() * other.top()
  claim result.bottom() == @bottom() * other.bottom()

  Fraction {
    numerator: @numerator.mul(other.numerator),
    denominator: @denominator.mul(other.denominator),
  }
}

pub fn Fraction.divided_by(self, divisor: Fraction) -> Fraction {
  proved require divisor.top() > 0
  claim result.top() == @top() * divisor.bottom()
  claim result.bottom() == @bottom() * divisor.top()

  Fraction {
    numerator: @numerator.mul(divisor.denominator),
    denominator: @denominator.mul(divisor.numerator),
  }
}

// Rounds to the nearest number with this many decimal places.
pub fn Fraction.to_fixed(self, places: Size) -> Text {
  require places > 0

  scaled = quotient(@numerator.mul(power_of_ten(places)), @denominator)
  digits = scaled.abs().decimal().pad_start(places + 1, '0')
  point = digits.size - places
  "{if scaled.negative { "-" } else { "" }}{digits[..point]}.{digits[point..]}"
}

fn quotient(dividend: Integer, divisor: Integer) -> Integer {
  dividend.div_rounded(divisor, :half_up) else panic("the divisor isn't zero")
}
