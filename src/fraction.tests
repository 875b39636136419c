fn number(text: Str) -> Fraction { Fraction.read(text) else panic("that's a number") }

fn is_same(a: Fraction, b: Fraction) -> Bool { a.compare(b) == 0 }

test "a number can be written in the ways that programs print one" {
  text = each("1.5", "+1.5", "01.500", "15e-1", "0.15E+01", ".15e1", "15.e-001")
  expect number(text).to_fixed(3) == "1.500"
}

test "anything else isn't a number" {
  text = each(
    "",
    ".",
    "-",
    "e5",
    "1e",
    "1e1.5",
    "1.2.3",
    "--1",
    "-+1",
    "1.-5",
    " 1",
    "1,5",
    "1_000",
    "0x10",
    "nan",
    "inf",
    "-Infinity",
  )
  expect Fraction.read(text) is none
}

test "a number that's too large to work with is refused" {
  expect Fraction.read("1e5000") is not none and Fraction.read("1e-5000") is not none
  expect Fraction.read("9".repeat(5000)) is not none
  expect Fraction.read(each("1e5001", "1e-5001", "1e99999999999999999999")) is none
  expect Fraction.read("9".repeat(5001)) is none
}

test "an exponent can't be padded without end" {
  expect is_same(number("1e-{"0".repeat(4999)}1"), number("0.1"))
  expect Fraction.read("1e-{"0".repeat(5000)}1") is none
}

test "nothing is lost to rounding" {
  expect is_same(number("0.1").plus(number("0.2")), number("0.3"))
  expect is_same(number("0.1").divided_by(number("0.3")), number("0.3").divided_by(number("0.9")))
  expect number("1.00000000000000000000000001").compare(number("1")) == 1
  expect is_same(number("-0.0"), number("0")) and not number("-0.0").is_negative()
}

expect number("2").divided_by(number("3")).to_fixed(4) == "0.6667"
expect number("-0.126").to_fixed(2) == "-0.13"
expect number("0").to_fixed(2) == "0.00"

test "it agrees with integer arithmetic" (hundredths: i16, tenths: i16) {
  a = number("{hundredths}e-2")
  b = number("{tenths}e-1")
  expect a.compare(b) == (Int(hundredths) - Int(tenths) * 10).sign()
  expect is_same(a.plus(b), number("{Int(hundredths) + Int(tenths) * 10}e-2"))
  expect is_same(a.times(b), number("{Int(hundredths) * Int(tenths)}e-3"))
  expect is_same(number(a.to_fixed(2)), a)
}

test "fractions that aren't decimals add up too" {
  sum = number("1").divided_by(number("6")).plus(number("1").divided_by(number("4")))
  expect is_same(sum, number("5").divided_by(number("12")))
}

test "a long total keeps the denominator of its finest term" {
  var total = number("0")
  for term in 0..300 { total = total.plus(number("1e-{term % 3}")) }
  expect "{total.numerator}/{total.denominator}" == "11100/100"
}

test "any text can be read without a panic" (text: Text) { _ = Fraction.read(text) }
