import ./helpers { number }

test "reads whole numbers, decimals and fractions" {
  expect parse("12") == Fraction(12)
  expect parse("1.250") == Fraction(5).over(Fraction(4))
  expect parse(".5") == parse("3/6")
  expect parse("0/7") == Fraction(0)
}

test "refuses anything else" {
  expect parse(each("", ".", "-1", "+1", "1e3", "1,000", "1.2.3", "1/0", "1/", "1.5/2", "1.-5"))
    is none
}

test "a rounded number is marked" {
  expect number("100").rounded_text() == "100"
  expect number("0").rounded_text() == "0"
  expect number("10.50").rounded_text() == "10.5"
  expect number("0.05").rounded_text() == "0.05"
  expect number("1250/3").rounded_text() == "~416.67"
  expect number("0.001").rounded_text() == "~0.00"
  expect Fraction(-1).over(Fraction(3)).rounded_text() == "~-0.33"
}

test "a number in full is a decimal if it has one that ends" {
  expect number("81/8").full_text() == "10.125" and number("81/8").exact_text() == "81/8"
  expect number("100.000").full_text() == "100"
  expect number("0").full_text() == "0"
  expect number("1/1024").full_text() == "0.0009765625"
  expect number("2/60").full_text() == "1/30"
  expect number("1/8").negated().full_text() == "-0.125"
}

test "a number in full reads back, and has no digit to spare" {
  (twos, fives) = (Integer.from_int(2).pow(each(0..70)), Integer.from_int(5).pow(each(0, 1, 3, 40)))
  other = each(1, 3, 7)
  value = ratio(Integer.from_int(each(1, 1000, 1013)), twos.mul(fives).mul_int(other))
  text = value.full_text()
  expect parse(text) == value and text.contains("/") == (other > 1)
  expect not (text.contains(".") and (text.ends_with("0") or text.ends_with(".")))
}

test "exact text reads back" (top: u32, bottom: u16) {
  value = Fraction(top).over(Fraction(Int(bottom) + 1))
  expect parse(value.exact_text()) == value
}

test "rounded text is the nearest hundredth, and is marked unless it's exact" {
  value = Fraction(each(0..250)).over(Fraction(each(1, 3, 8, 10, 100, 200, 201)))
  text = value.rounded_text()
  error = number(text.trim_prefix("~")).minus(value).abs()
  expect not error.is_above(number("1/200")) and text.starts_with("~") == not error.is_zero()
}

test "equal values are equal fractions" (top: i32, bottom: i32, factor: i32) {
  if bottom == 0 or factor == 0 { return }
  expect Fraction(Int(top) * factor).over(Fraction(Int(bottom) * factor))
    == Fraction(top).over(Fraction(bottom))
}

test "a long sum stays exact" {
  var sum = Fraction(0)
  for n in 1..=100 { sum = sum.plus(Fraction(1).over(Fraction(n))) }
  expect sum.exact_text()
    == "14466636279520351160221518043104131447711/2788815009188499086581352357412492142272"
}
