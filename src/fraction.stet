// Exact fractions of any size. Depots stand at sums such as 1/2 + 1/4 + 1/6 + … of a load, whose
// denominators outgrow an Int after a few dozen terms.
import big { Integer }

// A fraction is kept in lowest terms, so `==` compares values.
pub type Fraction { pub readonly numerator: Integer, pub readonly denominator: Integer }
  claim @bottom() > 0

pub spec fn Fraction.top(self) -> Int { @numerator.value() }
pub spec fn Fraction.bottom(self) -> Int { @denominator.value() }

// Whether this has the same value as `top / bottom`.
pub spec fn Fraction.equals(self, top: Int, bottom: Int) -> Bool {
  @top() * bottom == top * @bottom()
}

pub fn Fraction.new(whole: Int) -> Fraction {
  claim result.equals(whole, 1)

  Fraction { numerator: Integer.from_int(whole), denominator: Integer.from_int(1) }
}

// Returns `top / bottom`.
pub fn ratio(top: Integer, bottom: Integer) -> Fraction {
  require not bottom.is_zero()
  claim result.equals(top.value(), bottom.value())

  // The common factor takes the sign of `bottom`, which makes the denominator positive.
  common = Integer.from_sign_and_magnitude(bottom.negative, top.magnitude.gcd(bottom.magnitude))
  Fraction { numerator: divide_exactly(top, common), denominator: divide_exactly(bottom, common) }
}

fn divide_exactly(number: Integer, factor: Integer) -> Integer {
  claim result.value() * factor.value() == number.value()

  division = number.div_rem_floor(factor) else panic("a factor isn't 0")
  if not division.remainder.is_zero() { panic("a factor leaves no remainder") }
  division.quotient
}

pub fn Fraction.plus(self, other: Fraction) -> Fraction {
  claim result.equals(@top() * other.bottom() + other.top() * @bottom(), @bottom() * other.bottom())

  top = @numerator.mul(other.denominator).add(other.numerator.mul(@denominator))
  ratio(top, @denominator.mul(other.denominator))
}

pub fn Fraction.minus(self, other: Fraction) -> Fraction {
  claim result.equals(@top() * other.bottom() - other.top() * @bottom(), @bottom() * other.bottom())

  top = @numerator.mul(other.denominator).sub(other.numerator.mul(@denominator))
  ratio(top, @denominator.mul(other.denominator))
}

pub fn Fraction.times(self, other: Fraction) -> Fraction {
  claim result.equals(@top() * other.top(), @bottom() * other.bottom())

  ratio(@numerator.mul(other.numerator), @denominator.mul(other.denominator))
}

pub fn Fraction.over(self, other: Fraction) -> Fraction {
  require not other.is_zero()
  claim result.equals(@top() * other.bottom(), @bottom() * other.top())

  ratio(@numerator.mul(other.denominator), @denominator.mul(other.numerator))
}

pub fn Fraction.negated(self) -> Fraction {
  Fraction { numerator: @numerator.neg(), denominator: @denominator }
}

pub fn Fraction.abs(self) -> Fraction {
  Fraction { numerator: @numerator.abs(), denominator: @denominator }
}

pub fn Fraction.is_zero(self) -> Bool { @numerator.is_zero() }
pub fn Fraction.is_positive(self) -> Bool { @numerator.sign() > 0 }
pub fn Fraction.is_negative(self) -> Bool { @numerator.sign() < 0 }

pub spec fn is_less(a: Fraction, b: Fraction) -> Bool {
  opaque
  a.top() * b.bottom() < b.top() * a.bottom()
}

pub spec fn is_same(a: Fraction, b: Fraction) -> Bool { not is_less(a, b) and not is_less(b, a) }

pub proof fn order_is_one_way(a: Fraction, b: Fraction) {
  about is_less(a, b)
  claim not (is_less(a, b) and is_less(b, a))
}

// If a < b <= c, then a < c.
pub proof fn order_carries_up(a: Fraction, b: Fraction, c: Fraction) {
  about is_less(a, b), is_less(c, b)
  claim if is_less(a, b) and not is_less(c, b) { is_less(a, c) }
}

// If a <= b < c, then a < c.
pub proof fn order_carries_down(a: Fraction, b: Fraction, c: Fraction) {
  about is_less(b, a), is_less(b, c)
  claim if not is_less(b, a) and is_less(b, c) { is_less(a, c) }
}

pub fn Fraction.is_below(self, other: Fraction) -> Bool {
  claim result == is_less(self, other)

  @numerator.mul(other.denominator).compare(other.numerator.mul(@denominator)) < 0
}

pub fn Fraction.is_above(self, other: Fraction) -> Bool { other.is_below(self) }

pub fn smaller(a: Fraction, b: Fraction) -> Fraction {
  if b.is_below(a) { b } else { a }
}

pub fn larger(a: Fraction, b: Fraction) -> Fraction {
  if b.is_above(a) { b } else { a }
}

// Returns how far this is above `other`, or 0 if it isn't.
pub fn Fraction.excess_over(self, other: Fraction) -> Fraction {
  if @is_above(other) { @minus(other) } else { Fraction(0) }
}

pub fn Fraction.round(self, rounding: Round) -> Integer {
  @numerator.div_rounded(@denominator, rounding) else panic("a denominator isn't 0")
}

// Returns the least number that all the denominators go into.
pub fn common_denominator(fractions: [Fraction]) -> Integer {
  claim result.value() > 0

  var common = Integer.from_int(1)
  for each in fractions {
    common = common.mul(ratio(common, each.denominator).denominator)
  }

  common
}

// Returns this number times `scale`, which has to be a multiple of its denominator.
pub fn Fraction.scaled(self, scale: Integer) -> Integer {
  claim @equals(result.value(), scale.value())

  @numerator.mul(divide_exactly(scale, @denominator))
}

// Reads a number that isn't negative, such as 12, 1.25 or 4/3.
pub fn parse(text: Str) -> Fraction? {
  if text.cut('/') is (top, some(bottom)) {
    divisor = try parse_digits(bottom)
    return if divisor.is_zero() { none } else { ratio(try parse_digits(top), divisor) }
  }

  (whole, after_point) = text.cut('.')
  places = after_point else ""
  ratio(try parse_digits(whole + places), Integer.from_int(10).pow(places.size))
}

fn parse_digits(text: Str) -> Integer? {
  (try big.Nat.parse_decimal(text, max_digits: text.size)).to_integer()
}

fn Fraction.hundredths(self) -> Integer { @times(Fraction(100)).round(:half_up) }

// The number that `rounded_text` shows.
pub fn Fraction.rounded(self) -> Fraction { ratio(@hundredths(), Integer.from_int(100)) }

// Shows the number to two decimal places at most, with a ~ in front if that isn't exact.
pub fn Fraction.rounded_text(self) -> Text {
  if @is_short_decimal() { @full_text() } else { "~{decimal_text(@hundredths(), places: 2)}" }
}

// Shows the number as a short decimal if it is one, and otherwise as in 1250/3.
pub fn Fraction.exact_text(self) -> Text {
  if @is_short_decimal() { @full_text() } else { @ratio_text() }
}

// Shows the number as a decimal if it has one that ends, however long, and otherwise as in 1250/3.
pub fn Fraction.full_text(self) -> Text {
  // This is enough, since a decimal needs a place for each 2 in the denominator, or for each 5.
  places = @denominator.magnitude.bit_length()
  shifted = ratio(@numerator.mul(Integer.from_int(10).pow(places)), @denominator)
  if not shifted.is_whole() { return @ratio_text() }
  decimal_text(shifted.numerator, places).trim_end_chars("0").trim_suffix(".")
}

fn Fraction.ratio_text(self) -> Text { "{@numerator}/{@denominator}" }

// Puts a point before the last `places` digits.
fn decimal_text(number: Integer, places: Int) -> Text {
  digits = "{number.abs()}".pad_start(places + 1, '0')
  point = digits.size - places
  sign = if number.negative { "-" } else { "" }
  "{sign}{digits[..point]}.{digits[point..]}"
}

fn Fraction.is_short_decimal(self) -> Bool {
  @denominator.to_int() is some(bottom) and 100 % bottom == 0
}

fn Fraction.is_whole(self) -> Bool { @denominator == Integer.from_int(1) }

pub Fraction is Shown, FromText {
  misfit = "has to be a number, such as 12, 1.25 or 4/3"
  fn text(self) -> Text { @full_text() }
  fn read(text: Str) -> Fraction? { parse(text) }
}
