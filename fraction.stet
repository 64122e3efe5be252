// Exact fractions, for a ray's endpoints, a grid's cell sizes and the times along a walk.
import big
import ./whole { Whole }

// A fraction of any size. It's always in lowest terms, so `==` compares values.
pub type Fraction { internal readonly top: Whole, internal readonly bottom: Whole }
  where whole.zero.is_less(bottom)

Fraction is Equal

internal const zero = Fraction { top: whole.zero, bottom: whole.one }

// A fraction prints as "-7/2", or as "3" if it's whole.
pub Fraction is Shown {
  fn text(self) -> Text {
    if @bottom == whole.one { "{@numerator()}" } else { "{@numerator()}/{@denominator()}" }
  }
}

// Whether the fraction equals top / bottom.
pub spec fn Fraction.is_ratio(self, top: Int, bottom: Int) -> Bool {
  bottom != 0 and @top.value() * bottom == top * @bottom.value()
}

// `Fraction(7, 2)` is three and a half, and `Fraction(3)` is three.
pub fn Fraction.new(numerator: Int, denominator: Int = 1) -> Fraction {
  require denominator != 0
  claim result.is_ratio(numerator, denominator)

  ratio(Whole(numerator), Whole(denominator))
}

// Returns none if the denominator is zero.
pub fn Fraction.from_big(take numerator: big.Integer, take denominator: big.Integer) -> Fraction? {
  claim (result is none) == (denominator.value() == 0)
  claim if result is some(fraction) { fraction.is_ratio(numerator.value(), denominator.value()) }

  if denominator.is_zero() { return none }
  ratio(Whole.from_big(numerator), Whole.from_big(denominator))
}

// Returns a float's exact value, or none for an infinity or a NaN. Note that the float 0.1 is a
// little more than 1/10.
pub fn Fraction.from_float(number: F64) -> Fraction? {
  // A float has 53 significant bits, so scaling its mantissa by 2^53 leaves no fraction to drop.
  (mantissa, exponent) = number.frexp()
  digits = Whole(try (mantissa * F64(1 << 53)).to_int())
  scale = Whole.from_big(big.Integer.from_int(1).shl((exponent - 53).abs()))
  if exponent < 53 { ratio(digits, scale) } else { ratio(digits.mul(scale), whole.one) }
}

// Divides one whole number by another, which can't be zero.
internal fn ratio(top: Whole, bottom: Whole) -> Fraction {
  require not bottom.equals(whole.zero)
  claim result.is_ratio(top.value(), bottom.value())

  signed_top = if bottom.is_less(whole.zero) { whole.zero.sub(top) } else { top }
  common = top.gcd(bottom.abs())
  Fraction { top: signed_top.exact_div(common), bottom: bottom.abs().exact_div(common) }
}

pub fn Fraction.numerator(self) -> big.Integer {
  claim result.value() == @top.value()

  @top.to_big()
}

// The denominator is always positive.
pub fn Fraction.denominator(self) -> big.Integer {
  claim result.value() == @bottom.value() > 0

  @bottom.to_big()
}

// Returns the nearest float, which is an infinity if the fraction is too large for any other.
pub fn Fraction.to_float(self) -> F64 {
  @numerator().divide_to_float(@denominator()) else (F64(@numerator().sign()) * F64.infinity())
}

pub fn Fraction.is_less(self, other: Fraction) -> Bool {
  claim result == (@top.value() * other.bottom.value() < other.top.value() * @bottom.value())

  @top.mul(other.bottom).is_less(other.top.mul(@bottom))
}

pub fn Fraction.add(self, other: Fraction) -> Fraction {
  claim result.is_ratio(
    @top.value() * other.bottom.value() + other.top.value() * @bottom.value(),
    @bottom.value() * other.bottom.value(),
  )

  ratio(@top.mul(other.bottom).add(other.top.mul(@bottom)), @bottom.mul(other.bottom))
}

pub fn Fraction.sub(self, other: Fraction) -> Fraction {
  claim result.is_ratio(
    @top.value() * other.bottom.value() - other.top.value() * @bottom.value(),
    @bottom.value() * other.bottom.value(),
  )

  ratio(@top.mul(other.bottom).sub(other.top.mul(@bottom)), @bottom.mul(other.bottom))
}

pub fn Fraction.mul(self, other: Fraction) -> Fraction {
  claim result.is_ratio(@top.value() * other.top.value(), @bottom.value() * other.bottom.value())

  ratio(@top.mul(other.top), @bottom.mul(other.bottom))
}

// Returns none if the divisor is zero.
pub fn Fraction.div(self, divisor: Fraction) -> Fraction? {
  claim (result is none) == (divisor.top.value() == 0)
  claim if result is some(quotient) {
    quotient.is_ratio(@top.value() * divisor.bottom.value(), @bottom.value() * divisor.top.value())
  }

  if divisor.top.equals(whole.zero) { return none }
  ratio(@top.mul(divisor.bottom), @bottom.mul(divisor.top))
}
