type NonZero = Int where it != 0

expect "{Fraction(14, -4)} {Fraction(6, 2)} {Fraction(0, -5)}" == "-7/2 3 0"
expect "{Fraction(Int.min_value(), -1)}" == "9223372036854775808"

expect Fraction(1, 2).add(Fraction(1, 3)) == Fraction(5, 6)
expect Fraction(1, 2).sub(Fraction(2, 3)) == Fraction(-1, 6)
expect Fraction(3, 4).mul(Fraction(2, 9)) == Fraction(1, 6)
expect Fraction(3, 4).div(Fraction(-1, 2)) == Fraction(-3, 2)
expect Fraction(3, 4).div(Fraction(0)) is none
expect Fraction(-1, 2).is_less(Fraction(-1, 3)) and not Fraction(1, 3).is_less(Fraction(2, 6))

expect Fraction.from_big(big.Integer.from_int(1), big.Integer.from_int(0)) is none
expect Fraction.from_float(-2.75) == Fraction(-11, 4)
expect Fraction.from_float(0.1) == Fraction(3602879701896397, 1 << 55)
expect Fraction.from_float(F64.infinity()) is none and Fraction.from_float(0.0 / 0.0) is none

test "a fraction keeps its value, in lowest terms" (top: Int, bottom: NonZero) {
  fraction = Fraction(top, bottom)
  (numerator, denominator) = (fraction.numerator(), fraction.denominator())
  expect numerator.mul_int(bottom) == denominator.mul_int(top) and denominator.sign() == 1
  expect numerator.magnitude.gcd(denominator.magnitude).to_u64() == 1
  expect Fraction.from_big(numerator.shl(200), denominator.shl(200)) == fraction
}

test "subtraction and division undo the others" (a: (Int, NonZero), b: (NonZero, NonZero)) {
  x = Fraction(a.0, a.1)
  y = Fraction(b.0, b.1).mul(Fraction(b.0, a.1))
  expect x.add(y).sub(y) == x and x.mul(y).div(y) == x
}

test "fractions that round to the same float are still in order" (start: (Int, NonZero)) {
  low = Fraction(start.0, start.1)
  gap = Fraction.from_big(big.Integer.from_int(1), big.Integer.from_int(1).shl(each(60, 120, 2000)))
  high = low.add(gap else panic("its denominator isn't zero"))
  expect low.is_less(high) and not high.is_less(low) and not high.is_less(high)
}

test "a finite float comes back unchanged" (number: F64) {
  expect Fraction.from_float(number)?.to_float() == if number.is_finite() { number } else { none }
}

type FiniteExponent = Int where 0 <= it <= 2046
type Mantissa = Int where 0 <= it < 1 << 52

// A fraction that's merely near a float would come back unchanged too, but could miss a corner.
test "a float's fraction has exactly the value of its bits" (
  is_negative: Bool,
  exponent: FiniteExponent,
  mantissa: Mantissa,
) {
  bits = (u64(Int(is_negative)) << 63) | u64((exponent << 52) | mantissa)
  digits = if exponent == 0 { mantissa } else { (1 << 52) + mantissa }
  top = big.Integer.from_int(if is_negative { -digits } else { digits }).shl(max(exponent, 1))
  expect Fraction.from_float(F64.from_bits(bits))
    == Fraction.from_big(top, big.Integer.from_int(1).shl(1075))
}

test "the smallest and the largest floats come back unchanged" {
  number = each(F64.from_bits(1), F64.max_value(), -F64.max_value())
  expect Fraction.from_float(number)?.to_float() == number
}

test "a fraction that no float can hold becomes an infinity" {
  largest = Fraction.from_float(F64.max_value()) else panic("it's finite")
  expect largest.mul(Fraction(-2)).to_float() == -F64.infinity()
}
