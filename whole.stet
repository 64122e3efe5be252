// Whole numbers of any size, which cost little more than an i128 for as long as they fit in one.
//
// A ray's times have a denominator that is a product over its axes. That nearly always fits in 128
// bits, but the answers have to be exact when it doesn't.
import big

// A number is large only if it can't be small, so `==` compares values.
pub type Whole = small(i128) | large(Frozen<big.Integer>)

pub const zero: Whole = :small(0)
pub const one: Whole = :small(1)

pub spec fn Whole.value(self) -> Int {
  match self {
    :small(number) => number
    :large(number) => number.value.value()
  }
}

pub fn Whole.new(number: i128) -> Whole {
  claim result.value() == number

  :small(number)
}

pub fn Whole.from_big(take number: big.Integer) -> Whole {
  claim result.value() == (old number).value()

  if number.to_i128() is some(fitted) { :small(fitted) } else { :large(Frozen.of(number)) }
}

pub fn Whole.to_big(self) -> big.Integer {
  claim result.value() == @value()

  match self {
    :small(number) => big.Integer.from_i128(number)
    :large(number) => number.value
  }
}

// Returns none if the number doesn't fit in an Int.
pub fn Whole.to_int(self) -> Int? {
  claim if result is some(number) {
    number == @value()
  } else {
    not (Int.min_value() <= @value() <= Int.max_value())
  }

  match self {
    :small(number) => Int.of(number)
    :large(number) => number.value.to_int()
  }
}

pub inline fn Whole.is_less(self, other: Whole) -> Bool {
  claim result == (@value() < other.value())

  if self is :small(a) and other is :small(b) { a < b } else { compare_large(self, other) < 0 }
}

pub inline fn Whole.equals(self, other: Whole) -> Bool {
  claim result == (@value() == other.value())

  if self is :small(a) and other is :small(b) { a == b } else { compare_large(self, other) == 0 }
}

pub inline fn Whole.add(self, other: Whole) -> Whole {
  claim result.value() == @value() + other.value()

  if self is :small(a) and other is :small(b) and a.checked_add(b) is some(sum) {
    return :small(sum)
  }

  add_large(self, other)
}

pub fn Whole.sub(self, other: Whole) -> Whole {
  claim result.value() == @value() - other.value()

  if self is :small(a) and other is :small(b) and a.checked_sub(b) is some(difference) {
    return :small(difference)
  }

  Whole.from_big(@to_big().sub(other.to_big()))
}

// This is inline because a weighted sum multiplies at each step.
pub inline fn Whole.mul(self, other: Whole) -> Whole {
  claim result.value() == @value() * other.value()

  if self is :small(a) and other is :small(b) and a.checked_mul(b) is some(product) {
    return :small(product)
  }

  Whole.from_big(@to_big().mul(other.to_big()))
}

pub fn Whole.abs(self) -> Whole {
  claim result.value() == max(@value(), -@value())

  if @is_less(zero) { zero.sub(self) } else { self }
}

// Divides by a positive number, and rounds down.
pub fn Whole.floor_div(self, divisor: Whole) -> Whole {
  require zero.is_less(divisor)
  claim 0 <= @value() - result.value() * divisor.value() < divisor.value()

  if self is :small(a) and divisor is :small(b) { return :small(a.floor_div(b)) }
  division = @to_big().div_rem_floor(divisor.to_big()) else panic("the divisor is positive")
  Whole.from_big(division.quotient)
}

// Divides by a positive number that's known to be a factor.
pub fn Whole.exact_div(self, divisor: Whole) -> Whole {
  require zero.is_less(divisor)
  claim result.value() * divisor.value() == @value()

  quotient = @floor_div(divisor)
  if not quotient.mul(divisor).equals(self) { panic("the divisor isn't a factor") }
  quotient
}

// Divides by a positive number, and rounds up.
pub fn Whole.ceil_div(self, divisor: Whole) -> Whole {
  require zero.is_less(divisor)
  claim 0 <= result.value() * divisor.value() - @value() < divisor.value()

  @sub(one).floor_div(divisor).add(one)
}

// Returns the greatest common divisor of this number and a positive one.
pub fn Whole.gcd(self, other: Whole) -> Whole {
  require zero.is_less(other)
  claim result.value() > 0

  if @abs() is :small(a) and other is :small(b) { return :small(gcd_small(a, b)) }
  gcd_large(self, other)
}

// The package `big` doesn't prove its gcd, so this checks the one fact that the proofs need.
fn gcd_large(a: Whole, b: Whole) -> Whole {
  common = Whole.from_big(a.to_big().magnitude.gcd(b.to_big().magnitude).to_integer())
  if not zero.is_less(common) { panic("a common divisor is positive") }
  common
}

fn gcd_small(first: i128, second: i128) -> i128 {
  require first >= 0, second > 0

  var a = first, b = second
  while a > 0 {
    // Division is several times faster in 64 bits.
    if Int.of(a) is some(narrow_a) and Int.of(b) is some(narrow_b) { return narrow_a.gcd(narrow_b) }
    (a, b) = (b % a, a)
  }

  b
}

// These two are functions of their own, so that the walk's inner loop stays small.

fn compare_large(a: Whole, b: Whole) -> Int {
  if a is :large(x) and b is :large(y) { x.compare(y) } else { a.to_big().compare(b.to_big()) }
}

fn add_large(a: Whole, b: Whole) -> Whole {
  Whole.from_big(
    if a is :large(x) and b is :large(y) { x.add(y) } else { a.to_big().add(b.to_big()) }
  )
}
