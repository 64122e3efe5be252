// Numbers on both sides of each point where the arithmetic changes width.
fn edge_numbers() -> List<big.Integer> {
  var numbers = List<big.Integer>()
  for bits in [0, 63, 64, 127, 200] {
    for offset in -1..=1 {
      number = big.Integer.from_int(1).shl(bits).add_int(offset)
      numbers.extend([number, number.neg()])
    }
  }

  numbers
}

fn expect_same_as_big(a: big.Integer, b: big.Integer) {
  (x, y) = (Whole.from_big(a), Whole.from_big(b))
  expect x.to_big() == a and x.to_int() == a.to_int()
  expect x.is_less(y) == (a.compare(b) < 0) and x.equals(y) == (a == b)
  expect x.add(y) == Whole.from_big(a.add(b))
  expect x.sub(y) == Whole.from_big(a.sub(b))
  expect x.mul(y) == Whole.from_big(a.mul(b))
  expect x.abs() == Whole.from_big(a.abs())
  if b.sign() > 0 {
    expect x.floor_div(y).to_big() == a.div_rem_floor(b)?.quotient
    expect x.ceil_div(y).to_big() == a.neg().div_rem_floor(b)?.quotient.neg()
    expect x.mul(y).exact_div(y) == x
    expect x.gcd(y) == Whole.from_big(a.magnitude.gcd(b.magnitude).to_integer())
  }
}

test "arithmetic is exact where the width changes" {
  for a in edge_numbers() {
    for b in edge_numbers() { expect_same_as_big(a, b) }
  }
}

test "arithmetic is exact on numbers with a common factor" (a: i128, b: i128, factor: Int) {
  expect_same_as_big(
    big.Integer.from_i128(a).mul_int(factor),
    big.Integer.from_i128(b).mul_int(factor),
  )
}
