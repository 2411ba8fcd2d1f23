type Denominator = Int where 1 <= it <= 1000

test "arithmetic agrees with whole numbers'" (a: i16, b: Denominator, c: i16, d: Denominator) {
  (x, y) = (Fraction.of(a, b), Fraction.of(c, d))
  common = Fraction.of(b * d)
  expect x.add(y).mul(common).to_float() == F64(a * d + c * b)
  expect x.sub(y).mul(common).to_float() == F64(a * d - c * b)
  expect x.mul(y).mul(common).to_float() == F64(Int(a) * c)
  expect x.is_below(y) == (a * d < c * b)
  if c > 0 {
    expect x.div(y).mul(Fraction.of(b * c)).to_float() == F64(a * d)
  }
}

test "a fraction that no float can hold is refused" {
  huge = Fraction(Integer.from_int(10).pow(400), Integer.from_int(3))
  expect huge.to_float() fails TooLargeForFloat {}
}
