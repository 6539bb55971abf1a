expect Fraction(6, -8).text() == "-3/4"
expect Fraction(0, -5) == whole(0)
expect Fraction(1, 6).minus(Fraction(3, 4)) == Fraction(-7, 12)
expect Fraction(2, 3).times(Fraction(9, 2)).text() == "3"
expect common_denominator([Fraction(1, 4), Fraction(5, 6), whole(2)]) == 12

test "arithmetic agrees with cross-multiplying" (a: i8, b: u8, c: i8, d: u8) {
  (p, q, r, s) = (Int(a), Int(b) + 1, Int(c), Int(d) + 1)
  (one, other) = (Fraction(p, q), Fraction(r, s))
  expect one.minus(other) == Fraction(p * s - r * q, q * s)
  if r != 0 { expect one.divided_by(other).times(other) == one }
}
