// Exact fractions, kept in lowest terms so that equal ones compare equal.

pub type Fraction { pub readonly numerator: Int, pub readonly denominator: Int }
  claim @denominator > 0

pub fn Fraction.new(numerator: Int, denominator: Int) -> Fraction {
  require denominator != 0
  claim result.numerator * denominator == numerator * result.denominator

  common = numerator.gcd(denominator)
  divisor = if denominator < 0 { -common } else { common }
  Fraction { numerator: numerator / divisor, denominator: denominator / divisor }
}

pub fn whole(number: Int) -> Fraction { Fraction { numerator: number, denominator: 1 } }

pub fn Fraction.is_zero(self) -> Bool { @numerator == 0 }

pub fn Fraction.minus(self, other: Fraction) -> Fraction {
  claim result.numerator * (@denominator * other.denominator)
    == (@numerator * other.denominator - other.numerator * @denominator) * result.denominator

  // The least common denominator keeps the numbers in between small.
  shared = least_common_multiple(@denominator, other.denominator)
  Fraction(@numerator_over(shared) - other.numerator_over(shared), shared)
}

pub fn Fraction.times(self, other: Fraction) -> Fraction {
  claim result.numerator * (@denominator * other.denominator)
    == @numerator * other.numerator * result.denominator

  Fraction(@numerator * other.numerator, @denominator * other.denominator)
}

pub fn Fraction.divided_by(self, other: Fraction) -> Fraction {
  require other.numerator != 0
  claim result.numerator * (@denominator * other.numerator)
    == @numerator * other.denominator * result.denominator

  Fraction(@numerator * other.denominator, @denominator * other.numerator)
}

// The numerator that the fraction has when it's written over a multiple of its denominator.
pub fn Fraction.numerator_over(self, denominator: Int) -> Int {
  require denominator % @denominator == 0
  claim result * @denominator == @numerator * denominator

  @numerator * (denominator / @denominator)
}

pub fn Fraction.text(self) -> Text {
  if @denominator == 1 { "{@numerator}" } else { "{@numerator}/{@denominator}" }
}

pub fn common_denominator(fractions: [Fraction]) -> Int {
  var shared = 1
  for fraction in fractions { shared = least_common_multiple(shared, fraction.denominator) }
  shared
}

fn least_common_multiple(a: Int, b: Int) -> Int { a / a.gcd(b) * b }
