// The exact times at which a ray meets the faces of cells.

// It needn't be in lowest terms, and `==` compares values. Comparing can't overflow, since a
// product of two Ints fits in an i128.
pub type Fraction { numerator: Int, denominator: Int } where denominator > 0

pub fn Fraction.new(numerator: Int, denominator: Int = 1) -> Fraction {
  require denominator > 0

  Fraction { numerator, denominator }
}

// Returns the numerator and the denominator, which is positive.
pub fn Fraction.parts(self) -> (Int, Int) { (@numerator, @denominator) }

pub fn Fraction.is_less_than(self, other: Fraction) -> Bool {
  claim result == (@numerator * other.denominator < other.numerator * @denominator)

  i128(@numerator) * other.denominator < i128(other.numerator) * @denominator
}

pub fn Fraction.min(self, other: Fraction) -> Fraction {
  claim every third: Fraction {
    third.is_less_than(result) == (third.is_less_than(self) and third.is_less_than(other))
  }

  if other.is_less_than(self) { other } else { self }
}

pub fn Fraction.max(self, other: Fraction) -> Fraction {
  claim every third: Fraction {
    third.is_less_than(result) == (third.is_less_than(self) or third.is_less_than(other))
  }

  if @is_less_than(other) { other } else { self }
}

// Whatever is less than a fraction is less than any that's no smaller, and so on.
internal proof fn order_is_transitive(low: Fraction, high: Fraction) {
  require not high.is_less_than(low)

  claim every third: Fraction {
    if third.is_less_than(low) { third.is_less_than(high) }
  }

  claim every third: Fraction {
    if high.is_less_than(third) { low.is_less_than(third) }
  }
}

// Returns an approximation, for drawing or measuring.
pub fn Fraction.to_float(self) -> F64 { F64(@numerator) / F64(@denominator) }

Fraction is Equal {
  fn equals(self, other: Self) -> Bool {
    i128(@numerator) * other.denominator == i128(other.numerator) * @denominator
  }
}

expect Fraction(2, 4) == Fraction(1, 2) and Fraction(1, 3) != Fraction(1, 2)
expect Fraction(-3, 4).to_float() == -0.75

test "fractions that floats can't tell apart are still ordered" {
  most = Int.max_value()
  expect Fraction(most - 2, most - 1).is_less_than(Fraction(most - 1, most))
  expect not Fraction(most, most).is_less_than(Fraction(1))
}
