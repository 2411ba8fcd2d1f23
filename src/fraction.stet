// Exact fractions. Shares and fits stay exact until they're printed, so that rounding never decides
// a tie or a close call.
import big { Integer }

// It isn't kept in lowest terms, so compare values by `is_below`, and not by `==`.
pub type Fraction { pub readonly numerator: Integer, pub readonly denominator: Integer }
  claim @denominator.value() > 0

// A fraction for claims to work with.
pub spec data Ratio { top: Int, bottom: Int }

pub spec fn Fraction.ratio(self) -> Ratio {
  Ratio { top: @numerator.value(), bottom: @denominator.value() }
}

pub spec fn Ratio.plus(self, other: Ratio) -> Ratio {
  Ratio { top: @top * other.bottom + other.top * @bottom, bottom: @bottom * other.bottom }
}

pub spec fn Ratio.times(self, other: Ratio) -> Ratio {
  Ratio { top: @top * other.top, bottom: @bottom * other.bottom }
}

pub fn Fraction.new(take numerator: Integer, take denominator: Integer) -> Fraction {
  require denominator.sign() > 0

  Fraction { numerator, denominator }
}

pub fn Fraction.of(numerator: Int, denominator: Int = 1) -> Fraction {
  Fraction(Integer.from_int(numerator), Integer.from_int(denominator))
}

pub fn Fraction.add(self, other: Fraction) -> Fraction {
  claim result.ratio() == @ratio().plus(other.ratio())

  Fraction(
    @numerator.mul(other.denominator).add(other.numerator.mul(@denominator)),
    @denominator.mul(other.denominator),
  )
}

pub fn Fraction.sub(self, other: Fraction) -> Fraction {
  @add(Fraction(other.numerator.neg(), other.denominator))
}

pub fn Fraction.mul(self, other: Fraction) -> Fraction {
  claim result.ratio() == @ratio().times(other.ratio())

  Fraction(@numerator.mul(other.numerator), @denominator.mul(other.denominator))
}

pub fn Fraction.squared(self) -> Fraction { @mul(self) }

pub fn Fraction.div(self, divisor: Fraction) -> Fraction {
  require divisor.is_positive()

  @mul(Fraction(divisor.denominator, divisor.numerator))
}

pub fn Fraction.is_positive(self) -> Bool { @numerator.sign() > 0 }

pub spec fn is_less(a: Fraction, b: Fraction) -> Bool {
  opaque
  a.numerator.value() * b.denominator.value() < b.numerator.value() * a.denominator.value()
}

pub fn Fraction.is_below(self, other: Fraction) -> Bool {
  claim result == is_less(self, other)

  @numerator.mul(other.denominator).compare(other.numerator.mul(@denominator)) < 0
}

pub type TooLargeForFloat {}

pub fn Fraction.to_float(self) -> F64 {
  @numerator.divide_to_float(@denominator) else fail TooLargeForFloat {}
}

// These two make `is_less` an order that a sort can use.
pub proof fn is_one_way(a: Fraction, b: Fraction) {
  about is_less(a, b)
  claim not (is_less(a, b) and is_less(b, a))
}

pub proof fn is_on_one_side(a: Fraction, b: Fraction, c: Fraction) {
  about is_less(a, c), is_less(a, b)
  claim if is_less(a, c) { is_less(a, b) or is_less(b, c) }
}
