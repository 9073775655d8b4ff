// Exact arithmetic on measurements. Unlike a Fraction, a Ratio isn't reduced, which is the slow
// part for long numbers, so only the final points need to be.

import big { Integer }
import ./rational { Rational }

pub data Ratio { top: Integer, bottom: Integer } where bottom.sign() > 0

pub spec fn Ratio.value(self) -> Rational {
  Rational { top: @top.value(), bottom: @bottom.value() }
}

pub fn Ratio.new(n: Int) -> Ratio {
  claim result.value() == rational.whole(n)

  Ratio { top: Integer.from_int(n), bottom: Integer.from_int(1) }
}

pub fn Ratio.is_below(self, other: Ratio) -> Bool {
  claim result == @value().is_below(other.value())

  @top.mul(other.bottom).compare(other.top.mul(@bottom)) < 0
}

pub fn Ratio.is_same_as(self, other: Ratio) -> Bool {
  claim result == @value().is_same_as(other.value())

  @top.mul(other.bottom).compare(other.top.mul(@bottom)) == 0
}

pub fn Ratio.minus(self, other: Ratio) -> Ratio {
  claim result.value() == @value().minus(other.value())

  Ratio {
    top: @top.mul(other.bottom).sub(other.top.mul(@bottom)),
    bottom: @bottom.mul(other.bottom),
  }
}

pub fn Ratio.over(self, other: Ratio) -> Ratio {
  proved require other.value().top != 0
  claim result.value() == @value().over(other.value())

  top = @top.mul(other.bottom).mul_int(other.top.sign())
  Ratio { top, bottom: @bottom.mul(other.top.abs()) }
}
