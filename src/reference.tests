// What the tests compare the package with. It's binary arithmetic from Stet's own library, and it
// reads and builds ternary numbers a trit at a time.

import big
import random
import ./block { Trit }
import ./float { Float }
import ./integer { Integer }
import ./word { Word }

pub fn to_big(n: Integer) -> big.Integer {
  var value = big.Integer.from_int(0)
  for place in reverse 0..n.trit_count() { value = value.mul_int(3).add_int(n.trit(place)) }
  value
}

pub fn power(base: Int, exponent: Size) -> big.Integer { big.Integer.from_int(base).pow(exponent) }

// Divides, and rounds to nearest with ties toward zero.
pub fn nearest(dividend: big.Integer, divisor: big.Integer) -> big.Integer {
  dividend.div_rounded(divisor, :half_down) else panic("the divisor isn't zero")
}

// Long runs of one trit, or of two in turn, make long carries and numbers that are nearly ties.
pub type Pattern = mixed | runs | ones | alternating | power_of_three

// Describes a number of up to five blocks, so that a test can be given one.
pub data Sample { size: Int where 0 <= it <= 320, pattern: Pattern, seed: u8 }

pub fn Sample.integer(self) -> Integer { patterned(@size, @pattern, @seed) }

// Returns a number of exactly `size` trits. It's negative if the seed is odd.
pub fn patterned(size: Size, pattern: Pattern, seed: u8) -> Integer {
  var rng = random.new(seed), trits = List<Trit>(), run: Trit = 0
  sign: Trit = if seed % 2 == 0 { 1 } else { -1 }
  for place in 0..size - 1 {
    if pattern is :mixed or (pattern is :runs and rng.below(30) == 0) { run = rng.below(3) - 1 }
    trits.push(match pattern {
      :mixed | :runs => run
      :ones => if seed % 4 < 2 { 1 } else { -1 }
      :alternating => if place % 2 == 0 { 1 } else { -1 }
      :power_of_three => 0
    })
  }

  if size > 0 { trits.push(sign) }
  Integer.from_trits(trits)
}

pub fn float_of(mantissa: Int, exponent: Int) -> Float {
  Float(Integer.from_int(mantissa), exponent)
}

// Returns the float with those trits whose leading one is at that place.
pub fn leading_at(mantissa: Integer, place: Int) -> Float {
  Float(mantissa, place - mantissa.trit_count() + 1)
}

pub type TestWidth = Int where 1 <= it <= 200

// The word is full if the sample is long enough, and otherwise begins with zeros.
pub fn Sample.word(self, width: Size) -> Word {
  Word(patterned(min(@size, width), @pattern, @seed), width)
}

pub fn word_of(text: Str) -> Word { Word.parse_ternary(text) }

pub fn all_words(width: Size) -> List<Word> {
  count = Int(3).pow(width)
  List.filled_by(count, i => Word(Integer.from_int(i - count / 2), width))
}

// An exact value. The denominator is positive.
pub data Fraction { numerator: big.Integer, denominator: big.Integer }

pub fn Fraction.whole(n: big.Integer) -> Fraction {
  Fraction { numerator: n, denominator: big.Integer.from_int(1) }
}

pub fn fraction_of(x: Float) -> Fraction {
  Fraction.whole(to_big(x.mantissa)).scaled(3, x.exponent)
}

pub fn Fraction.scaled(self, base: Int, exponent: Int) -> Fraction {
  Fraction {
    numerator: @numerator.mul(power(base, max(exponent, 0))),
    denominator: @denominator.mul(power(base, max(-exponent, 0))),
  }
}

pub fn Fraction.compare(self, other: Fraction) -> Int {
  @numerator.mul(other.denominator).compare(other.numerator.mul(@denominator))
}

pub fn Fraction.nearest(self) -> big.Integer { nearest(@numerator, @denominator) }

// The integer nearest to √n is (√4n + 1) / 2, rounded down.
pub fn Fraction.nearest_root(self) -> big.Integer {
  quadruple = @numerator.mul_int(4).div_rounded(@denominator, :down) else panic("it's positive")
  quadruple.magnitude.sqrt().to_integer().add_int(1).shr(1)
}

pub fn Fraction.add(self, other: Fraction) -> Fraction {
  Fraction {
    numerator: @numerator.mul(other.denominator).add(other.numerator.mul(@denominator)),
    denominator: @denominator.mul(other.denominator),
  }
}

pub fn Fraction.multiply(self, other: Fraction) -> Fraction {
  Fraction {
    numerator: @numerator.mul(other.numerator),
    denominator: @denominator.mul(other.denominator),
  }
}

pub fn Fraction.inverse(self) -> Fraction {
  Fraction { numerator: @denominator.mul_int(@numerator.sign()), denominator: @numerator.abs() }
}
