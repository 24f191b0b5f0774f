// A set of digits, such as those that a cell could still hold. It's kept as bits, because setting a
// puzzle narrows these many thousands of times.
import json { Json }
import ./comb { longest_line }
import ./hive { Digit }

pub data Digits { bits: u8 } where bits < 128

Digits is Json

pub fn Digits.only(digit: Digit) -> Digits {
  claim every other: Digit { result.has(other) == (other == digit) }

  Digits { bits: u8(1) << digit }
}

// Both ends are included, and either may be outside the range of a Digit.
pub fn Digits.between(low: Int, high: Int) -> Digits {
  claim every digit: Digit { result.has(digit) == (low <= digit <= high) }

  below(high.clamp(-1, longest_line) + 1).without(below(low.clamp(0, longest_line + 1)))
}

fn below(end: Int) -> Digits {
  require 0 <= end <= longest_line + 1
  claim every digit: Digit { result.has(digit) == (digit < end) }

  Digits { bits: (u8(1) << end) - 1 }
}

pub fn Digits.odd() -> Digits {
  claim every digit: Digit { result.has(digit) == (digit % 2 == 1) }

  Digits { bits: 0b010_1010 }
}

pub fn Digits.has(self, digit: Digit) -> Bool { ((@bits >> digit) & 1) == 1 }

pub fn Digits.is_empty(self) -> Bool {
  claim result == every digit in 0..7 { not @has(digit) }

  @bits == 0
}

pub spec fn Digits.is_among(self, others: Digits) -> Bool {
  every digit in 0..7 {
    if @has(digit) { others.has(digit) }
  }
}

pub fn Digits.size(self) -> Int { @bits.count_ones() }

pub fn Digits.shared_with(self, other: Digits) -> Digits {
  claim every digit: Digit { result.has(digit) == (@has(digit) and other.has(digit)) }

  Digits { bits: @bits & other.bits }
}

pub fn Digits.without(self, other: Digits) -> Digits {
  claim every digit: Digit { result.has(digit) == (@has(digit) and not other.has(digit)) }

  Digits { bits: @bits & ~other.bits }
}

pub fn Digits.plus(self, digit: Digit) -> Digits {
  claim every other: Digit { result.has(other) == (@has(other) or other == digit) }

  Digits { bits: @bits | Digits.only(digit).bits }
}

pub fn Digits.lowest(self) -> Digit? {
  claim (result is none) == @is_empty()
  claim if result is some(low) {
    @has(low) and every digit: Digit { digit >= low or not @has(digit) }
  }

  if @is_empty() { none } else { Digit(@bits.trailing_zeros()) }
}

pub fn Digits.highest(self) -> Digit? {
  claim (result is none) == @is_empty()
  claim if result is some(high) {
    @has(high) and every digit: Digit { digit <= high or not @has(digit) }
  }

  if @is_empty() { none } else { Digit(@bits.bit_width() - 1) }
}

// The one digit in the set, if it has just one.
pub fn Digits.single(self) -> Digit? {
  claim every digit: Digit { (result == digit) == (self == Digits.only(digit)) }

  if @bits.is_power_of_two() { @lowest() } else { none }
}

pub fn Digits.list(self) -> List<Digit> {
  claim every digit: Digit { result.has(digit) == @has(digit) }
  claim every later in 0..result.size {
    every earlier in 0..later { result[earlier] < result[later] }
  }

  List.filled_by(longest_line + 1, digit => Digit(digit)).filter(digit => @has(digit))
}
