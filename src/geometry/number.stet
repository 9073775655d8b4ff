// Whole numbers of any size, which only allocate once they outgrow an i128. The search spends much
// of its time on arithmetic, and on most scorecards its numbers never get that large.

import big { Integer }
import ../fraction
import ./vector { inner, is_multiple, mix }

// This leaves out the lowest i128, which can't be negated.
type Small = i128 where it > i128.min_value()

pub type Number = small(Small) | large(Integer)

pub spec fn Number.value(self) -> Int {
  match self {
    :small(n) => n
    :large(n) => n.value()
  }
}

pub spec fn values(numbers: [Number]) -> [Int] {
  opaque

  claim result.size == numbers.size
  claim every at in 0..numbers.size { result[at] == numbers[at].value() }

  numbers.map(number => number.value())
}

pub fn Number.new(n: Int) -> Number { :small(n) }

pub fn Number.from_big(take n: Integer) -> Number {
  claim result.value() == n.value()

  if n.to_i128() is some(narrow) and narrow > i128.min_value() { :small(narrow) } else { :large(n) }
}

pub fn Number.to_big(self) -> Integer {
  claim result.value() == @value()

  match self {
    :small(n) => Integer.from_i128(n)
    :large(n) => n
  }
}

pub fn Number.to_int(self) -> Int? {
  claim if result is some(n) { n == @value() }

  if self is :small(n) { Int.of(n) } else { none }
}

pub fn Number.sign(self) -> Int {
  claim result == @value().sign()

  match self {
    :small(n) => Int(n.sign())
    :large(n) => n.sign()
  }
}

// Returns -1, 0 or 1, as this number is less than, equal to or greater than `other`.
pub inline fn Number.compare(self, other: Number) -> Int {
  claim result == (@value() - other.value()).sign()

  if self is :small(a) and other is :small(b) { return Int(a > b) - Int(a < b) }
  if self is :large(a) and other is :large(b) { return a.compare(b) }

  @to_big().compare(other.to_big())
}

pub fn Number.negated(self) -> Number {
  claim result.value() == -@value()

  match self {
    :small(n) => :small(-n)
    :large(n) => :large(n.neg())
  }
}

pub inline fn Number.plus(self, other: Number) -> Number {
  claim result.value() == @value() + other.value()

  if self is :small(a) and other is :small(b) {
    if a.checked_add(b) is some(total) and total > i128.min_value() { return :small(total) }
  }

  Number.from_big(@to_big().add(other.to_big()))
}

pub fn Number.minus(self, other: Number) -> Number {
  claim result.value() == @value() - other.value()

  @plus(other.negated())
}

pub inline fn Number.times(self, other: Number) -> Number {
  claim result.value() == @value() * other.value()

  if @to_int() is some(a) and other.to_int() is some(b) { return :small(i128(a) * i128(b)) }
  if self is :small(a) and other is :small(b) {
    if a.checked_mul(b) is some(product) and product > i128.min_value() { return :small(product) }
  }

  Number.from_big(@to_big().mul(other.to_big()))
}

// Divides by a number that's known to be a factor.
pub fn Number.quotient(self, factor: Number) -> Number {
  claim result.value() * factor.value() == @value()

  if self is :small(a) and factor is :small(b) {
    times = a / b
    if times * b == a { return :small(times) }
  }

  Number.from_big(fraction.quotient(@to_big(), factor.to_big()))
}

// Divides, and rounds toward 0.
pub fn Number.divided_by(self, divisor: Number) -> Number {
  proved require divisor.value() > 0
  claim (@value() - divisor.value() * result.value()).abs() < divisor.value()

  if @to_int() is some(a) and divisor.to_int() is some(b) { return Number(a / b) }
  if self is :small(a) and divisor is :small(b) { return :small(a / b) }

  division = @to_big().div_rem_truncated(divisor.to_big()) else panic("the divisor isn't 0")
  Number.from_big(division.quotient)
}

// Divides, and rounds up.
pub fn Number.divided_up(self, divisor: Number) -> Number {
  proved require divisor.value() > 0
  claim 0 <= divisor.value() * result.value() - @value() < divisor.value()

  near = @divided_by(divisor)
  if near.times(divisor).compare(self) < 0 { near.plus(Number(1)) } else { near }
}

// Divides, and rounds down.
pub fn Number.divided_down(self, divisor: Number) -> Number {
  proved require divisor.value() > 0
  claim 0 <= @value() - divisor.value() * result.value() < divisor.value()

  division = @to_big().div_rem_floor(divisor.to_big()) else panic("the divisor isn't 0")
  Number.from_big(division.quotient)
}

// Returns this number divided by `divisor`, with a relative error of at most 2 * F64.epsilon(),
// unless it's too close to 0 for a float to hold.
pub fn Number.float_ratio(self, divisor: Number) -> F64 {
  require divisor.sign() > 0

  if @to_int() is some(a) and divisor.to_int() is some(b) { return F64(a) / F64(b) }
  if self is :small(a) and divisor is :small(b) { return F64(a) / F64(b) }

  @to_big().divide_to_float(divisor.to_big()) else panic("the ratio is too large for a float")
}

fn Number.gcd(self, other: Number) -> Number {
  claim result.value() >= 0

  if self is :small(a) and other is :small(b) { return :small(small_gcd(a.abs(), b.abs())) }

  Number.from_big(@to_big().magnitude.gcd(other.to_big().magnitude).to_integer())
}

fn small_gcd(first: i128, second: i128) -> i128 {
  require first >= 0, second >= 0

  var a = first, b = second
  while b != 0 {
    decreases b

    if Int.of(a) is some(x) and Int.of(b) is some(y) { return x.gcd(y) }
    (a, b) = (b, a % b)
  }

  a
}

// Divides out the numbers' common factor, if they aren't all 0.
pub fn reduce(edit numbers: [Number]) {
  claim is_multiple(values(old numbers), values(numbers))

  spec given = numbers
  proof vector.multiple_by(values(given), 1, values(given))

  var common = Number(0)
  for number in numbers {
    if number is :small(0) { continue }

    common = number.gcd(common)
    if common is :small(1) { return }
  }

  if common.sign() == 0 { return }
  for edit number in numbers {
    if number is not :small(0) { number = number.quotient(common) }
  }

  proof vector.multiple_by(values(given), common.value(), values(numbers))
}

// Returns a list with 1 at `own`, and 0 elsewhere.
pub fn unit(own: Int, size: Size) -> List<Number> {
  claim values(result) == vector.axis(own, size)

  List.filled_by(size, at => Number(Int(at == own)))
}

pub fn sum(numbers: [Number]) -> Number {
  claim result.value() == values(numbers).sum()

  var total = Number(0)
  for number in numbers { total = total.plus(number) }

  total
}

// Returns the largest of the numbers, whatever their signs, or 1 if they're all 0.
pub fn largest_size(numbers: [Number]) -> Number {
  claim result.value() > 0

  var largest = Number(1)
  for number in numbers {
    size = if number.sign() < 0 { number.negated() } else { number }
    if size.compare(largest) > 0 { largest = size }
  }

  largest
}

pub fn dot(left: [Number], right: [Number]) -> Number {
  require left.size == right.size
  claim result.value() == inner(values(left), values(right))

  var total = Number(0)
  for at, number in left {
    invariant total.value() == inner(values(left)[..at], values(right)[..at])

    total = total.plus(number.times(right[at]))
  }

  total
}

// Returns `a` times `first`, plus `b` times `second`.
pub fn combine(a: Number, first: [Number], b: Number, second: [Number]) -> List<Number> {
  require first.size == second.size
  claim values(result) == mix(a.value(), values(first), b.value(), values(second))

  List.filled_by(first.size, at => a.times(first[at]).plus(b.times(second[at])))
}
