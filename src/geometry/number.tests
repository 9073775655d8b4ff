// These lie on both sides of the edges of an Int and of an i128.
fn edges() -> List<Integer> {
  var found: List<Integer> = [Integer.from_int(0)]
  for bits in [1, 63, 64, 126, 127, 128, 200] {
    for offset in -1..=1 {
      edge = Integer.from_int(1).shl(bits).add_int(offset)
      found.extend([edge, edge.neg()])
    }
  }

  found
}

test "arithmetic agrees with big integers, across the edges" {
  for a in edges() {
    for b in edges() {
      (x, y) = (Number.from_big(a), Number.from_big(b))
      expect x.plus(y) == Number.from_big(a.add(b))
      expect x.minus(y) == Number.from_big(a.sub(b))
      expect x.times(y) == Number.from_big(a.mul(b))
      expect x.compare(y) == a.compare(b)
      expect x.gcd(y).to_big().magnitude == a.magnitude.gcd(b.magnitude)
      if not b.is_zero() { expect x.times(y).quotient(y) == x }
    }
  }
}

test "a division rounds toward 0, up or down" {
  (n, toward_zero, up, down) = each((7, 3, 4, 3), (-7, -3, -3, -4), (-6, -3, -3, -3))
  expect Number(n).divided_by(Number(2)) == Number(toward_zero)
  expect Number(n).divided_up(Number(2)) == Number(up)
  expect Number(n).divided_down(Number(2)) == Number(down)
}

test "a float ratio is as close as it says" {
  for a in edges() {
    for b in edges().filter(edge => edge.sign() > 0) {
      nearest = a.divide_to_float(b) else panic("it fits")
      error = Number.from_big(a).float_ratio(Number.from_big(b)) - nearest
      expect error.abs() <= 2.0 * F64.epsilon() * nearest.abs()
    }
  }
}

test "reducing keeps the signs, and leaves zeros alone" {
  var numbers = [Number(-12), Number(0), Number(18)], zeros = [Number(0), Number(0)]
  reduce(edit numbers)
  reduce(edit zeros)
  expect numbers == [Number(-2), Number(0), Number(3)] and zeros == [Number(0), Number(0)]
}

expect dot([Number(2), Number(-3)], [Number(5), Number(7)]) == Number(-11)
expect combine(Number(2), [Number(5)], Number(-3), [Number(7)]) == [Number(-11)]
