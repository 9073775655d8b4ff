import ./samples { numbers }

test "a point is above, on or below a plane" {
  plane = Plane(numbers([2, -1, 0]))
  expect plane.side(Point(numbers([1, 1, 5]))) == 1
  expect plane.side(Point(numbers([1, 2, 5]))) == 0
  expect plane.side(Point(numbers([1, 3, 5]))) == -1
  expect plane.flipped().side(Point(numbers([1, 3, 5]))) == 1
}

test "the side is exact where floats can't tell" (a: u32, b: u32, c: u32, shift: u8) {
  // The point is on the plane, until one of its parts is nudged by 1.
  (x, y, z) = (Number(Int(a) + 1), Number(Int(b) + 1), Number(Int(c) + 1))
  plane = Plane([y.times(z), x.times(z), x.times(y).times(Number(-2))])
  var scale = Number(3)
  for _ in 0..shift { scale = scale.times(Number(3)) }

  nudge = each(-1, 0, 1)
  point = Point([x.times(scale).plus(Number(nudge)), y.times(scale), z.times(scale)])
  expect plane.side(point) == nudge
}

// The proof of `side` is about calls that return, so this looks for an overflow.
test "the side is found for numbers of every length" {
  var lengths: List<Number> = [Number(1)]
  for at in 0..130 { lengths.push(lengths[at].times(Number(2)).plus(Number(1))) }

  size = each(2, 3, 12)
  for part in lengths {
    point = Point(List.filled_by(size, at => part.plus(Number(at))))
    for factor in lengths {
      plane = Plane(List.filled(size, factor))
      expect plane.side(point) == 1 and plane.flipped().side(point) == -1
    }
  }
}

test "a plane's factors may be too large for a float" {
  huge = Number.from_big(Number(10).to_big().pow(400))
  plane = Plane([huge, huge.negated(), Number(1)])
  expect plane.side(Point(numbers([1, 1, 1]))) == 1
  expect plane.rough_height(Point(numbers([1, 3, 0]))) == -0.5
}
