import ./samples { numbers, planes_of }

fn round(parts: [Int], limits: [List<Int>], planes: [List<Int>]) -> List<Number> {
  rounded(Point(numbers(parts)), planes_of(limits), planes_of(planes)).parts
}

test "the roundest point that's on the same sides is chosen" {
  expect round([5_213, 2_911, 1_876], [], []) == numbers([5, 3, 2])
  expect round([5_213, 2_911, 1_876], [], [[1, -1, -1]]) == numbers([52, 29, 19])
}

test "rounding doesn't break a limit" {
  expect round([5_213, 2_911, 1_876], [[49, -51, -51]], []) == numbers([52, 29, 19])
}

test "a point is kept if it's round already, or if only it will do" {
  expect round([1, 1, 1], [], []) == numbers([1, 1, 1])
  expect round([1_000, 2_003], [], [[2_003, -1_000]]) == numbers([1_000, 2_003])
}
