import ./geometry/samples { numbers, planes_of }

fn witness_of(limits: [List<Int>], goals: [List<Int>]) -> Text {
  point = find_witness(planes_of(limits), planes_of(goals), 3) else return "none"
  point.parts.map(part => "{part.to_big()}").join(":")
}

test "the witness clears its goals by as much as the limits allow" {
  expect witness_of([], [[1, 3, -1]]) == "0:1:0"
  expect witness_of([[1, -1, 0]], [[1, 3, -1]]) == "1:1:0"
  expect witness_of([], [[1, -1, 0], [0, 1, -1]]) == "2:1:0"
}

test "a goal that can only be touched has no witness" {
  expect witness_of([], [[0, -1, -1]]) == "none"
  expect witness_of([[1, -1, 0]], [[-1, 1, 0]]) == "none"
}

test "weights that mustn't be above a plane may be on it" {
  expect find_not_above([], planes_of([[0, 1, 1]]), 3)?.parts == numbers([1, 0, 0])
  expect find_not_above([], planes_of([[1, 1, 1]]), 3) is none
}

test "weights are clear of a long plane, unless the limits keep them on it" {
  huge = Number(1 << 62).times(Number(1 << 62))
  long = Plane([huge, huge.plus(Number(1)).negated()])
  expect find_not_above([], [long], 2)?.parts == numbers([0, 1])
  expect find_not_above([long], [long], 2).map(point => long.side(point)) == 0
}
