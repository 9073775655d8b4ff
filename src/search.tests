import ./geometry/samples { numbers, pinwheel, planes_of }

fn misses_at(outcome: Outcome, planes: [Plane], on_plane: OnPlane) -> Int {
  point = outcome.point else panic("no point was found")
  planes.count(plane => is_miss(plane.side(point), on_plane))
}

test "a lone point is found if being on a plane passes" {
  outcome = fewest_misses(Region.everything(3), pinwheel(), :passes, 9, 1_000)
  expect outcome.bound == 0
  expect outcome.point?.parts == numbers([1, 2, 4])
}

test "a lone point is no use if being on a plane misses" {
  outcome = fewest_misses(Region.everything(3), pinwheel(), :misses, 9, 1_000)
  expect outcome.bound == 1 and misses_at(outcome, pinwheel(), :misses) == 1
}

test "a plane that only touches the region can be passed on its edge" {
  planes = planes_of([[1, 0, 0], [0, 1, 0], [1, 1, 1]])
  expect fewest_misses(Region.everything(3), planes, :passes, 9, 1_000).bound == 1
  expect fewest_misses(Region.everything(3), planes, :misses, 9, 1_000).bound == 3
}

test "there's no point if none beats the number given" {
  outcome = fewest_misses(Region.everything(3), pinwheel(), :misses, 1, 1_000)
  expect outcome.point is none and outcome.bound == 1
}

test "a search that runs out of steps has a bound below what it found" {
  outcome = fewest_misses(Region.everything(3), pinwheel(), :passes, 9, 0)
  expect outcome.bound == 0 and misses_at(outcome, pinwheel(), :passes) == 2
}
