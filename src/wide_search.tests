import ./geometry/region { Region }
import ./geometry/samples { numbers, pinwheel, planes_of }
import ./search

fn even(criterion_count: Size) -> Point { Point(numbers(List.filled(criterion_count, 1))) }

test "a lone point is found only if being on a plane passes" {
  outcome = fewest_misses([], even(3), pinwheel(), :passes, 9, 10_000)
  expect outcome.bound == 0 and outcome.point?.parts == numbers([1, 2, 4])
  expect fewest_misses([], even(3), pinwheel(), :misses, 9, 10_000).bound == 1
}

test "a search that runs out of steps keeps its start, and rules nothing out" {
  outcome = fewest_misses([], even(3), pinwheel(), :passes, 9, 0)
  expect outcome.bound == 0 and outcome.point?.parts == even(3).parts
}

// Small factors make many ties, and limits that leave a flat region or a single point.
type Factor = Int where -2 <= it <= 2

test "the wide search agrees with the search of corners" (
  walls: [[Factor; 4]; 4],
  rows: [[Factor; 4]; 8],
) {
  on_plane = each(OnPlane.all)
  planes = planes_of(rows[..].map(row => row[..].map(factor => Int(factor))))
  limits = planes_of(walls[..].map(row => row[..].map(factor => Int(factor))))
    .map(wall => if wall.side(even(4)) < 0 { wall.flipped() } else { wall })

  var region = Region.everything(4)
  for limit in limits { region = region.split(limit).above }

  outcome = fewest_misses(limits, even(4), planes, on_plane, 9, 1_000_000)
  expect outcome.bound == search.fewest_misses(region, planes, on_plane, 9, 1_000_000).bound

  point = outcome.point else panic("any point has fewer than 9 misses")
  expect limits.all(limit => limit.side(point) >= 0)
  expect planes.count(plane => is_miss(plane.side(point), on_plane)) == outcome.bound
}

test "planes that no weights are below are given up together, or passed on their edge" {
  planes = planes_of([[1, 0, 0], [2, 0, 0], [0, 1, 0], [1, 1, 1]])
  expect fewest_misses([], even(3), planes, :passes, 9, 10_000).bound == 1

  // One step is enough, since the search only checks its limit before it takes up a branch.
  expect fewest_misses([], even(3), planes, :misses, 9, 1).bound == 4
}
