// Reports on whole scores. The tender's report is in measured.tests.

import rankings { Item, Limit, Scorecard, Weights }

// Names the criteria x, y and z, and the items A, B and C.
fn lettered(rows: [List<Int>], current: [Int], limits: [Limit] = []) -> Scorecard {
  criteria = List.filled_by(current.size, at => "xyz"[at..at + 1])
  items = List.filled_by(rows.size, at => Item { name: "ABC"[at..at + 1], scores: rows[at] })
  Scorecard(criteria.map(name => "{name}"), items, Weights(current), limits)
}

// A beats B at any weights, so every list in the report is of the current ones.
fn expect_every_list(current: [Int], places: Size, list: Str) {
  expect lettered([[3, 3, 3], [1, 1, 1]], current).report(places: places).join("\n") == """
    A: best 1 at {list}; worst 1 at {list}
    B: best 2 at {list}; worst 2 at {list}
    Upset: none
    """
}

test "thirds add up to 100, at any number of places" {
  expect_every_list([1, 1, 1], 1, "x 33.4%, y 33.3%, z 33.3%")
  expect_every_list([1, 1, 1], 0, "x 34%, y 33%, z 33%")
  expect_every_list(
    [1, 1, 1],
    20,
    "x 33.33333333333333333334%, y 33.33333333333333333333%, z 33.33333333333333333333%",
  )
}

test "what's left over goes to the criteria that lost the most" {
  expect_every_list([4, 2, 1], 1, "x 57.1%, y 28.6%, z 14.3%")
  expect_every_list([1, 1, 4], 1, "x 16.7%, y 16.7%, z 66.6%")
  expect_every_list([1, 0, 9_999], 1, "x 0.0%, y 0.0%, z 100.0%")
}

test "an upset may have two winners" {
  expect lettered([[9, 2], [3, 6], [3, 6]], [1, 1]).report(places: 2).join("\n") == """
    A: best 1 at x 50.00%, y 50.00%; worst 3 at x 0.00%, y 100.00%
    B: best 1 at x 0.00%, y 100.00%; worst 2 at x 50.00%, y 50.00%
    C: best 1 at x 0.00%, y 100.00%; worst 2 at x 50.00%, y 50.00%
    Upset: B and C at x 39.96%, y 60.04%
    """
}

test "a partial range's line ends with its bounds" {
  expect lettered([[10, 0], [0, 10], [6, 6]], [9, 1]).report(max_steps: 0).join("\n") == """
    A: best 1 at x 90.0%, y 10.0%; worst 3 at x 0.0%, y 100.0%
    B: best 1 at x 0.0%, y 100.0%; worst 3 at x 90.0%, y 10.0%
    C: best 1 at x 50.0%, y 50.0%; worst 2 at x 90.0%, y 10.0% (partial, at widest 1 to 3)
    Upset: C at x 59.9%, y 40.1%
    """
}

test "a scorecard with no items has only the last line" {
  expect lettered([], [1, 1]).report() == ["Upset: none"]
}
