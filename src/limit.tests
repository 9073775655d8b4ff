const criteria: List<Text> = ["quality", "price", "speed"]

fn holds(limit: Limit, proportions: [Int]) -> Bool { allows(limit, Weights(proportions), criteria) }

test "a limit on a share includes its edge" {
  for (price, at_least, at_most) in [(19, false, true), (20, true, true), (21, true, false)] {
    proportions = [50, price, 50 - price]
    expect holds(Limit.at_least("price", 1, out_of: 5), proportions) == at_least
    expect holds(Limit.at_most("price", 1, out_of: 5), proportions) == at_most
    expect holds(Limit.exactly("price", 1, out_of: 5), proportions) == (price == 20)
  }
}

test "one criterion counts at least as much as another" {
  limit = Limit.at_least_as_much("quality", "price")
  expect holds(limit, [3, 2, 9]) and holds(limit, [2, 2, 9]) and not holds(limit, [1, 2, 9])

  double = Limit.at_least_as_much("quality", "price", times: 2)
  expect holds(double, [4, 2, 9]) and not holds(double, [3, 2, 9])
}

test "a limit may add up several criteria, or name one twice" {
  price = Term { criterion: "price" }
  speed = Term { criterion: "speed", factor: 2 }
  half = Limit { terms: [price, speed, price], relation: :at_most, bound: 1 }
  expect holds(half, [5, 2, 3]) and not holds(half, [5, 3, 3])
}
