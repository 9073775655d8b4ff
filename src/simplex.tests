import ./geometry/samples { numbers }

fn solve(costs: [Int], conditions: [List<Int>]) -> List<Number>? {
  cheapest(numbers(costs), conditions.map(condition => numbers(condition)))
}

test "the cheapest corner depends on the costs" {
  // x + 2y >= 4, and 3x + y >= 3.
  conditions: List<List<Int>> = [[-4, 1, 2], [-3, 3, 1]]
  expect solve([1, 1], conditions) == numbers([5, 2, 9])
  expect solve([1, 9], conditions) == numbers([1, 4, 0])
  expect solve([9, 1], conditions) == numbers([1, 0, 3])
}

expect solve([1, 1], []) == numbers([1, 0, 0])
expect solve([1, 1], [[-2, 1, 1], [1, -1, -1]]) is none
expect solve([1], [[-1, -1]]) is none

// With no costs, every choice of ray is a tie. Random programs almost never cycle, so these were
// found by a search. Each loops forever under the rule that's named above it.
test "Bland's rule ends the loop where other rules go round in a circle" {
  // Take the last ray that ties, as the solver would with no tie-break.
  expect solve([0, 0, 0], [[-3, 2, 1, 2], [2, -1, -1, -3], [-2, -2, -3, 2]]) is none

  // Take the first ray that ties.
  expect solve([0, 0], [[3, -2, -2], [2, -3, -2], [-3, 1, 3], [-1, 2, -1]]) is none

  // Take the ray whose condition comes last.
  expect solve([0, 0, 0], [[-3, 3, 1, -2], [-2, 1, -3, 3], [-2, 0, 2, 2]])
    == numbers([21, 27, 8, 13])

  // Break ties rightly, but mend the last condition that's broken.
  expect solve([0, 0, 0], [[0, 0, -2, -2], [3, -3, -3, -2], [-3, -1, 1, 3], [2, 0, 3, 2]]) is none
}

type Factor = Int where -3 <= it <= 3

test "later conditions change nothing if the answer to the earlier ones meets them" (
  costs: [u8; 3],
  rows: [[Factor; 4]; 6],
) {
  prices = numbers(costs.map(cost => Int(cost % 2)))
  conditions = rows.map(row => numbers(row.map(factor => Int(factor))))
  for count in 0..conditions.size {
    answer = cheapest(prices, conditions[..count]) else return
    met = conditions[count..].filter(condition => dot(condition, answer).sign() >= 0)
    expect cheapest(prices, conditions[..count] + met) == answer
  }
}

test "no point on a grid is cheaper" (costs: [u8; 2], rows: [[Factor; 3]; 3]) {
  prices = numbers(costs.map(cost => Int(cost % 3)))
  conditions = rows.map(row => numbers(row.map(factor => Int(factor))))
  found = cheapest(prices, conditions)
  if found is some(answer) {
    expect answer[0].sign() > 0 and answer.all(unknown => unknown.sign() >= 0)
    expect conditions.all(condition => dot(condition, answer).sign() >= 0)
  }

  for x in 0..20 {
    for y in 0..20 {
      point = numbers([6, x, y])
      if conditions.any(condition => dot(condition, point).sign() < 0) { continue }

      answer = found else panic("a point meets the conditions")
      saving =
        dot(prices, answer[1..]).times(point[0]).minus(dot(prices, point[1..]).times(answer[0]))
      expect saving.sign() <= 0
    }
  }
}
