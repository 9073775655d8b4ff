fn rows_of(items: [List<Int>]) -> List<Row> { items.map(scores => Row.from_scores("", scores)) }

test "tied items share the better rank" {
  rows = rows_of([[1, 1], [4, 2], [2, 4], [9, 9]])
  expect ranks(rows, Weights([1, 1])) == [4, 2, 2, 1]
  expect ranks(rows, Weights([2, 1])) == [4, 2, 3, 1]
}

test "totals that a float would confuse are told apart" {
  most = Int.max_value()
  rows = rows_of([[most, most - 1], [most - 1, most], [Int.min_value(), most]])
  expect ranks(rows, Weights([most, most - 1])) == [1, 2, 3]
}

test "rows with different denominators are ranked by their points" {
  rows = [(1, 3), (2, 6), (1, 2), (-1, 7), (2, 5)].map(((top, bottom)) => {
    Row { name: "", numerators: [Number(top)], denominator: Number(bottom) }
  })

  expect ranks(rows, Weights([1])) == [3, 3, 1, 5, 2]
}

expect ranks([], Weights([1])) == []

test "the nearest fractions that their denominators allow are told apart" {
  // Neighbors here differ by just 1 over the product of their denominators.
  (bottom, sign) = (each(2, 1_000, Int.max_value() - 2), each(1, -1))
  rows = List.filled_by(3, at => {
    Row { name: "", numerators: [Number(sign)], denominator: Number(bottom + at) }
  })

  expect ranks(rows, Weights([1])) == if sign > 0 { [1, 2, 3] } else { [3, 2, 1] }
}
