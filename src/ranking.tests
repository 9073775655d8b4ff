fn items_of(rows: [List<Int>]) -> List<Item> { rows.map(scores => Item { name: "", scores }) }

test "tied items share the better rank" {
  items = items_of([[1, 1], [4, 2], [2, 4], [9, 9]])
  expect ranks(items, Weights([1, 1])) == [4, 2, 2, 1]
  expect ranks(items, Weights([2, 1])) == [4, 2, 3, 1]
}

test "totals that a float would confuse are told apart" {
  most = Int.max_value()
  items = items_of([[most, most - 1], [most - 1, most], [Int.min_value(), most]])
  expect ranks(items, Weights([most, most - 1])) == [1, 2, 3]
}

expect ranks([], Weights([1])) == []
