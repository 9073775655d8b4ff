test "weights are shares of the whole, in lowest terms" {
  weights = Weights([50, 30, 20, 0])
  expect "{weights}" == "1/2, 3/10, 1/5, 0"
  expect weights == Weights([5, 3, 2, 0])
  expect weights.fractions().map(weight => weight.to_float()) == [0.5, 0.3, 0.2, 0.0]
}

test "the whole may be too large for an Int" {
  most = Int.max_value()
  expect "{Weights([most, most, 2]).whole}" == "18446744073709551616"
}

expect "{Weights([50, 30, 20]).distance_to(Weights([40, 35, 25]))}" == "1/10"
expect "{Weights([1, 2]).distance_to(Weights([2, 4]))}" == "0"
expect "{Weights([7])}" == "1"
expect Weights([]) fails :no_weight
expect Weights([0, 0]) fails :no_weight
expect Weights([2, -1]) fails :negative_weight
expect Weights([-1, -1]) fails :negative_weight

test "weights keep the proportions that they were given" (first: u32, rest: [u32]) {
  proportions = [Int(first) + 1] + rest.map(proportion => Int(proportion))
  weights = Weights(proportions)
  for at, part in weights.parts {
    expect part.mul_int(proportions.sum()) == weights.whole.mul_int(proportions[at])
  }
}
