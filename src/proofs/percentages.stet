part of percentages

// `order` has each position once, with greater losses first, and equal ones as they came.
spec fn is_by_loss(order: [Int], losses: [Int]) -> Bool {
  is_permutation(order, range_list(0, losses.size))
    and (every at in order { 0 <= at < losses.size })
    and every j in 0..order.size {
      every i in 0..j {
        losses[order[i]] > losses[order[j]]
          or (losses[order[i]] == losses[order[j]] and order[i] < order[j])
      }
    }
}

// Each loss is under a unit, so it takes at least `spare` of them to make up that many units.
proof fn only_losers_gain(order: [Int], losses: [Int], spare: Int, unit: Int) {
  require is_by_loss(order, losses), unit > 0, losses.sum() == spare * unit
  require every loss in losses { 0 <= loss < unit }
  claim 0 <= spare <= order.size, every place in 0..spare { losses[order[place]] > 0 }

  enough_losers(losses, unit)
  prove every place in 0..spare { losses[order[place]] > 0 } by {
    losers_come_first(order, losses, place)
  }
}

proof fn losers_come_first(order: [Int], losses: [Int], place: Int) {
  require is_by_loss(order, losses), 0 <= place < order.size
  claim losses[order[place]] > 0 or order.count(at => losses[at] > 0) <= place

  if losses[order[place]] <= 0 { prove order[place..].count(at => losses[at] > 0) == 0 }
}

proof fn first_lost_most(order: [Int], losses: [Int], spare: Int) {
  require is_by_loss(order, losses), 0 <= spare <= order.size
  claim every up in 0..losses.size {
    every down in 0..losses.size {
      if order[..spare].has(up) and not order[..spare].has(down) {
        losses[up] > losses[down] or (losses[up] == losses[down] and up < down)
      }
    }
  }
}

proof fn enough_losers(losses: [Int], unit: Int) {
  require every loss in losses { 0 <= loss < unit }
  claim 0 <= losses.sum() <= losses.count(loss => loss > 0) * unit

  if losses.size > 0 { enough_losers(losses[..losses.size - 1], unit) }
}

proof fn digits_join(high: [u8], low: [u8]) {
  claim value_of_digits(high + low, 10)
    == value_of_digits(high, 10) * big.power(10, low.size) + value_of_digits(low, 10)

  if low.size > 0 { digits_join(high, low[..low.size - 1]) }
}

proof fn zeros_add_nothing(count: Int, digits: [u8]) {
  claim value_of_digits(repeated_byte('0', count) + digits, 10) == value_of_digits(digits, 10)

  digits_join(repeated_byte('0', count), digits)
  if count > 0 { zeros_add_nothing(count - 1, ['0']) }
}
