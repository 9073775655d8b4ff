// Long tables with many ties or zeros. These have no `set_time_limit`, so that the usual limit on a
// test's steps bounds the work.

import rankings { Item, Range, Scorecard }
import ./answers { ranges_text }
import ./cards { ScoreKind, card_of, random_card }

// About 70% of the scores are 0, as counts of prizes might be.
fn prizes(item_count: Size, criterion_count: Size) -> Scorecard {
  var x = 1
  rows = List.filled_by(item_count, _ => List.filled_by(criterion_count, _ => {
    x = x * 48_271 % 2_147_483_647
    max(x % 67 - 46, 0)
  }))

  card_of(rows, List.filled(criterion_count, 1))
}

fn expect_ranges(ranges: [Range], first: Str, best_total: Int, worst_total: Int) {
  expect ranges.count(range => range.extent is :partial(_)) == 0
  expect ranges_text(ranges[..3]) == first
  expect ranges.sum(range => range.best.rank) == best_total
  expect ranges.sum(range => range.worst.rank) == worst_total
}

test "a thousand items that mostly score 0 have complete ranges" {
  first = "i0: 276 to 635; i1: 31 to 501; i2: 208 to 587"
  expect_ranges(prizes(1_000, 3).ranges(), first, 172_108, 556_181)
}

test "two hundred items that mostly score 0 on five criteria have complete ranges" {
  first = "i0: 10 to 151; i1: 40 to 160; i2: 43 to 160"
  expect_ranges(prizes(200, 5).ranges(), first, 4_686, 29_779)
}

test "ten thousand items that pass or fail have complete ranges" {
  card = card_of(List.filled_by(10_000, at => List.filled_by(2, k => (at >> k) & 1)), [1, 1])
  ends = ["5001 to 7501", "1 to 5001", "1 to 5001", "1 to 1"]
  for at, range in card.ranges() { expect "{range}" == "i{at}: {ends[at % 4]}" }
}

// Returns the least power of two steps with which every range is complete.
fn steps_needed(card: Scorecard) -> Size {
  var steps: Size = 1 << 10
  while card.ranges(steps).any(range => range.extent is :partial(_)) { steps *= 2 }

  steps
}

fn unlimited(seed: Int, item_count: Size, criterion_count: Size, kind: ScoreKind) -> Scorecard {
  card = random_card(seed, item_count, criterion_count, kind)
  Scorecard(card.criteria, card.items, card.current)
}

test "ties and zeros take no more steps than scores that seldom tie" {
  (seed, criterion_count) = (each(0..4), each(2..=4))
  steps = steps_needed(unlimited(seed, 150, criterion_count, :percent))
  for kind in [ScoreKind.coarse, :sparse] {
    for range in unlimited(seed, 150, criterion_count, kind).ranges(steps) {
      expect range.extent is :complete
    }
  }
}

test "ties and zeros leave no range partial where there are too many criteria to list corners" {
  for range in unlimited(each(0..8), 40, 15, each(ScoreKind.coarse, :sparse)).ranges() {
    expect range.extent is :complete
  }
}

// Each rival that was ahead of an item stands for all of its copies.
test "listing every item many times only spreads out the ranks" (seed: u32, kind: ScoreKind) {
  (card, copies) = (random_card(seed, 5, each(2, 3, 5, 15), kind), 20)
  items = List.filled_by(5 * copies, at => Item { ..card.items[at % 5], name: "i{at}" })
  once = card.ranges()
  repeated = Scorecard(card.criteria, items, card.current, card.limits)

  // A search may overrun its limit by one cut, which on 15 criteria is some 15,000 steps.
  steps = steps_needed(card) + if card.criteria.size == 15 { 15_000 } else { 0 }
  for at, range in repeated.ranges(copies * steps) {
    expect range.extent is :complete
    expect range.best.rank == 1 + copies * (once[at % 5].best.rank - 1)
    expect range.worst.rank == 1 + copies * (once[at % 5].worst.rank - 1)
  }
}
