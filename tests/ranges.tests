import rankings { Limit, Scorecard, Weights }
import ./answers { ranges_text }
import ./cards { Many, Policy, ScoreKind, card_of, fenced_card, fences, random_card, wide_card }
import ./model
import ./surveys { Spread, measured_card }

test "limits narrow the ranges" {
  rows: List<List<Int>> = [[9, 1], [6, 6], [1, 9], [0, 0]]
  expect ranges_text(card_of(rows, [1, 1]).ranges())
    == "i0: 1 to 3; i1: 1 to 2; i2: 1 to 3; i3: 4 to 4"

  limited = card_of(rows, [1, 1], [Limit.at_least_as_much("c0", "c1")])
  expect ranges_text(limited.ranges()) == "i0: 1 to 2; i1: 1 to 2; i2: 2 to 3; i3: 4 to 4"
}

test "a rank that's only reached in a tie is found, with its exact weights" {
  card = card_of([[7, 0, 0], [0, 14, 0], [0, 0, 28], [4, 4, 4]], [1, 1, 1])
  best = card.ranges()[3].best
  expect best.rank == 1 and "{best.weights}" == "4/7, 2/7, 1/7"
}

test "weights are round where round ones will do" {
  card = card_of([[97, 11], [13, 89], [61, 53]], [1, 9])
  best = card.ranges()[2].best
  expect best.rank == 1 and "{best.weights}" == "1/2, 1/2"
}

test "with many criteria, a best rank isn't shown at a tie if the item can win outright" {
  padding = List.filled(13, 0)
  rows: List<List<Int>> = [[97, 11] + padding, [13, 89] + padding, [61, 53] + padding]
  card = card_of(rows, [1, 9] + padding)
  expect card.leaders_at(card.ranges()[2].best.weights) == ["i2"]
}

test "a sliver that's too thin for floats is found" {
  // The third item only leads within about 10^-18 of equal weights.
  large = 1_000_000_000_000_000_000
  card = card_of([[2 * large, 0], [0, 2 * large], [large + 1, large]], [1, 3])
  expect ranges_text(card.ranges()) == "i0: 1 to 3; i1: 1 to 3; i2: 1 to 2"
  expect card.ranges()[2].best.weights != Weights([1, 3])
}

test "limits may leave only one set of weights" {
  card = card_of([[3, 0], [0, 1], [1, 1]], [1, 3], [Limit.exactly("c0", 1, out_of: 4)])
  expect ranges_text(card.ranges()) == "i0: 2 to 2; i1: 2 to 2; i2: 1 to 1"
}

expect ranges_text(card_of([], [1, 1]).ranges()) == ""
expect ranges_text(card_of([[1, 2]], [1, 1]).ranges()) == "i0: 1 to 1"
expect ranges_text(card_of([[1], [5], [1]], [1]).ranges()) == "i0: 2 to 2; i1: 1 to 1; i2: 2 to 2"
expect ranges_text(card_of([[1, 2], [1, 2]], [1, 1]).ranges()) == "i0: 1 to 1; i1: 1 to 1"

test "a range from an unfinished search is marked as partial" {
  card = card_of([[7, 0, 0], [0, 14, 0], [0, 0, 28], [4, 4, 4]], [1, 1, 1])
  expect "{card.ranges(max_steps: 0)[3]}" == "i3: 2 to 3 (partial, at widest 1 to 4)"
  expect "{card.ranges()[3]}" == "i3: 1 to 3"
}

// Checks the ranges against the model, both when the searches finish and when they're cut short.
fn check_ranges(card: Scorecard) {
  finished = card.ranges()
  hurried = [0, 30, 100, 40_000].map(max_steps => card.ranges(Size(max_steps)))
  for at, item in card.items {
    possible = model.possible_ranks(card, item).sorted()
    (best, worst) = (possible[0], possible[possible.size - 1])
    expect finished[at].extent is :complete

    for range in [finished[at]] + hurried.map(ranges => ranges[at]) {
      for placing in [range.best, range.worst] {
        expect model.is_permitted(card, placing.weights)
        expect model.rank_at(card, item, placing.weights) == placing.rank
      }

      match range.extent {
        :complete => expect (range.best.rank, range.worst.rank) == (best, worst)
        :partial(bounds) => expect bounds.best <= best and worst <= bounds.worst
      }
    }
  }
}

test "ranges agree with the model" (seed: u32, kind: ScoreKind) {
  check_ranges(random_card(seed, 1 + seed % 6, 1 + seed / 6 % 3, kind))
}

test "ranges agree with the model for longer tables, and for four criteria" {
  set_time_limit(120s)
  kind = each(ScoreKind.all)
  for seed in 0..20 {
    check_ranges(random_card(seed, 9, 3, kind))
    check_ranges(random_card(seed, 5, 4, kind))
  }
}

test "ranges agree with the model for five to ten criteria, each with a floor and a ceiling" {
  set_time_limit(120s)
  criterion_count = each(5..=10)
  check_ranges(fenced_card(criterion_count + each(0, 100), 6, criterion_count, each(ScoreKind.all)))
}

test "ranges agree with the model where there are too many criteria to list corners" {
  set_time_limit(120s)
  check_ranges(random_card(each(0..4), 5, 15, each(ScoreKind.all)))
}

test "ranges of measured items agree with the model" (seed: u32, spread: Spread) {
  check_ranges(measured_card(seed, 1 + seed % 5, 1 + seed / 5 % 3, spread))
}

test "ranges of measured items agree with the model where there are too many criteria for corners" {
  set_time_limit(120s)
  check_ranges(measured_card(each(0..2), 4, 15, each(Spread.few, :prices)))
}

test "ranges are found among twenty criteria, each with a floor and a ceiling" {
  // The second item passes the first if the first criterion has over 1/16 of the weight. The third
  // would need over 1/12, which is above the ceiling of 3/40.
  rows: List<List<Int>> = [
    List.filled(20, 10),
    [25] + List.filled(19, 9),
    [21] + List.filled(19, 9),
  ]
  card = card_of(rows, List.filled(20, 1), fences(20))
  expect card.ranges(max_steps: 0)[0].extent is :partial(_)
  expect ranges_text(card.ranges()) == "i0: 1 to 2; i1: 1 to 2; i2: 3 to 3"
}

// This has no `set_time_limit`, so that the usual limit on a test's steps bounds the work.
test "ranges are found quickly under any limits" (seed: u32, count: Many, policy: Policy) {
  card = wide_card(seed, 4, count, policy)
  hurried = card.ranges(max_steps: 0)
  for at, range in card.ranges(max_steps: 1_000_000_000) {
    expect range.extent is :complete
    for placing in [range.best, range.worst, hurried[at].best, hurried[at].worst] {
      expect model.is_permitted(card, placing.weights)
      expect model.rank_at(card, card.items[at], placing.weights) == placing.rank
    }
  }
}

// There are only a hundred corners, but one cut can make thousands more. This has no
// `set_time_limit` either, so that the usual limit on steps bounds the work.
test "ranges are found quickly among a hundred criteria with no limits" {
  card = wide_card(0, 40, 100, :anything)
  for at, range in card.ranges() {
    expect range.best.rank < range.worst.rank
    for placing in [range.best, range.worst] {
      expect model.rank_at(card, card.items[at], placing.weights) == placing.rank
    }
  }
}
