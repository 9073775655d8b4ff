import rankings { Fraction, Item, Limit, Scorecard, Upset, Weights }
import ./answers { upset_text }
import ./cards {
  Many, Policy, ScoreKind, card_of, fenced_card, fences, lettered, random_card, wide_card,
}
import ./model
import ./surveys { Spread, measured_card, random_survey }

test "the nearest rival is the one that needs the least weight moved" {
  card = card_of([[9, 1], [6, 6], [1, 9]], [3, 2])
  expect card.leaders_at(card.current) == ["i1"]
  expect upset_text(card) == "i0 past 5/8, 3/8, moving 1/40"

  upset = card.nearest_upset(precision: 100) else panic("there is one")
  expect "{upset.weights}" == "503/800, 297/800"
}

test "of two rivals that are equally near, the one that's listed first wins" {
  card = lettered([[5, 5, 5], [8, 3, 3], [3, 8, 3]], [1, 1, 1])
  expect upset_text(card) == "B past 2/5, 4/15, 1/3, moving 1/15"

  swapped = Scorecard(card.criteria, [card.items[0], card.items[2], card.items[1]], card.current)
  expect upset_text(swapped) == "C past 4/15, 2/5, 1/3, moving 1/15"
}

test "a limit can rule out the nearest rival, or all of them" {
  rows: List<List<Int>> = [[9, 1], [6, 6], [1, 9]]
  ceiling = Limit.at_most("c0", 3, out_of: 5)
  expect upset_text(card_of(rows, [3, 2], [ceiling])) == "i2 past 3/8, 5/8, moving 9/40"
  expect upset_text(card_of(rows, [3, 2], [ceiling, Limit.at_least_as_much("c0", "c1")])) == "safe"
}

test "a rival that can only draw level changes nothing" {
  expect upset_text(card_of([[5, 5], [5, 4]], [1, 1])) == "safe"
  expect upset_text(card_of([[9, 1], [6, 6]], [1, 1], [Limit.at_most("c0", 5, 8)])) == "safe"
}

test "the first item to take the lead is named, however briefly it holds it" {
  card = card_of([[0, 2_000_000], [2_000_000, 0], [1_000_000, 1_000_001]], [1, 3])
  expect upset_text(card) == "i2 past 999999/1999999, 1000000/1999999, moving 1999997/7999996"
}

test "the step past the tipping point is shortened by no more powers of ten than it needs" {
  large = 10.pow(each(1..=18))
  card = card_of([[0, 2 * large], [2 * large, 0], [large, large + 1]], [1, 9])
  upset = card.nearest_upset(precision: 1) else panic("there is one")
  expect upset.winners == ["i2"]

  // A whole step would move large / (2 * large - 1). The third item leads for just under
  // 1 / (2 * large - 1), so the step has to be 10 * large times shorter.
  step = upset.tipping_point.distance_to(upset.weights)
  expect step.numerator.to_int() == 1 and "{step.denominator}" == "{2 * large - 1}0"
}

test "a tie for first is upset by any move that breaks it" {
  expect upset_text(card_of([[2, 0], [0, 2]], [1, 1])) == "i1 past 1/2, 1/2, moving 0"

  // Here only the first leader can gain.
  limit = Limit.at_least_as_much("c0", "c1")
  expect upset_text(card_of([[2, 0], [0, 2]], [1, 1], [limit])) == "i0 past 1/2, 1/2, moving 0"
}

test "twins lead together and win together" {
  card = card_of([[2, 0], [2, 0], [0, 2], [0, 2]], [3, 1])
  expect upset_text(card) == "i2 and i3 past 1/2, 1/2, moving 1/4"
}

expect upset_text(card_of([], [1, 1])) == "safe"
expect upset_text(card_of([[1, 2]], [1, 1])) == "safe"
expect upset_text(card_of([[1], [2]], [1])) == "safe"

fn check_upset(card: Scorecard, precision: Int) {
  upset = card.nearest_upset(precision) else {
    expect not model.can_upset(card, within: none)
    return
  }

  expect not model.can_upset(card, within: upset.moved)
  check_weights(card, upset, precision)
}

fn check_weights(card: Scorecard, upset: Upset, precision: Int) {
  expect upset.moved == model.distance(card.current, upset.tipping_point)
  expect model.is_permitted(card, upset.tipping_point) and model.is_permitted(card, upset.weights)

  step = model.distance(upset.tipping_point, upset.weights)
  expect step.numerator.mul_int(precision).compare(step.denominator) <= 0

  var is_unseated = false
  for item in card.items {
    led = model.rank_at(card, item, card.current) == 1
    wins = model.rank_at(card, item, upset.weights) == 1
    expect upset.winners.has(item.name) == wins
    if led or wins { expect model.rank_at(card, item, upset.tipping_point) == 1 }
    if led and not wins { is_unseated = true }
  }

  expect is_unseated
}

test "upsets agree with the model" (seed: u32, kind: ScoreKind, precision: u8) {
  check_upset(random_card(seed, 1 + seed % 6, 1 + seed / 6 % 3, kind), Int(precision) + 1)
}

test "upsets agree with the model for longer tables, and for four criteria" {
  set_time_limit(120s)
  kind = each(ScoreKind.all)
  for seed in 0..40 {
    check_upset(random_card(seed, 30, 3, kind), 1)
    check_upset(random_card(seed, 8, 4, kind), 1_000)
  }
}

test "upsets agree with the model for five to ten criteria, each with a floor and a ceiling" {
  set_time_limit(120s)
  criterion_count = each(5..=10)
  card = fenced_card(criterion_count + each(0, 100, 200), 12, criterion_count, each(ScoreKind.all))
  check_upset(card, 1_000)

  // A model that never found an upset would agree that there's no nearer one.
  if card.nearest_upset() is some(upset) {
    (top, bottom) = (upset.moved.numerator.shl(40), upset.moved.denominator.shl(40))
    expect model.can_upset(card, within: Fraction(top.add_int(1), bottom))
  }
}

test "upsets of measured items agree with the model" (seed: u32, spread: Spread, precision: u8) {
  check_upset(measured_card(seed, 1 + seed % 6, 1 + seed / 6 % 3, spread), Int(precision) + 1)
}

test "upsets of measured items agree with the model on six criteria with floors and ceilings" {
  set_time_limit(120s)
  survey = random_survey(each(0..6), 4, 6, each(Spread.prices, :close))
  current = Weights(List.filled(6, 1))
  check_upset(Scorecard.from_measurements(survey.criteria, survey.items, current, fences(6)), 1_000)
}

test "an upset is found among twenty criteria, each with a floor and a ceiling" {
  // The second item is 1 point behind on every criterion but the first, where it's 15 ahead.
  rows: List<List<Int>> = [List.filled(20, 10), [25] + List.filled(19, 9)]
  card = card_of(rows, List.filled(20, 1), fences(20))
  upset = card.nearest_upset() else panic("the first criterion may have over 1/16 of the weight")
  expect upset.winners == ["i1"] and "{upset.moved}" == "1/80"
}

// This has no `set_time_limit`, so that the usual limit on a test's steps bounds the work.
test "an upset is found quickly under any limits" (seed: u32, count: Many, policy: Policy) {
  card = wide_card(seed, 4, count, policy)

  // The leader has a rival that's a point behind it now, and gains from each criterion but one.
  leader = card.items.max_by(item => item.scores.sum()) else panic("there are items")
  scores =
    List.filled_by(count, at => leader.scores[at] + if at == 1 { -20 * count + 19 } else { 20 })
  rivaled = Scorecard(
    card.criteria,
    card.items + [Item { name: "rival", scores }],
    card.current,
    card.limits,
  )

  upset = rivaled.nearest_upset() else panic("the second criterion may give up some weight")
  check_weights(rivaled, upset, 1_000)
}
