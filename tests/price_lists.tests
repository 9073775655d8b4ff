// Tenders with many lines, whose points are very long fractions. These have no `set_time_limit`, so
// that the usual limit on a test's steps bounds the work.

import big { Integer }
import random
import rankings { Criterion, Limit, MeasuredItem, Scorecard, Weights }
import ./cards { Policy, fences, limits_of }
import ./model

// Each price earns its share of the lowest on its line, and the lines have equal weights.
fn price_list(bids: [List<Int>], limits: [Limit]) -> Scorecard {
  lines = List.filled_by(bids[0].size, at => {
    Criterion { name: "c{at}", scale: :share_of_best(:lower) }
  })

  items = List.filled_by(bids.size, at => {
    MeasuredItem { name: "i{at}", measurements: bids[at].map(price => "{price}") }
  })

  Scorecard.from_measurements(lines, items, Weights(lines.map(_ => 1)), limits)
}

fn ten_bids(line_count: Size) -> Scorecard {
  bids = List.filled_by(10, i => List.filled_by(line_count, k => {
    10_000 + (7_919 * (i + 1) * (k + 1) + 104_729 * i * i + 1_009 * k * k) % 10_007
  }))

  price_list(bids, fences(line_count))
}

test "the nearest upset is found among ten bids on a hundred lines" {
  upset = ten_bids(100).nearest_upset() else panic("there is one")
  expect upset.winners == ["i9"] and upset.moved.to_float().to_fixed(10) == "0.0500141935"
}

test "a report names the nearest upset among ten bids on a hundred lines" {
  lines = ten_bids(100).report(max_steps: 0)
  expect lines.size == 11 and lines[10].starts_with("Upset: i9 at ")
}

// Each of these is a few linear programs for each bid.
test "long points don't hold up an upset or a search, under any limits on single lines" {
  policy = each(Policy.anything, :fenced, :capped, :first_counts_most)
  var rng = random.new(each(0..2))
  bids = List.filled_by(4, _ => List.filled_by(120, _ => 10_000 + rng.below(90_000)))
  card = price_list(bids, limits_of(policy, 120))

  upset = card.nearest_upset() else panic("the bids are close")
  expect model.is_permitted(card, upset.weights) and upset.winners != card.leaders_at(card.current)
  for range in card.ranges() {
    expect [range.best, range.worst].all(placing => model.is_permitted(card, placing.weights))
  }
}

// The rival is better on the even lines and worse on the odd ones, by numbers of 300 digits. So it
// does best with all that the fences allow on the even lines, and there it leads by `lead`.
fn close_contest(seed: Int, line_count: Size, lead: Int) -> Scorecard {
  var rng = random.new(seed)
  var gaps = List.filled_by(line_count, _ => Integer.from_int(990_000 + rng.below(10_000)).pow(50))
  var total = Integer.from_int(0)
  for at, edit gap in gaps[..line_count - 1] {
    if at % 2 == 1 { gap = gap.mul_int(-2) }
    total = total.add(gap.mul_int(if at % 2 == 0 { 3 } else { 1 }))
  }

  gaps[line_count - 1] = total.neg().add_int(lead)
  lines = List.filled_by(line_count, at => Criterion { name: "c{at}", scale: :as_given })
  items: List<MeasuredItem> = [
    MeasuredItem { name: "leader", measurements: gaps.map(_ => "0") },
    MeasuredItem { name: "rival", measurements: gaps.map(gap => "{gap}") },
  ]

  Scorecard.from_measurements(lines, items, Weights(lines.map(_ => 1)), fences(line_count))
}

test "the last digit of a long list decides whether there's an upset" {
  (seed, line_count) = (each(0..2), each(2, 16, 100))
  for lead in -1..=1 {
    card = close_contest(seed, line_count, lead)
    expect card.nearest_upset()?.winners == if lead > 0 { some(["rival"]) } else { none }

    rival = card.ranges(max_steps: 1_000_000_000)[1]
    expect "{rival}" == if lead >= 0 { "rival: 1 to 2" } else { "rival: 2 to 2" }
  }
}

test "a best rank among many long points has round weights, clear of every tie" {
  var rng = random.new(each(0..4))
  bids = List.filled_by(8, _ => List.filled_by(16, _ => 10_000 + rng.below(90_000)))
  for range in price_list(bids, []).ranges() {
    expect range.best.weights.whole.to_int() is some(whole) and whole <= 1_000_000
  }
}
