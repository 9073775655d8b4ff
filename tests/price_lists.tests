// Tenders with many lines, whose points are very long fractions. These have no `set_time_limit`, so
// that the usual limit on a test's steps bounds the work.

import rankings { Criterion, Limit, MeasuredItem, Scorecard, Weights }
import ./cards { fences }

// Each price earns its share of the lowest on its line, and the lines have equal weights.
fn tender(bids: [List<Int>], limits: [Limit]) -> Scorecard {
  lines = List.filled_by(bids[0].size, at => {
    Criterion { name: "c{at}", scale: :share_of_best(:lower) }
  })

  items = List.filled_by(bids.size, at => {
    MeasuredItem { name: "i{at}", measurements: bids[at].map(price => "{price}") }
  })

  Scorecard.from_measurements(lines, items, Weights(lines.map(_ => 1)), limits)
}

fn ten_bids(line_count: Size) -> Scorecard {
  bids = List.filled_by(10, i => List.filled_by(line_count, k => {
    10_000 + (7_919 * (i + 1) * (k + 1) + 104_729 * i * i + 1_009 * k * k) % 10_007
  }))

  tender(bids, fences(line_count))
}

test "the nearest upset is found among ten bids on a hundred lines" {
  upset = ten_bids(100).nearest_upset() else panic("there is one")
  expect upset.winners == ["i9"] and upset.moved.to_float().to_fixed(10) == "0.0500141935"
}

test "and so is their report" {
  lines = ten_bids(100).report(max_steps: 0)
  expect lines.size == 11 and lines[10].starts_with("Upset: i9 at ")
}
