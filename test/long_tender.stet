// Scores a long table of measurements, whose points have no short common denominator, and checks
// the answers and the time that they take.

import rankings { Criterion, MeasuredItem, Scorecard, Weights }

fn main() {
  start = Clock.monotonic()
  card = Scorecard.from_measurements(
    [
      Criterion { name: "price", scale: :share_of_best(:lower) },
      Criterion { name: "upkeep", scale: :share_of_best(:lower) },
      Criterion { name: "quality", scale: :marks("100") },
    ],
    List.filled_by(200, at => item(at + 1)),
    Weights([1, 1, 1]),
  )

  check(card.leaders_at(card.current).join(" and "), "17")
  check("{card.totals_at(card.current)[16]}", "162460088383/1805333127")

  ranges = card.ranges()
  if ranges.any(range => range.extent is :partial(_)) { panic("a search didn't finish") }
  check("{ranges[0]}; {ranges[49]}; {ranges[99]}", "1: 1 to 197; 50: 14 to 62; 100: 100 to 198")

  upset = card.nearest_upset() else panic("no upset was found")
  check("{upset.moved}", "1120249553072239/18902312409067373")
  check(upset.winners.join(" and "), "10")
  if Clock.monotonic() - start >= 10s { panic("it took 10 seconds or more") }

  report = card.report(places: 1_000)
  check("{report.size}", "201")
  for at, range in ranges {
    check(report[at].cut_text(" at ").0, "{range.item}: best {range.best.rank}")
  }

  check(report[200].cut_text(" at ").0, "Upset: 10")
}

fn item(k: Int) -> MeasuredItem {
  (price, upkeep) = (pounds(100_000 + 701 * k), pounds(5_000 + 13 * (37 * k % 200)))
  MeasuredItem { name: "{k}", measurements: [price, upkeep, "{k * k % 101}"] }
}

fn pounds(pence: Int) -> Text { "{pence / 100}.{(pence % 100).zero_pad(2)}" }

fn check(found: Str, expected: Str) {
  if found != expected { panic("expected {expected}, but found {found}") }
}
