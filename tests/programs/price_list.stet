// Ten bids price 200 lines, and each line's weight may move by half either way. This checks and
// times the nearest upset and the report. test/price_list.sh builds it and runs it.

import rankings { Criterion, Limit, MeasuredItem, Scorecard, Weights }

fn main() {
  names = List.filled_by(200, at => "c{at}")
  card = Scorecard.from_measurements(
    names.map(name => Criterion { name, scale: :share_of_best(:lower) }),
    List.filled_by(10, at => bid(at, names.size)),
    Weights(names.map(_ => 1)),
    names.flat_map(name => [Limit.at_least(name, 1, 400), Limit.at_most(name, 3, 400)]),
  )

  start = Clock.monotonic()
  check(card.leaders_at(card.current).join(" and "), "i2")
  upset = card.nearest_upset() else panic("no upset was found")
  check(upset.winners.join(" and "), "i0")
  check(upset.moved.to_float().to_fixed(10), "0.0252216569")
  Console.print("upset: {(Clock.monotonic() - start).ms()} ms")

  report_start = Clock.monotonic()
  check(card.report()[10].cut_text(" at ").0, "Upset: i0")
  Console.print("report: {(Clock.monotonic() - report_start).ms()} ms")
}

fn bid(i: Int, line_count: Size) -> MeasuredItem {
  measurements = List.filled_by(line_count, k => {
    "{10_000 + (7_919 * (i + 1) * (k + 1) + 104_729 * i * i + 1_009 * k * k) % 10_007}"
  })

  MeasuredItem { name: "i{i}", measurements }
}

fn check(found: Str, expected: Str) {
  if found != expected { panic("expected {expected}, but found {found}") }
}
