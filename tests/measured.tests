// Worked examples of scorecards that are made from measurements.

import rankings { Criterion, Limit, MeasuredItem, MeasurementError, Scale, Scorecard, Weights }
import ./answers { moved_text, ranges_text }

fn item(name: Str, measurements: [Str]) -> MeasuredItem {
  MeasuredItem { name, measurements: measurements.map(text => "{text}") }
}

fn equally_weighted(scales: [Scale], items: [MeasuredItem]) -> Scorecard {
  criteria = List.filled_by(scales.size, at => Criterion { name: "c{at}", scale: scales[at] })
  Scorecard.from_measurements(criteria, items, Weights(scales.map(_ => 1)))
}

fn points(card: Scorecard) -> Text { card.points().map(row => "{row}").join(" ") }
fn totals(card: Scorecard) -> Text { "{card.totals_at(card.current)}" }

fn bids() -> List<MeasuredItem> {
  [
    item("Alder", ["125000.00", "8.5", "30"]),
    item("Birch", ["100000", "7", "40"]),
    item("Cedar", ["150000", "9", "15"]),
    item("Dogwood", ["128000", "6", "70"]),
  ]
}

fn tender(items: [MeasuredItem], top_mark: Str = "10", slowest: Str = "60") -> Scorecard {
  Scorecard.from_measurements(
    [
      Criterion { name: "price", scale: :share_of_best(:lower) },
      Criterion { name: "quality", scale: :marks(top_mark) },
      Criterion { name: "days", scale: :anchored(zero: slowest, hundred: "20") },
    ],
    items,
    Weights([40, 50, 10]),
    [Limit.at_least("price", 30, out_of: 100), Limit.at_least("quality", 30, out_of: 100)],
  )
}

fn tender_with(own: Int, at: Int, text: Str) -> Scorecard {
  var items = bids()
  items[own].measurements[at] = text
  tender(items)
}

test "a tender is scored exactly" {
  card = tender(bids())
  expect card.items.map(bid => bid.name) == ["Alder", "Birch", "Cedar", "Dogwood"]
  expect points(card) == "[80, 85, 75] [100, 70, 50] [200/3, 90, 100] [625/8, 60, 0]"
  expect totals(card) == "[82, 80, 245/3, 245/4]"
  expect card.ranks_at(card.current) == [1, 3, 2, 4]
  expect ranges_text(card.ranges())
    == "Alder: 1 to 3; Birch: 1 to 3; Cedar: 1 to 3; Dogwood: 4 to 4"

  upset = card.nearest_upset() else panic("there is one")
  expect "{upset.moved}" == "1/115" and "{upset.tipping_point}" == "9/23, 1/2, 5/46"
  expect upset.winners == ["Cedar"]
}

test "prices in pence give the same answers" {
  var items = bids()
  for own, price in ["12500000", "10000000", "15000000", "12800000"] {
    items[own].measurements[0] = price
  }

  (pence, pounds) = (tender(items), tender(bids()))
  expect pence.points() == pounds.points() and totals(pence) == totals(pounds)
  expect pence.ranges() == pounds.ranges() and pence.nearest_upset() == pounds.nearest_upset()
}

test "an exact tie is kept, and the least difference breaks it" {
  scales: List<Scale> = [:share_of_best(:lower), :marks("3")]
  tied = equally_weighted(scales, [item("A", ["100", "1"]), item("B", ["300", "3"])])
  expect totals(tied) == "[200/3, 200/3]" and tied.leaders_at(tied.current) == ["A", "B"]
  expect moved_text(tied) == "0"

  dearer = item("B", ["300.000000000000000000000001", "3"])
  card = equally_weighted(scales, [item("A", ["100", "1"]), dearer])
  expect card.leaders_at(card.current) == ["A"]
  expect moved_text(card) == "1/2400000000000000000000000010"
}

test "worst to best, a share of the highest and as given are scored exactly" {
  lower = Scale.worst_to_best(:lower)
  card = equally_weighted(
    [:worst_to_best(:higher), lower, lower, :share_of_best(:higher), :as_given],
    [
      item("A", ["-2.5", "12", "9", "0", "0.1"]),
      item("B", ["0", "18", "9.0", "30", "-0.25"]),
      item("C", ["5", "30", "9.00", "45", "0"]),
    ],
  )
  expect points(card)
    == "[0, 100, 100, 0, 1/10] [100/3, 200/3, 100, 200/3, -1/4] [100, 0, 100, 100, 0]"
  expect totals(card) == "[2001/50, 3197/60, 60]" and card.leaders_at(card.current) == ["C"]
  expect ranges_text(card.ranges()) == "A: 1 to 3; B: 1 to 3; C: 1 to 3"
    and moved_text(card) == "403/8000"
}

test "beyond the anchors, a worse item ties with its better" {
  card = equally_weighted(
    [:anchored("60", "20"), :anchored("99", "99.9")],
    [item("A", ["10", "99.99"]), item("B", ["15", "99.95"]), item("C", ["50", "99.3"])],
  )
  expect points(card) == "[100, 100] [100, 100] [25, 100/3]"
  expect ranges_text(card.ranges()) == "A: 1 to 1; B: 1 to 1; C: 3 to 3"
    and moved_text(card) == "safe"
}

test "a rival that can only draw level has a best rank of 1, and is no upset" {
  card =
    equally_weighted([:marks("3"), :as_given], [item("A", ["1", "0.5"]), item("B", ["1.0", "0.4"])])
  expect ranges_text(card.ranges()) == "A: 1 to 1; B: 1 to 2" and moved_text(card) == "safe"
}

test "a bad measurement is refused, naming its item and criterion" {
  for text in ["", "1,250", "1e3", ".5", "5.", "+5", " 5", "-"] {
    expect tender_with(1, 0, text) fails :bad_measurement("Birch", "price", :not_a_decimal)
  }

  for text in ["0", "-0.00", "-1"] {
    expect tender_with(1, 0, text) fails :bad_measurement("Birch", "price", :not_above_zero)
  }

  expect tender_with(2, 1, "10.01") fails :bad_measurement("Cedar", "quality", :above_top_mark)
  expect tender_with(2, 1, "-0.5") fails :bad_measurement("Cedar", "quality", :negative)
  expect "{tender_with(2, 1, "0").points()[2][1]}" == "0"
  expect "{tender_with(2, 1, "10.0").points()[2][1]}" == "100"
}

test "a bad scale is refused, naming its criterion, even with no items" {
  items = each(bids(), [])
  expect tender(items, top_mark: "0") fails :bad_scale("quality", :not_above_zero)
  expect tender(items, top_mark: "ten") fails :bad_scale("quality", :not_a_decimal)
  expect tender(items, slowest: "20.0") fails :bad_scale("days", :equal_anchors)
}

test "an error's message names the item and the criterion" {
  expect "{MeasurementError.bad_measurement("Birch", "price", :not_a_decimal)}"
    == "Birch's measurement for price isn't a plain decimal number"
  expect "{MeasurementError.bad_scale("days", :equal_anchors)}"
    == "a number in the scale for days is the same as the other anchor"
}

test "a scorecard of measurements has to fit together like any other" {
  expect tender([item("Alder", ["125000.00", "8.5"])]) fails :wrong_score_count("Alder")
  expect tender([item("Alder", ["1", "1", "1", "1"])]) fails :wrong_score_count("Alder")
  expect tender(bids() + bids()) fails :repeated_item("Alder")

  (x, one) = (Criterion { name: "x", scale: :as_given }, Weights([1]))
  expect Scorecard.from_measurements([x, x], [], Weights([1, 1])) fails :repeated_criterion("x")
  expect Scorecard.from_measurements([], [], one) fails :wrong_weight_count
  expect Scorecard.from_measurements([x], [], one, [
    Limit.at_most("y", 1, 2),
  ]) fails :unknown_criterion("y")
  expect Scorecard.from_measurements([x], [], one, [Limit.at_most("x", 1, 2)]) fails :limit_broken(
    0
  )
}

test "several faults are reported one at a time, in order" {
  var criteria: List<Criterion> = [
    Criterion { name: "price", scale: :share_of_best(:lower) },
    Criterion { name: "quality", scale: :marks("0") },
  ]
  var items: List<MeasuredItem> = [item("A", ["100", "11"]), item("B", ["0", "-1"])]
  expect first_fault(criteria, items, [1, 1, 1]) == "there isn't one weight for each criterion"
  expect first_fault(criteria, items, [1, 1]) == "B's measurement for price isn't above 0"

  items[1].measurements[0] = "80"
  expect first_fault(criteria, items, [1, 1]) == "a number in the scale for quality isn't above 0"

  criteria[1].scale = :marks("10")
  expect first_fault(criteria, items, [1, 1]) == "A's measurement for quality is above the top mark"

  items[0].measurements[1] = "9"
  expect first_fault(criteria, items, [1, 1]) == "B's measurement for quality is below 0"

  items[1].measurements[1] = "7"
  card = Scorecard.from_measurements(criteria, items, Weights([1, 1]))
  expect points(card) == "[80, 90] [100, 70]"
  expect card.items.map(bid => bid.scores.size) == [0, 0]
}

fn first_fault(criteria: [Criterion], items: [MeasuredItem], proportions: [Int]) -> Text {
  _ = Scorecard.from_measurements(criteria, items, Weights(proportions)) catch e { return "{e}" }
  panic("the scorecard is refused")
}

test "a tender may have no items" {
  card = tender([])
  expect ranges_text(card.ranges()) == "" and moved_text(card) == "safe"
  expect points(card) == "" and totals(card) == "[]"
}

test "no answer is rounded, however long and close the measurements are" {
  // The third item only leads within about 10^-6000 of equal weights.
  zeros = "0".repeat(6_000)
  card = Scorecard.from_measurements(
    [Criterion { name: "x", scale: :as_given }, Criterion { name: "y", scale: :as_given }],
    [item("A", ["0", "2"]), item("B", ["2", "0"]), item("C", ["1", "1.{zeros}1"])],
    Weights([1, 3]),
  )
  expect ranges_text(card.ranges()) == "A: 1 to 3; B: 1 to 3; C: 1 to 2"
  expect card.nearest_upset()?.winners == some(["C"])
}

test "on a scale that goes by the items, other items can change two items' order" {
  scales: List<Scale> = [each(Scale.share_of_best(:lower), :worst_to_best(:lower)), :marks("10")]
  pair: List<MeasuredItem> = [item("A", ["100", "5"]), item("B", ["150", "8"])]
  card = equally_weighted(scales, pair)
  joined = equally_weighted(scales, pair + [item("C", ["1", "0"]), item("D", ["999", "0"])])
  expect card.ranks_at(card.current) == [1, 2]

  ranks = joined.ranks_at(joined.current)
  expect ranks[1] < ranks[0]
}

test "a tender's report gives its weights as percentages" {
  card = tender(bids())
  expect card.report().join("\n") == """
    Alder: best 1 at price 40.0%, quality 50.0%, days 10.0%; worst 3 at price 49.0%, quality 30.0%, days 21.0%
    Birch: best 1 at price 70.0%, quality 30.0%, days 0.0%; worst 3 at price 40.0%, quality 50.0%, days 10.0%
    Cedar: best 1 at price 30.0%, quality 30.0%, days 40.0%; worst 3 at price 70.0%, quality 30.0%, days 0.0%
    Dogwood: best 4 at price 40.0%, quality 50.0%, days 10.0%; worst 4 at price 40.0%, quality 50.0%, days 10.0%
    Upset: Cedar at price 39.1%, quality 50.0%, days 10.9%
    """

  expect card.report(places: 0)[4] == "Upset: Cedar at price 39%, quality 50%, days 11%"
  expect card.report(places: 3)[4] == "Upset: Cedar at price 39.121%, quality 49.980%, days 10.899%"
}
