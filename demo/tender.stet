// Scores a tender from the bids as they were written, and prints the award report.

import rankings { Criterion, Limit, MeasuredItem, Scorecard, Weights }

fn main() {
  card = Scorecard.from_measurements(
    criteria: [
      Criterion { name: "price", scale: :share_of_best(:lower) },
      Criterion { name: "quality", scale: :marks(top: "10") },
      Criterion { name: "days", scale: :anchored(zero: "60", hundred: "20") },
    ],
    items: [
      MeasuredItem { name: "Alder", measurements: ["125000.00", "8.5", "30"] },
      MeasuredItem { name: "Birch", measurements: ["100000", "7", "40"] },
      MeasuredItem { name: "Cedar", measurements: ["150000", "9", "15"] },
      MeasuredItem { name: "Dogwood", measurements: ["128000", "6", "70"] },
    ],
    current: Weights([40, 50, 10]),
    limits: [Limit.at_least("price", 30, out_of: 100), Limit.at_least("quality", 30, out_of: 100)],
  )

  (points, totals) = (card.points(), card.totals_at(card.current))
  for at, range in card.ranges() {
    Console.print("{range}, with points {points[at]} and a total of {totals[at]}")
  }

  if card.nearest_upset() is some(upset) {
    Console.print("{upset.winners.join(" and ")} wins just past {upset.tipping_point}")
  }

  for line in card.report() { Console.print(line) }
}
