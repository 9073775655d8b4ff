// How much does the choice of a supplier depend on the weights that somebody chose?

import rankings { Item, Limit, Scorecard, Weights }

fn main() {
  card = Scorecard(
    criteria: ["quality", "price", "delivery"],
    items: [
      // A higher score is always better, so a cheap supplier scores well on price.
      Item { name: "Alder", scores: [90, 55, 70] },
      Item { name: "Birch", scores: [70, 85, 60] },
      Item { name: "Cedar", scores: [65, 60, 95] },
      Item { name: "Dogwood", scores: [60, 80, 55] },
    ],
    current: Weights([50, 30, 20]),
    limits: [Limit.at_least_as_much("quality", "price"), Limit.at_least("price", 20, out_of: 100)],
  )

  // A range prints with a mark if it's partial.
  for range in card.ranges() {
    Console.print("{range} (best at {range.best.weights}; worst at {range.worst.weights})")
  }

  Console.print("{card.leaders_at(card.current).join(" and ")} leads at {card.current}.")
  if card.nearest_upset() is some(upset) {
    Console.print("Moving {upset.moved} of the weight, to {upset.tipping_point}, makes it a tie.")
    Console.print("{upset.winners.join(" and ")} wins just past that, at {upset.weights}.")
  } else {
    Console.print("No permitted weights change that.")
  }
}
