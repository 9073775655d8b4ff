import rankings { Item, Limit, Scorecard, Weights }
import ./cards { card_of }

test "a scorecard ranks its items at any weights" {
  card = card_of([[9, 1], [5, 6], [1, 9]], [1, 1])
  expect card.ranks_at(card.current) == [2, 1, 2]
  expect card.ranks_at(Weights([1, 0])) == [1, 2, 3]
}

test "whole scores have exact points and totals" {
  card = card_of([[90, 55, 70], [70, 85, 60], [65, 60, 95], [60, 80, 55]], [50, 30, 20])
  expect "{card.points()[0]}" == "[90, 55, 70]"
  expect "{card.totals_at(card.current)}" == "[151/2, 145/2, 139/2, 65]"
  expect "{card.totals_at(Weights([0, 1, 2]))}" == "[65, 205/3, 250/3, 190/3]"
}

test "weights are permitted only if they obey every limit" {
  card = card_of([], [1, 1], [Limit.at_least_as_much("c0", "c1"), Limit.at_most("c0", 3, 4)])
  expect card.permits(Weights([3, 1]))
  expect not card.permits(Weights([1, 2])) and not card.permits(Weights([4, 1]))
  expect not card.permits(Weights([1, 1, 0]))
}

test "a scorecard that doesn't fit together is refused" {
  item = Item { name: "a", scores: [1] }
  expect Scorecard(["x", "x"], [], Weights([1, 1])) fails :repeated_criterion("x")
  expect Scorecard(["x"], [item, item], Weights([1])) fails :repeated_item("a")
  expect Scorecard(["x", "y"], [item], Weights([1, 1])) fails :wrong_score_count("a")
  expect Scorecard(["x"], [item], Weights([1, 1])) fails :wrong_weight_count
  expect Scorecard([], [], Weights([1])) fails :wrong_weight_count
}

test "a limit has to name a criterion, and hold at the current weights" {
  half = Limit.at_least("c0", 1, 2)
  expect card_of([], [1, 1], [Limit.at_most("cost", 1, 2)]) fails :unknown_criterion("cost")
  expect card_of([], [1, 1], [half, Limit.at_least("c1", 2, 3)]) fails :limit_broken(1)
}

fn refusal(criteria: [Text], items: [Item], proportions: [Int], limits: [Limit] = []) -> Text {
  _ = Scorecard(criteria, items, Weights(proportions), limits) catch e { return "{e}" }
  panic("the scorecard is refused")
}

test "a refused scorecard's message says what's wrong" {
  item = Item { name: "A", scores: [1] }
  expect refusal(["x", "x"], [], [1, 1]) == "two criteria are named x"
  expect refusal(["x"], [item, item], [1]) == "two items are named A"
  expect refusal(["x", "y"], [item], [1, 1]) == "A doesn't have one score for each criterion"
  expect refusal(["x"], [item], [1, 1]) == "there isn't one weight for each criterion"
  expect refusal(["x"], [item], [1], [Limit.at_most("cost", 1, 2)])
    == "a limit names cost, which isn't a criterion"
  expect refusal(["x", "y"], [], [1, 1], [Limit.at_least("x", 1, 2), Limit.at_least("y", 2, 3)])
    == "the current weights break the limit at position 1"
  expect refusal(["x", "y"], [], [2, -1]) == "a weight is negative"
  expect refusal(["x", "y"], [], [0, 0]) == "at least one weight has to be above 0"
}

test "names that differ only by case are different criteria" {
  card = Scorecard(["Price", "price"], [], Weights([3, 1]), [Limit.at_most("price", 1, 4)])
  expect card.permits(Weights([1, 0])) and not card.permits(Weights([0, 1]))
}

test "scorecards can be compared, and used as keys" {
  (card, other) = (card_of([[1, 2]], [1, 1]), card_of([[2, 1]], [1, 1]))
  expect card == card_of([[1, 2]], [1, 1]) and card != other
  expect Set.of([card, other, card]).size == 2
}
