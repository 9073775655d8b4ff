// Times the searches on a random scorecard, in which the first criterion counts at least as much as
// the second.

import random
import rankings { Item, Limit, Scorecard, Weights }

fn random_card(item_count: Size, criterion_count: Size, top_score: Size) -> Scorecard {
  var rng = random.new(1)
  criteria = List.filled_by(criterion_count, at => "c{at}")
  items = List.filled_by(item_count, at => {
    Item { name: "i{at}", scores: criteria.map(_ => rng.below(top_score + 1)) }
  })

  limit = Limit.at_least_as_much("c0", "c1")
  Scorecard(criteria, items, Weights(criteria.map(_ => 1)), [limit])
}

fn main() -> u8 {
  numbers = Env.args().filter_map(arg => Size.of(try arg.to_int()))
  [item_count, criterion_count, top_score, ..] = numbers else {
    Log.line("usage: bench ITEMS CRITERIA TOP_SCORE [MAX_STEPS]")
    return 2
  }

  card = random_card(item_count, criterion_count, top_score)
  start = Clock.monotonic()
  ranges = card.ranges(numbers.get(3) else rankings.default_max_steps)
  took = Clock.monotonic() - start

  partial = ranges.count(range => range.extent is :partial(_))
  width = ranges.sum(range => range.worst.rank - range.best.rank)
  doubt = ranges.sum(range => match range.extent {
    :complete => 0
    :partial(bounds) => range.best.rank - bounds.best + bounds.worst - range.worst.rank
  })

  Console.print("ranges: {took.ms()} ms, {partial} partial, {width} ranks wide, {doubt} in doubt")

  upset_start = Clock.monotonic()
  moved = card.nearest_upset().map(upset => "{upset.moved}") else "none"
  Console.print("upset: {(Clock.monotonic() - upset_start).ms()} ms, moving {moved}")
  0
}
