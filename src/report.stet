part of scorecard

// Returns a line for each item's range, in the items' order, and then one for the nearest upset.
// `max_steps` limits the searches as it does for `ranges`, and percentages have `places` decimal
// places. Where they would break a limit, or give another rank or other winners, that list has up
// to six more, or failing that the exact weights too. A name is quoted if it could pass for the
// report's own words.
pub fn Scorecard.report(self, max_steps: Size = default_max_steps, places: Size = 1) -> List<Text> {
  claim result.size == @rows.size + 1

  var lines = List<Text>()
  for at, range in @ranges(max_steps) { lines.push(@range_line(at, range, places)) }

  lines.push(@upset_line(@nearest_upset(), places))
  lines
}

fn Scorecard.range_line(self, at: Int, range: Range, places: Size) -> Text {
  proved require 0 <= at < @rows.size, @gives(range.best, @rows[at]), @gives(range.worst, @rows[at])

  best = @listed(@listing_for_rank(at, range.best, places))
  worst = @listed(@listing_for_rank(at, range.worst, places))
  "{written(range.item)}: best {range.best.rank} at {best}; worst {range.worst.rank} at {worst}"
    + range.extent.mark()
}

fn Scorecard.upset_line(self, nearest: Upset?, places: Size) -> Text {
  proved require if nearest is some(found) { @crowns(found.weights, found.winners) }

  upset = nearest else return "Upset: none"
  winners = upset.winners.map(name => written(name)).join(" and ")
  "Upset: {winners} at {@listed(@listing_for_upset(upset, places))}"
}

// The weights that a list gives, and the places in its percentages.
type Listing { weights: Weights, places: Size }

const most_extra_places = 6

// Rounds the weights to the fewest places at which they still hold, from `places` up. If none will
// do, it keeps them exact.
fn shortest_listing(exact: Weights, places: Size, holds: fn(Weights) -> Bool) -> Listing {
  for tried in places..=places + most_extra_places {
    near = Percentages(exact, tried).weights()
    if holds(near) { return Listing { weights: near, places: tried } }
  }

  Listing { weights: exact, places }
}

// Lists weights that give the placing's rank to the item at this position.
fn Scorecard.listing_for_rank(self, at: Int, placing: Placing, places: Size) -> Listing {
  proved require 0 <= at < @rows.size, @gives(placing, @rows[at])
  claim @gives(Placing { rank: placing.rank, weights: result.weights }, @rows[at])

  shortest_listing(placing.weights, places, near => {
    @permits(near) and ranking.rank_at(at, @rows, near) == placing.rank
  })
}

// Lists weights that crown the upset's winners.
fn Scorecard.listing_for_upset(self, upset: Upset, places: Size) -> Listing {
  proved require @crowns(upset.weights, upset.winners)
  claim @crowns(result.weights, upset.winners)

  shortest_listing(upset.weights, places, near => {
    @permits(near) and @unseats_a_leader(near) and @leaders_at(near) == upset.winners
  })
}

// The weights are permitted, and just these items rank first there, in place of a current leader.
spec fn Scorecard.crowns(self, weights: Weights, winners: [Text]) -> Bool {
  is_permitted(weights, @criteria, @limits)
    and winners == leaders_of(@rows, @rows, weights)
    and @is_upset_by(weights)
}

// Writes exactly these weights: as percentages if they fit in the places, or else as fractions.
fn Scorecard.listed(self, listing: Listing) -> Text {
  Listing { weights, places } = listing
  percentages = Percentages(weights, places)
  rounded_list = @labeled(percentages.decimals().map(number => "{number}%"))
  if percentages.weights() == weights { return rounded_list }

  "{@labeled(weights.fractions().map(weight => "{weight}"))} (about {rounded_list})"
}

fn Scorecard.labeled(self, amounts: [Text]) -> Text {
  List.filled_by(@criteria.size, at => "{written(@criteria[at])} {amounts[at]}").join(", ")
}
