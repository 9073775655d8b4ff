part of scorecard

// Returns a line for each item's range, in the items' order, and then one for the nearest upset.
// `max_steps` limits the searches as it does for `ranges`, and percentages have `places` decimal
// places. Where they would break a limit, or give another rank or other winners, that list has up
// to six more, or failing that the exact weights too. A name is quoted if it could pass for the
// report's own words.
pub fn Scorecard.report(self, max_steps: Size = default_max_steps, places: Size = 1) -> List<Text> {
  claim result.size == @rows.size + 1

  var lines = List<Text>()
  for at, range in @ranges(max_steps) { lines.push(@range_line(at, range, places)) }

  lines.push(@upset_line(@nearest_upset(), places))
  lines
}

fn Scorecard.range_line(self, at: Int, range: Range, places: Size) -> Text {
  proved require 0 <= at < @rows.size, @gives(range.best, @rows[at]), @gives(range.worst, @rows[at])

  best = @write_listing(@choose_for_rank(at, range.best, places))
  worst = @write_listing(@choose_for_rank(at, range.worst, places))
  "{write_name(range.item)}: best {range.best.rank} at {best}; worst {range.worst.rank} at {worst}"
    + range.extent.mark()
}

fn Scorecard.upset_line(self, nearest: Upset?, places: Size) -> Text {
  proved require if nearest is some(found) { @crowns(found.weights, found.winners) }

  upset = nearest else return "Upset: none"
  winners = upset.winners.map(name => write_name(name)).join(" and ")
  "Upset: {winners} at {@write_listing(@choose_for_upset(upset, places))}"
}

// The weights that one of a report's lists gives. If no percentages would do, it needs fractions,
// and its percentages are only "about" the weights.
type Listing { weights: Weights, percentages: Percentages, needs_fractions: Bool }
  claim @needs_fractions or @percentages.are_exactly(@weights)

const most_extra_places = 6

// Rounds the weights to the fewest places at which they still hold, from `places` up. If none will
// do, it keeps them exact.
fn choose_shortest(exact: Weights, places: Size, holds: fn(Weights) -> Bool) -> Listing {
  for tried in places..=places + most_extra_places {
    percentages = Percentages(exact, tried)
    weights = percentages.weights()
    if holds(weights) {
      return Listing { weights, percentages, needs_fractions: false }
    }
  }

  Listing { weights: exact, percentages: Percentages(exact, places), needs_fractions: true }
}

// Chooses weights that give the placing's rank to the item at this position.
fn Scorecard.choose_for_rank(self, at: Int, placing: Placing, places: Size) -> Listing {
  proved require 0 <= at < @rows.size, @gives(placing, @rows[at])
  claim @gives(Placing { rank: placing.rank, weights: result.weights }, @rows[at])

  choose_shortest(placing.weights, places, near => {
    @permits(near) and ranking.rank_at(at, @rows, near) == placing.rank
  })
}

// Chooses weights that crown the upset's winners.
fn Scorecard.choose_for_upset(self, upset: Upset, places: Size) -> Listing {
  proved require @crowns(upset.weights, upset.winners)
  claim @crowns(result.weights, upset.winners)

  choose_shortest(upset.weights, places, near => {
    @permits(near) and @unseats_a_leader(near) and @leaders_at(near) == upset.winners
  })
}

// The weights are permitted, and just these items rank first there, in place of a current leader.
spec fn Scorecard.crowns(self, weights: Weights, winners: [Text]) -> Bool {
  is_permitted(weights, @criteria, @limits)
    and winners == leaders_of(@rows, weights)
    and @is_upset_by(weights)
}

fn Scorecard.write_listing(self, listing: Listing) -> Text {
  percentages = @write_amounts(listing.percentages.decimals().map(number => "{number}%"))
  if not listing.needs_fractions { return percentages }

  fractions = @write_amounts(listing.weights.fractions().map(weight => "{weight}"))
  "{fractions} (about {percentages})"
}

// Puts each criterion's name before its amount.
fn Scorecard.write_amounts(self, amounts: [Text]) -> Text {
  List.filled_by(@criteria.size, at => "{write_name(@criteria[at])} {amounts[at]}").join(", ")
}
