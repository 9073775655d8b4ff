// Rounds weights to percentages that still add up to 100.

import big { Integer }
import ./weights { Weights }

// A percentage for each criterion, counted in units of its last decimal place. So with one place,
// 33.4% is 334 units.
pub type Percentages { pub readonly places: Size, pub readonly units: List<Integer> }

// Rounds each percentage down. What's left of the 100 goes, a unit each, to those that lost the
// most, and to the earlier of two that lost the same.
pub fn Percentages.new(weights: Weights, places: Size) -> Percentages {
  hundred = Integer.from_int(10).pow(places).mul_int(100)
  var units = List<Integer>(), losses = List<Integer>(), left = copy hundred
  for part in weights.parts {
    division = part.mul(hundred).div_rem_floor(weights.whole) else panic("the whole isn't 0")
    left = left.sub(division.quotient)
    units.push(division.quotient)
    losses.push(division.remainder)
  }

  // The sort is stable, so equal losses stay in the criteria's order.
  var order = List.filled_by(units.size, at => at)
  order.sort_with((a, b) => losses[a].compare(losses[b]) > 0)

  spare = left.to_int() else panic("each criterion lost less than a unit")
  for at in order[..spare] { units[at] = units[at].add_int(1) }

  Percentages { places, units }
}

// Returns the weights that these percentages are, when they're taken as exact.
pub fn Percentages.weights(self) -> Weights {
  Weights.from_big(@units) catch _ { panic("percentages add up to 100, and none is negative") }
}

// Returns each percentage in decimal, with all its places and no percent sign.
pub fn Percentages.decimals(self) -> List<Text> { @units.map(count => decimal_of(count, @places)) }

fn decimal_of(units: Integer, places: Size) -> Text {
  if places == 0 { return units.decimal() }

  digits = units.decimal().pad_start(places + 1, '0')
  point = digits.size - places
  "{digits[..point]}.{digits[point..]}"
}
