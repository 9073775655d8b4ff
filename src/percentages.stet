// Rounds weights to percentages that still add up to 100.

import big { Integer }
import ./decimal_text { is_decimal, value_of }
import ./rational { Rational }
import ./weights { Weights }

part proofs/percentages

// A percentage for each criterion, counted in units of its last decimal place. So with one place,
// 33.4% is 334 units.
pub type Percentages { pub readonly places: Size, pub readonly units: List<Integer> }
  claim every count in @units { count.value() >= 0 }
  claim @units.sum(count => count.value()) == units_in_all(@places)

pub spec fn units_in_all(places: Int) -> Int { 100 * big.power(10, places) }

// Rounds each percentage down. What's left of the 100 goes, a unit each, to those that lost the
// most, and to the earlier of two that lost the same.
pub fn Percentages.new(weights: Weights, places: Size) -> Percentages {
  claim result.places == places, result.units.size == weights.parts.size

  // No percentage is out by as much as a unit. So one that fits the places, such as 0, is exact.
  claim every at in 0..weights.parts.size {
    -weights.whole.value() < excess(result, weights, at) < weights.whole.value()
  }

  // Rounding down would have cost one that went up more than it cost any other, or as much as it
  // cost a later one.
  claim every up in 0..weights.parts.size {
    every down in 0..weights.parts.size {
      (gain, loss) = (excess(result, weights, up), -excess(result, weights, down))
      spared = weights.whole.value() - gain
      if gain > 0 and loss >= 0 { spared > loss or (spared == loss and up < down) }
    }
  }

  hundred = Integer.from_int(10).pow(places).mul_int(100)
  var units = List<Integer>(), losses = List<Integer>(), left = copy hundred
  for at, part in weights.parts {
    invariant units.size == at, losses.size == at
    invariant left.value() == hundred.value() - units.sum(count => count.value())
    invariant units.sum(count => count.value()) * weights.whole.value()
        + losses.sum(loss => loss.value())
      == weights.parts[..at].sum(each => each.value()) * hundred.value()
    invariant every done in 0..at {
      units[done].value() >= 0
        and 0 <= losses[done].value() < weights.whole.value()
        and units[done].value() * weights.whole.value() + losses[done].value()
          == weights.parts[done].value() * hundred.value()
    }

    division = part.mul(hundred).div_rem_floor(weights.whole) else panic("the whole isn't 0")
    left = left.sub(division.quotient)
    units.push(division.quotient)
    losses.push(division.remainder)
  }

  // The sort is stable, so equal losses stay in the criteria's order.
  var order = List.filled_by(units.size, at => at)
  order.sort_with((a, b) => losses[a].compare(losses[b]) > 0)
  spec lost = losses.map(loss => loss.value())
  prove is_by_loss(order, lost)

  spare = left.to_int() else panic("each criterion lost less than a unit")

  // The spare units are just what was lost in all.
  prove lost.sum() == spare * weights.whole.value()
  proof only_losers_gain(order, lost, spare, weights.whole.value())
  spec floors = units
  for done, at in order[..spare] {
    invariant units.sum(count => count.value()) == floors.sum(count => count.value()) + done
    invariant every k in 0..units.size {
      units[k].value() == floors[k].value() + Int(order[..done].has(k))
    }

    units[at] = units[at].add_int(1)
  }

  rounded = Percentages { places, units }
  proof first_lost_most(order, lost, spare)
  prove every at in 0..lost.size {
    excess(rounded, weights, at)
      == if order[..spare].has(at) { weights.whole.value() - lost[at] } else { -lost[at] }
  }

  rounded
}

// How far a percentage is above its exact weight, where `weights.whole` stands for one unit.
spec fn excess(percentages: Percentages, weights: Weights, at: Int) -> Int {
  if percentages.units.get(at) is some(count) and weights.parts.get(at) is some(part) {
    count.value() * weights.whole.value() - part.value() * units_in_all(percentages.places)
  } else {
    0
  }
}

pub spec fn Percentages.are_exactly(self, weights: Weights) -> Bool {
  weights.parts.size == @units.size
    and every at, count in @units { weights.has_share(at, count.value(), units_in_all(@places)) }
}

// Returns the weights that these percentages are, when they're taken as exact.
pub fn Percentages.weights(self) -> Weights {
  claim @are_exactly(result)

  Weights.from_big(@units) catch _ { panic("percentages add up to 100, and none is negative") }
}

// Returns each percentage in decimal, with all its places and no percent sign.
pub fn Percentages.decimals(self) -> List<Text> {
  claim result.size == @units.size
  claim every at, count in @units { spells(result[at], count.value(), @places) }

  @units.map(count => decimal_of(count, @places))
}

// Read as a measurement would be, the text has exactly this many places, and this many units.
spec fn spells(text: Str, units: Int, places: Int) -> Bool {
  is_decimal(text) and value_of(text) == Rational { top: units, bottom: big.power(10, places) }
}

fn decimal_of(units: Integer, places: Size) -> Text {
  proved require units.value() >= 0
  claim spells(result, units.value(), places)

  proof decimal_back(units.value())
  if places == 0 { return units.decimal() }

  digits = units.decimal().pad_start(places + 1, '0')
  point = digits.size - places
  spec plain = decimal(units.value())
  prove digits == repeated_byte('0', places + 1 - plain.char_count()) + plain
  proof zeros_add_nothing(places + 1 - plain.char_count(), plain)
  prove value_of_digits(digits, 10) == units.value()
  prove every c in digits.bytes { '0' <= c <= '9' }
  proof digits_join(digits.bytes[..point], digits.bytes[point..])
  "{digits[..point]}.{digits[point..]}"
}
