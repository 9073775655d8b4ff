// Random measurements and scales that several tests use.

import big { Integer }
import random
import rankings { Better, Criterion, MeasuredItem, Scale, Scorecard }
import ./cards

pub data Survey { criteria: List<Criterion>, items: List<MeasuredItem> }

// Few values make many ties, and close ones differ from those only past a float's reach.
pub type Spread = few | prices | close

// Every number is multiplied by `times` / 1000. The same seed otherwise draws the same numbers.
pub fn random_survey(
  seed: Int,
  item_count: Size,
  criterion_count: Size,
  spread: Spread,
  times: Int = 1_000,
) -> Survey {
  var drawer = Drawer { rng: random.new(seed), spread, times }
  criteria =
    List.filled_by(criterion_count, at => Criterion { name: "c{at}", scale: drawer.scale() })
  items = List.filled_by(item_count, at => {
    measurements = criteria.map(criterion => drawer.measurement(criterion.scale))
    MeasuredItem { name: "i{at}", measurements }
  })

  Survey { criteria, items }
}

// The scorecard has random weights and limits.
pub fn Survey.card(self, seed: Int) -> Scorecard {
  other = cards.random_card(seed, 0, @criteria.size, :coarse)
  Scorecard.from_measurements(@criteria, @items, other.current, other.limits)
}

pub fn measured_card(
  seed: Int,
  item_count: Size,
  criterion_count: Size,
  spread: Spread,
) -> Scorecard {
  random_survey(seed, item_count, criterion_count, spread).card(seed)
}

type Drawer { rng: random.Rng, spread: Spread, times: Int }

fn Drawer.scale(edit self) -> Scale {
  better = Better.all[@rng.below(2)]
  match @rng.below(6) {
    0 => :as_given
    1 => :marks(@number(5, 6))
    2 => :anchored(@number(-2, -1), @number(1, 2))
    3 => :anchored(@number(2, 3), @number(-1, 0))
    4 => :share_of_best(better)
    else => :worst_to_best(better)
  }
}

fn Drawer.measurement(edit self, scale: Scale) -> Text {
  match scale {
    :share_of_best(:lower) => @number(1, 4)
    :marks(_) | :share_of_best(:higher) => @number(0, 3)
    :as_given | :anchored(_, _) | :worst_to_best(_) => @number(-2, 2)
  }
}

// Returns a number from `low` to below `high` + 1, sometimes with a spare 0 at its end.
fn Drawer.number(edit self, low: Int, high: Int) -> Text {
  (places, extra) = match @spread {
    :few => (0, 0)
    :prices => (2, @rng.below(100))
    :close => (40, @rng.below(3))
  }

  units = Integer.from_int(10).pow(Size(places)).mul_int(low + @rng.below(high - low + 1))
  value = units.add_int(extra).mul_int(@times)
  digits = "{value.abs()}".pad_start(places + 4, '0')
  point = digits.size - places - 3
  sign = if value.sign() < 0 { "-" } else { "" }
  "{sign}{digits[..point]}.{digits[point..]}{"0".repeat(@rng.below(2))}"
}
