// Checks points against a plain account of the scales, and against the rules that they all keep.

import big { Integer }
import rankings { Fraction, Scale }
import ./surveys { Spread, Survey, random_survey }

// The model writes every number as a whole count of this unit.
const places = 50

fn units(text: Str) -> Integer {
  (before, after) = text.cut('.')
  Integer.parse_decimal("{before}{(after else "").pad_end(places, '0')}") else panic("it's valid")
}

fn percent(part: Integer, all: Integer) -> Fraction {
  Fraction(part.mul_int(100 * all.sign()), all.abs())
}

fn model_points(scale: Scale, own: Integer, column: [Integer]) -> Fraction {
  var sorted = copy column
  sorted.sort_with((a, b) => a.compare(b) < 0)
  (lowest, highest, one) = (sorted[0], sorted[sorted.size - 1], Integer.from_int(1))
  match scale {
    :as_given => Fraction(own, Integer.from_int(10).pow(places))
    :marks(top) => percent(own, units(top))
    :anchored(zero, hundred) => {
      var three = [units(zero), own, units(hundred)]
      three.sort_with((a, b) => a.compare(b) < 0)
      percent(three[1].sub(units(zero)), units(hundred).sub(units(zero)))
    }
    :share_of_best(:lower) => percent(lowest, own)
    :share_of_best(:higher) if column.all(other => other.is_zero()) => percent(one, one)
    :share_of_best(:higher) => percent(own, highest)
    :worst_to_best(_) if column.all(other => other == own) => percent(one, one)
    :worst_to_best(:lower) => percent(highest.sub(own), highest.sub(lowest))
    :worst_to_best(:higher) => percent(own.sub(lowest), highest.sub(lowest))
  }
}

fn Survey.column(self, at: Int) -> List<Integer> {
  @items.map(item => units(item.measurements[at]))
}

fn order(a: Fraction, b: Fraction) -> Int {
  a.numerator.mul(b.denominator).compare(b.numerator.mul(a.denominator))
}

// Returns 1 if higher measurements are better, and -1 if lower ones are.
fn direction(scale: Scale) -> Int {
  match scale {
    :anchored(zero, hundred) => units(hundred).compare(units(zero))
    :share_of_best(:lower) | :worst_to_best(:lower) => -1
    else => 1
  }
}

test "points and totals agree with the model" (seed: u32, spread: Spread) {
  survey = random_survey(seed, 1 + seed % 5, 4, spread)
  card = survey.card(seed)
  (points, totals) = (card.points(), card.totals_at(card.current))
  for own in 0..survey.items.size {
    var top = Integer.from_int(0), bottom = Integer.from_int(1)
    for at, criterion in survey.criteria {
      column = survey.column(at)
      expected = model_points(criterion.scale, column[own], column)
      expect points[own][at] == expected

      weighted = expected.numerator.mul(card.current.parts[at])
      top = top.mul(expected.denominator).add(weighted.mul(bottom))
      bottom = bottom.mul(expected.denominator)
    }

    expect totals[own] == Fraction(top, bottom.mul(card.current.whole))
  }
}

test "a better measurement never earns less, and an equal one earns the same" (
  seed: u32,
  spread: Spread,
) {
  survey = random_survey(seed, 6, 4, spread)
  points = survey.card(seed).points()
  for at, criterion in survey.criteria {
    column = survey.column(at)
    for i, own in column {
      for j, other in column {
        if own.compare(other) * direction(criterion.scale) >= 0 {
          expect order(points[i][at], points[j][at]) >= 0
        }
      }
    }
  }
}

test "scaled points lie from 0 to 100, in any unit" (seed: u32, spread: Spread, times: u16) {
  survey = random_survey(seed, 1 + seed % 5, 4, spread)
  converted =
    random_survey(seed, 1 + seed % 5, 4, spread, times: Int(times) + 1).card(seed).points()
  for own, row in survey.card(seed).points() {
    for at, points in row {
      if survey.criteria[at].scale is :as_given { continue }

      expect points.numerator.sign() >= 0
      expect points.numerator.compare(points.denominator.mul_int(100)) <= 0
      expect converted[own][at] == points
    }
  }
}
