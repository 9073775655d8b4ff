// Worked examples of reports on whole scores, and then random reports, on measurements too, that
// are read back and checked against the model. The tender's report is in measured.tests, and the
// quoting of names is in names.tests.

import big { Integer }
import rankings { Item, Limit, Scorecard, Weights }
import ./answers { ranges_text }
import ./cards { ScoreKind, fences, lettered, random_card }
import ./model
import ./surveys { Spread, measured_card }

// A beats B at any weights, so every list in the report is of the current ones.
fn expect_every_list(current: [Int], places: Size, list: Str) {
  expect lettered([[3, 3, 3], [1, 1, 1]], current).report(places: places).join("\n") == """
    A: best 1 at {list}; worst 1 at {list}
    B: best 2 at {list}; worst 2 at {list}
    Upset: none
    """
}

test "thirds add up to 100, at any number of places" {
  expect_every_list([1, 1, 1], 1, "x 33.4%, y 33.3%, z 33.3%")
  expect_every_list([1, 1, 1], 0, "x 34%, y 33%, z 33%")
  expect_every_list(
    [1, 1, 1],
    20,
    "x 33.33333333333333333334%, y 33.33333333333333333333%, z 33.33333333333333333333%",
  )
}

test "what's left over goes to the criteria that lost the most" {
  expect_every_list([4, 2, 1], 1, "x 57.1%, y 28.6%, z 14.3%")
  expect_every_list([1, 1, 4], 1, "x 16.7%, y 16.7%, z 66.6%")
  expect_every_list([1, 0, 9_999], 1, "x 0.0%, y 0.0%, z 100.0%")
}

test "an upset may have two winners" {
  expect lettered([[9, 2], [3, 6], [3, 6]], [1, 1]).report(places: 2).join("\n") == """
    A: best 1 at x 50.00%, y 50.00%; worst 3 at x 0.00%, y 100.00%
    B: best 1 at x 0.00%, y 100.00%; worst 2 at x 50.00%, y 50.00%
    C: best 1 at x 0.00%, y 100.00%; worst 2 at x 50.00%, y 50.00%
    Upset: B and C at x 39.96%, y 60.04%
    """
}

test "a partial range's line ends with its bounds" {
  expect lettered([[10, 0], [0, 10], [6, 6]], [9, 1]).report(max_steps: 0).join("\n") == """
    A: best 1 at x 90.0%, y 10.0%; worst 3 at x 0.0%, y 100.0%
    B: best 1 at x 0.0%, y 100.0%; worst 3 at x 90.0%, y 10.0%
    C: best 1 at x 50.0%, y 50.0%; worst 2 at x 90.0%, y 10.0% (partial, at widest 1 to 3)
    Upset: C at x 59.9%, y 40.1%
    """
}

test "a scorecard with no items has only the last line" {
  expect lettered([], [1, 1]).report() == ["Upset: none"]
}

test "with one criterion, every list gives it all the weight" {
  expect lettered([[1], [5], [1]], [1]).report().join("\n") == """
    A: best 2 at x 100.0%; worst 2 at x 100.0%
    B: best 1 at x 100.0%; worst 1 at x 100.0%
    C: best 2 at x 100.0%; worst 2 at x 100.0%
    Upset: none
    """
}

test "a criterion that counts twice as much allows an upset, and three times as much doesn't" {
  rows: List<List<Int>> = [[10, 0], [0, 10], [8, 5]]
  twice = lettered(rows, [9, 1], [Limit.at_least_as_much("x", "y", times: 2)])
  upset = twice.nearest_upset() else panic("there is one")
  expect "{upset.moved}" == "13/70" and "{upset.tipping_point}" == "5/7, 2/7"
  expect twice.report().join("\n") == """
    A: best 1 at x 90.0%, y 10.0%; worst 2 at x 66.7%, y 33.3%
    B: best 3 at x 90.0%, y 10.0%; worst 3 at x 90.0%, y 10.0%
    C: best 1 at x 66.7%, y 33.3%; worst 2 at x 90.0%, y 10.0%
    Upset: C at x 71.4%, y 28.6%
    """

  thrice = lettered(rows, [9, 1], [Limit.at_least_as_much("x", "y", times: 3)])
  expect ranges_text(thrice.ranges()) == "A: 1 to 1; B: 3 to 3; C: 2 to 2"
  expect thrice.nearest_upset() is none
}

test "an upset has more places if its percentages wouldn't change the winner" {
  // All three items tie at 40% and 60%.
  expect lettered([[9, 2], [3, 6], [3, 6]], [1, 1]).report(places: each(0, 1))[3]
    == "Upset: B and C at x 39.96%, y 60.04%"

  expect lettered([[20_000, 0], [0, 10_000], [6_667, 6_667]], [1, 1]).report(places: each(0, 1))[3]
    == "Upset: C at x 33.332%, y 66.668%"
}

test "an upset has more places if its percentages would crown another item" {
  // B leads only while x has between 50.65% and 50.8%.
  card = lettered([[0, 5_065], [4_935, 0], [9_855, -5_080]], [1, 1])
  expect card.report(places: each(0, 1))[3] == "Upset: B at x 50.7%, y 49.3%"
}

test "each list has only the places that it needs" {
  card = Scorecard(
    ["quality", "price", "delivery"],
    [
      Item { name: "Alder", scores: [90, 55, 70] },
      Item { name: "Birch", scores: [70, 85, 60] },
      Item { name: "Cedar", scores: [65, 60, 95] },
      Item { name: "Dogwood", scores: [60, 80, 55] },
    ],
    Weights([50, 30, 20]),
    [Limit.at_least_as_much("quality", "price"), Limit.at_least("price", 20, out_of: 100)],
  )

  expect card.report().join("\n") == """
    Alder: best 1 at quality 50.0%, price 30.0%, delivery 20.0%; worst 3 at quality 35.0%, price 35.0%, delivery 30.0%
    Birch: best 1 at quality 50.0%, price 50.0%, delivery 0.0%; worst 3 at quality 20.0%, price 20.0%, delivery 60.0%
    Cedar: best 1 at quality 20.0%, price 20.0%, delivery 60.0%; worst 4 at quality 50.0%, price 50.0%, delivery 0.0%
    Dogwood: best 3 at quality 50.0%, price 50.0%, delivery 0.0%; worst 4 at quality 50.0%, price 30.0%, delivery 20.0%
    Upset: Birch at quality 44.01%, price 36.01%, delivery 19.98%
    """
}

fn expect_only_list(card: Scorecard, places: Size, list: Str) {
  expect card.report(places: places) == ["A: best 1 at {list}; worst 1 at {list}", "Upset: none"]
}

test "a list has fractions if no places will do" {
  card = lettered([[3, 3, 3]], [1, 1, 1], [Limit.exactly("x", 1, out_of: 3)])
  expect_only_list(card, 1, "x 1/3, y 1/3, z 1/3 (about x 33.4%, y 33.3%, z 33.3%)")
}

test "a list may have six further places, but not seven" {
  limit = Limit.exactly("x", 123_456_789, out_of: 1_000_000_000)
  card = lettered([[3, 3]], [123_456_789, 876_543_211], [limit])
  expect_only_list(card, 1, "x 12.3456789%, y 87.6543211%")
  expect_only_list(card, 0, "x 123456789/1000000000, y 876543211/1000000000 (about x 12%, y 88%)")
}

test "a rank has exact weights if its percentages wouldn't give it" {
  // C only ranks first where all three tie, which no number of places can write.
  card = lettered([[6, 0], [0, 3], [2, 2]], [1, 1])
  expect card.report()[2]
    == "C: best 1 at x 1/3, y 2/3 (about x 33.3%, y 66.7%); worst 2 at x 50.0%, y 50.0%"
  expect card.report(places: 30)[2].starts_with("C: best 1 at x 1/3, y 2/3 (about x 33.333")
}

test "a rank has exact weights if its percentages would break a limit" {
  card = lettered([[1, 2]], [1, 2], [Limit.at_least("x", 1, out_of: 3)])
  list = "x 1/3, y 2/3 (about x 33.3%, y 66.7%)"
  expect card.report() == ["A: best 1 at {list}; worst 1 at {list}", "Upset: none"]
}

// Reads the percentages as a person would, and checks that they add up to 100.
fn read_percentages(card: Scorecard, list: Str, places: Size) -> Weights {
  entries = list.split_text(", ").list()
  expect entries.size == card.criteria.size
  units = List.filled_by(entries.size, at => {
    number = entries[at].strip_prefix("{card.criteria[at]} ")?.strip_suffix("%")
    (before, after) = (number else panic("it's a name and a percentage")).cut('.')
    expect (after else "").size == places and (after is none) == (places == 0)
    "{before}{after else ""}".parse_digits(10) else panic("it has only digits")
  })

  expect units.sum() == 100 * Int(10).pow(places)
  Weights(units)
}

// Rounds down, and then hands out what's left a unit at a time.
fn rounded(exact: Weights, places: Size) -> Weights {
  hundred = 100 * Int(10).pow(places)
  divisions = exact.parts.map(part => {
    part.mul_int(hundred).div_rem_floor(exact.whole) else panic("the whole isn't 0")
  })

  var units = divisions.map(each => each.quotient.to_int() else panic("it's at most 100%"))
  var losses = divisions.map(each => each.remainder)
  while units.sum() < hundred {
    most = losses.find_where(loss => losses.all(other => loss.compare(other) >= 0))
      else panic("there are criteria")
    units[most] += 1
    losses[most] = Integer.from_int(-1)
  }

  Weights(units)
}

// Checks one list of a report, which stands for `exact`. Its percentages have to stand alone, at
// the fewest places that are permitted and do the job, if there are any up to six more than
// `asked`.
fn check_list(
  card: Scorecard,
  list: Str,
  exact: Weights,
  asked: Size,
  does_job: fn(Weights) -> Bool,
) {
  enough = List.filled_by(7, more => Size(asked + more)).first_where(places => {
    model.is_permitted(card, rounded(exact, places)) and does_job(rounded(exact, places))
  })

  places = enough else asked
  (before, about) = list.cut_text(" (about ")
  read = read_percentages(card, about?.strip_suffix(")") else list, places)
  expect read == rounded(exact, places)
  expect (about is none) == (enough is not none)
  expect (about is none) == (model.is_permitted(card, read) and does_job(read))

  if about is not none {
    expect model.is_permitted(card, exact) and does_job(exact)
    fractions = exact.fractions()
    expect before == List.filled_by(fractions.size, at => "c{at} {fractions[at]}").join(", ")
  }

  // Each percentage is less than a unit of its last place from the exact weight.
  for at, part in exact.parts {
    gap = part.mul(read.whole).sub(read.parts[at].mul(exact.whole)).abs()
    expect gap.mul_int(100 * Int(10).pow(places)).compare(exact.whole.mul(read.whole)) < 0
  }
}

fn between(text: Str, start: Str, end: Str) -> Str {
  text.strip_prefix(start)?.strip_suffix(end) else panic("expected {start}…{end}, not {text}")
}

fn check_report(card: Scorecard, max_steps: Size, places: Size) {
  lines = card.report(max_steps, places)
  expect lines.size == card.items.size + 1

  for at, range in card.ranges(max_steps) {
    mark = match range.extent {
      :complete => ""
      :partial(bounds) => " (partial, at widest {bounds.best} to {bounds.worst})"
    }

    item = card.items[at]
    lists = between(lines[at], "{item.name}: best {range.best.rank} at ", mark)
    (best, worst) = lists.cut_text("; worst {range.worst.rank} at ")
    for (list, placing) in [
      (best, range.best),
      (worst else panic("it has both ends"), range.worst),
    ] {
      check_list(card, list, placing.weights, places, weights => {
        model.rank_at(card, item, weights) == placing.rank
      })
    }
  }

  last = lines[card.items.size]
  upset = card.nearest_upset() else {
    expect last == "Upset: none"
    return
  }

  list = between(last, "Upset: {upset.winners.join(" and ")} at ", "")
  check_list(card, list, upset.weights, places, weights => {
    card.items.all(
      item => (model.rank_at(card, item, weights) == 1) == upset.winners.has(item.name)
    )
  })
}

type Places = Int where 0 <= it <= 6

test "a report says what the searches found, at weights that bear it out" (
  seed: u32,
  kind: ScoreKind,
  places: Places,
) {
  card = random_card(seed, seed % 6, 1 + seed / 6 % 4, kind)
  check_report(card, if seed / 24 % 2 == 0 { 0 } else { rankings.default_max_steps }, places)
}

test "a report on measurements says what the searches found" (
  seed: u32,
  spread: Spread,
  places: Places,
) {
  card = measured_card(seed, 1 + seed % 5, 1 + seed / 5 % 3, spread)
  check_report(card, rankings.default_max_steps, places)
}

test "a report says what the searches found on five criteria, each from 10% to 30%" (
  seed: u32,
  kind: ScoreKind,
) {
  drawn = random_card(seed, 8, 5, kind)
  card = Scorecard(drawn.criteria, drawn.items, Weights([1, 1, 1, 1, 1]), fences(5))
  check_report(card, rankings.default_max_steps, 1)
}
