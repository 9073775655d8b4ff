# rankings
League tables and purchasing scorecards rest on weights that somebody chose. This Stet package shows how much the result depends on that choice. You give it items that are scored on some criteria, the current weights, and any limits on other weights. It searches all the weights that you permit, and tells you two things:
- Each item's *range* is the best and the worst rank that it can take.
- The *nearest upset* is the smallest change of weights that would crown a different winner.

Its answers are exact fractions. The main ones are proved right, and [What's proved](#whats-proved) and [What's only tested](#whats-only-tested) say which.

## Getting started
Create a program, and add the package to it:

```sh
stet new suppliers tool empty
cd suppliers
stet add PATH/TO/THIS/FOLDER local/rankings
```

Put this in its src/main.stet, and run `stet run`:

```stet
import local/rankings { Item, Limit, Scorecard, Weights }

fn main() {
  card = Scorecard(
    criteria: ["quality", "price", "delivery"],
    items: [
      Item { name: "Alder", scores: [90, 55, 70] },
      Item { name: "Birch", scores: [70, 85, 60] },
      Item { name: "Cedar", scores: [65, 60, 95] },
      Item { name: "Dogwood", scores: [60, 80, 55] },
    ],
    current: Weights([50, 30, 20]),
    limits: [Limit.at_least_as_much("quality", "price"), Limit.at_least("price", 20, out_of: 100)],
  )

  for range in card.ranges() { Console.print("{range}, best at {range.best.weights}") }
  if card.nearest_upset() is some(upset) {
    Console.print("{upset.winners.join(" and ")} wins just past {upset.tipping_point}")
  }
}
```

It prints each supplier's range, with weights that give its best rank, and then the nearest upset:

```
Alder: 1 to 3, best at 1/2, 3/10, 1/5
Birch: 1 to 3, best at 1/2, 1/2, 0
Cedar: 1 to 4, best at 1/5, 1/5, 3/5
Dogwood: 3 to 4, best at 1/2, 1/2, 0
Birch wins just past 11/25, 9/25, 1/5
```

To see a longer version, run `stet run demo/main.stet` in this folder.

## What you give it
**Whole scores** are Ints, and higher is better. They're used as the item's points, so put the criteria on comparable scales, or else give [measurements](#scoring-measurements). An item's total is the weighted sum of its points. Its rank is 1 plus the number of items with a strictly higher total, so tied items share the better rank (1, 2, 2, 4).

**Weights** are given as proportions, and become fractions that add up to 1. A weight may be 0 unless a limit says otherwise.

**Limits** say which weights are permitted.

| Limit | What it says |
|-|-|
| `Limit.at_least("price", 1, out_of: 5)` | Price has at least a fifth of the weight. There are also `at_most` and `exactly`. |
| `Limit.at_least_as_much("quality", "price")` | Quality counts at least as much as price. Add `times: 2` for twice as much. |
| `Limit { terms: [Term { criterion: "price", factor: 2 }, Term { criterion: "delivery", factor: 2 }], relation: :at_most, bound: 1 }` | Price and delivery have at most half between them. Any linear limit can be written this way. |

`Scorecard(…)` fails with a `ScorecardError` if a name is repeated or unknown, a count doesn't match, or the current weights break a limit. It's a caller's mistake, and panics, to pass an `out_of`, `times` or `precision` below 1, a negative `max_steps` or `places`, or the wrong number of weights to `totals_at`, `ranks_at` or `leaders_at`.

## What you get
A scorecard answers these calls.

| Call | What it returns |
|-|-|
| `card.ranges(max_steps)` | A `Range` for each item. Its `best` and `worst` each have a `rank` and the `weights` that give it. Its `extent` is `:complete`, or `:partial(bounds)` if a search ran out of steps. The true range is then at least as wide as the one found, and no wider than `bounds`. |
| `card.nearest_upset(precision)` | An `Upset`, or none if no permitted weights unseat a leader. `tipping_point` is where the rival draws level, and `moved` is how much weight has to move to get there. `winners` rank first at `weights`, which are at most 1/`precision` further (1/1000 by default). It's never partial. |
| `card.report(max_steps, places)` | The ranges and the nearest upset as lines of text, with weights as percentages. |
| `card.ranks_at(weights)`, `card.leaders_at(weights)` | Every item's rank at those weights, or the names of those that rank first. |
| `card.points()`, `card.totals_at(weights)` | Every item's points on each criterion, or its total at those weights, as exact fractions. |
| `card.permits(weights)` | Whether they obey the limits. |

A best rank may be one that's only reached in a tie. So a rival that can draw level with a leader, but never pass it, has a best rank of 1, and is no upset. A range's weights are round ones, such as tenths or hundredths, where the search finds some that do the same job.

The nearest upset is the one that moves the least weight from some criteria to others. Going from 50%, 30% and 20% to 40%, 35% and 25% moves 1/10. At the nearest weights a rival only draws level, and any step past them wins. So an upset has both that tipping point and weights just past it.

`weights.fractions()` lists the weights, and `fraction.to_float()` is for display, and is an infinity if no float is large enough. A rank may depend on an exact tie, so rounded weights may not give it.

## Scoring measurements
If you have prices, days and marks, don't turn them into whole points by hand, since rounding makes and breaks ties. Give them as they were written, with a scale for each criterion. This program is also in demo/tender.stet:

```stet
import local/rankings { Criterion, Limit, MeasuredItem, Scorecard, Weights }

fn main() {
  card = Scorecard.from_measurements(
    criteria: [
      Criterion { name: "price", scale: :share_of_best(:lower) },
      Criterion { name: "quality", scale: :marks(top: "10") },
      Criterion { name: "days", scale: :anchored(zero: "60", hundred: "20") },
    ],
    items: [
      MeasuredItem { name: "Alder", measurements: ["125000.00", "8.5", "30"] },
      MeasuredItem { name: "Birch", measurements: ["100000", "7", "40"] },
      MeasuredItem { name: "Cedar", measurements: ["150000", "9", "15"] },
      MeasuredItem { name: "Dogwood", measurements: ["128000", "6", "70"] },
    ],
    current: Weights([40, 50, 10]),
    limits: [Limit.at_least("price", 30, out_of: 100), Limit.at_least("quality", 30, out_of: 100)],
  )

  (points, totals) = (card.points(), card.totals_at(card.current))
  for at, range in card.ranges() {
    Console.print("{range}, with points {points[at]} and a total of {totals[at]}")
  }

  if card.nearest_upset() is some(upset) {
    Console.print("{upset.winners.join(" and ")} wins just past {upset.tipping_point}")
  }

  for line in card.report() { Console.print(line) }
}
```

It prints each bid's range, points and total, then the nearest upset, and then a report:

```
Alder: 1 to 3, with points [80, 85, 75] and a total of 82
Birch: 1 to 3, with points [100, 70, 50] and a total of 80
Cedar: 1 to 3, with points [200/3, 90, 100] and a total of 245/3
Dogwood: 4 to 4, with points [625/8, 60, 0] and a total of 245/4
Cedar wins just past 9/23, 1/2, 5/46
Alder: best 1 at price 40.0%, quality 50.0%, days 10.0%; worst 3 at price 49.0%, quality 30.0%, days 21.0%
Birch: best 1 at price 70.0%, quality 30.0%, days 0.0%; worst 3 at price 40.0%, quality 50.0%, days 10.0%
Cedar: best 1 at price 30.0%, quality 30.0%, days 40.0%; worst 3 at price 70.0%, quality 30.0%, days 0.0%
Dogwood: best 4 at price 40.0%, quality 50.0%, days 10.0%; worst 4 at price 40.0%, quality 50.0%, days 10.0%
Upset: Cedar at price 39.1%, quality 50.0%, days 10.9%
```

A measurement is decimal text of any length: an optional minus sign, digits, and optionally a point and more digits. So "1,250", "1e3", ".5" and "+5" are refused. A scale's numbers are written the same way. Points are exact fractions, and are never rounded.

| Scale | Points | What it refuses |
|-|-|-|
| `:as_given` | The measurement. | |
| `:marks(top: "10")` | 100 × mark ÷ top. | A top that isn't above 0, and a mark below 0 or above the top. |
| `:anchored(zero: "60", hundred: "20")` | A straight line between the measurements that earn 0 and 100, either of which may be the larger. Beyond an anchor, that anchor's points, so a worse item may tie with its better. | Equal anchors. |
| `:share_of_best(:lower)` | 100 × lowest ÷ own. | A measurement of 0 or less. |
| `:share_of_best(:higher)` | 100 × own ÷ highest. If all are 0, all earn 100. | A negative measurement. |
| `:worst_to_best(:lower)` or `(:higher)` | 0 for the worst item, 100 for the best, and a straight line between. If all are equal, all earn 100. | |

**Warning: on `:share_of_best` and `:worst_to_best`, adding or removing an item can change the other items' points, and their order.** A bid that can't win may still decide which one does. The other three scales score each item by itself.

`from_measurements` fails with a `MeasurementError`, which is `:bad_scale(criterion, fault)` or `:bad_measurement(item, criterion, fault)`, or with a `ScorecardError` as above. It returns an ordinary `Scorecard`, except that its `items` have only their names, with empty `scores`. Read their points with `points()`, and to change the weights or limits, call `from_measurements` again.

## A report in percentages
Any scorecard can give a report, like the last five lines that the tender above prints. `card.report()` returns a line of text for each item's range, and a last one for the nearest upset.

`card.report(places: 3)` gives three decimal places, and any number from 0 up will do. `max_steps` limits the searches as it does for `ranges`, and a partial range's line ends with its bounds, as in `(partial, at widest 1 to 3)`. The upset's weights are those just past the tipping point, at the default precision. Several winners are joined by "and", and if there's no upset the line is `Upset: none`.

Each percentage is rounded down. What's left of the 100 then goes, one unit of the last place each, to the criteria that lost the most, and to the earlier of two that lost the same. So thirds are 33.4%, 33.3% and 33.3%.

**You can check any line by the weights that it gives.** If a list's percentages would break a limit, give another rank or crown other winners, its exact weights are rounded to one more place, and so on, up to six more than you asked for. Each list is settled by itself. So the first scorecard's other lines have one place, but its last is:
```
Upset: Birch at quality 44.01%, price 36.01%, delivery 19.98%
```
If none of those will do, as for a tie or a limit that needs exactly a third, the list has the exact weights first, and then the places that you asked for:
```
C: best 1 at x 1/3, y 2/3 (about x 33.3%, y 66.7%); worst 2 at x 50.0%, y 50.0%
```

**A name is put in double quotes** if it holds a line feed, a carriage return, a double quote, a colon or the word `and`, in lower case and with a space or the name's end on each side. Inside the quotes, `\n`, `\r`, `\"` and `\\` stand for a line feed, a carriage return, a double quote and a backslash. So `Upset: "B and C"` has one winner, and `Upset: B and C` has two. This goes for items and criteria, and only in reports.

The rule's limit is that every other name is written as given, even if it holds a comma, a semicolon, a percentage, a word such as `at`, `Upset` or `And`, or another control character or Unicode line separator. Such a name may still mislead, as `B at x 50.0%` would. A report is for people to read, so a program should take its names and weights from `ranges` and `nearest_upset`.

## How long it takes
Most scorecards of a few criteria and up to a thousand items take seconds or less. The times below are for a built program on one core. **They vary by machine,** and we've seen one take two to three times as long, so use them as a guide. An empty cell is one that wasn't recorded. Build your program with `stet build` before you time it, since `stet run` doesn't optimize.

### Ranges
`ranges` runs two searches for each item. `max_steps` limits each search, and is 20 million by default. Time and memory grow with the steps taken, and a search that runs out leaves its range partial.

| Scores | Limits | Items | Criteria | By default | With a billion steps |
|-|-|-:|-:|-|-|
| Random, up to 100 | One | 100 | 5 | 0.03 s | |
| Random, up to 100 | One | 100 | 10 | 0.3 s, 10 partial | 0.7 s, none partial, 34 MB |
| Random, up to 1,000 | One | 1,000 | 3 | 0.6 s | |
| Random, up to 1,000 | One | 1,000 | 5 | 14 s, 60 partial | 18 s, none partial, 110 MB |
| Random, up to 1,000 | One | 10,000 | 3 | 76 s | |
| Random | A floor and a ceiling on each criterion | 20 | 20 | 0.3 s | |
| Random | A floor and a ceiling on each criterion | 100 | 20 | 16 s, about half partial | |
| 70% zeros | None | 1,000 | 3 | 0.1 s | |
| 70% zeros | None | 3,000 | 3 | 0.6 s | |
| Prices in pence, as shares of the lowest | | 100 | 5 | 0.2 s | |
| Prices in pence, as shares of the lowest | | 100 | 10 or 20 | 3 to 4 s | |
| Prices of 10,000 digits, as shares of the lowest | | 5 | 3 | 1 s | |
| Prices of 100,000 digits, as shares of the lowest | | 5 | 3 | over 10 s | |

- A table may be of any length, but the time grows with the number of items times the number of different rows of points. `max_steps` doesn't limit comparing every item with every other, so 10,000 different items take over 10 s even if it's 0. You can't ask for the ranges of only some items.
- Ties and zeros usually make a table quicker, and items with the same points share one search. With more than 14 criteria, zeros can still take a few times as long, and leave more ranges partial.
- Measurements take longer than whole scores, as their points have longer numbers, and a step doesn't count how long those are.

### Upsets and reports
`max_steps` doesn't limit `nearest_upset`, whose time grows with the number of items and about the cube of the number of criteria. On a price list, each line is a criterion.

| Scorecard | Items | Criteria | `nearest_upset` | `report` |
|-|-:|-:|-|-|
| Any of the first five above | up to 10,000 | up to 10 | under 50 ms | |
| A price list, with a floor and a ceiling on each line | 10 | 100 | 0.6 s | |
| A price list, with a floor and a ceiling on each line | 10 | 200 | 4 s | 8 s |
| A price list, with a floor and a ceiling on each line | 10 | 400 | 30 s | |

`report` runs `ranges` and `nearest_upset`, and then works out the rank again at each rounded list. That adds about a tenth for 1,000 items, and a quarter or more for a long table if `max_steps` is 0.

To time random scores on your own machine, run these in this folder. The numbers are the items, the criteria and the top score.

```sh
stet build bench/main.stet -o tmp/bench
tmp/bench 1000 3 1000
```

## What's proved
The compiler proves the rules below, so they hold for any input and not just those that were tried. They hold for every call that returns, with any number of criteria and limits, and with whole scores or measurements. They rely on the claims of Stet's big integers.

**What you give it**
- `Weights(…)` accepts exactly those proportions that aren't negative and aren't all 0, and keeps them. `Fraction(…)` and `fractions()` keep their values.
- `at_least`, `at_most`, `exactly` and `at_least_as_much` mean what the table above says. `permits` is true exactly when there's a weight for each criterion and they meet every limit.
- `Scorecard(…)` refuses only the faults that are listed above, refuses all of those, and keeps what it's given.

**Measurements and points**
- `from_measurements` refuses only those faults and the bad measurements and scales that are listed above, and refuses all of them. It keeps the names, weights and limits, and gives each measurement exactly the points in the table of scales.
- On any scale, a better measurement never earns fewer points than a worse one, and equal ones earn equal points.
- On every scale but `:as_given`, points lie from 0 to 100, and don't change if a criterion's measurements and its scale's numbers are all multiplied by the same positive number.
- `points()` returns exactly the points that the ranks and upsets go by, and `totals_at` their weighted sums.

**Ranks and ranges**
- Each end of a range is the item's true rank at the weights that come with it, partial or not. Those weights aren't negative, and add up to exactly 1.
- No permitted weights take an item outside a complete range. So a search that stopped short of the true range is always marked as partial.
- No permitted weights take it outside a partial range's bounds. Those lie between 1 and the number of items, hold the range that was found, and are wider than it at one end or both.
- An item with fewer points on every criterion ranks strictly below the item that beats it at any weights, and at both ends of their ranges. If it's level on some criteria and behind on the rest, it may tie, but never ranks above.
- Each range includes the item's current rank.

**Upsets**
- `nearest_upset` returns none only if no permitted weights unseat a leader. A rival has to pass a leader to unseat it, so one may still be able to tie for first.
- `moved` is the weight that moves from the current weights to `tipping_point`, and no permitted weights unseat a leader by moving less.
- Every current leader and every one of the `winners` ranks first at `tipping_point`, and `weights` are at most 1/`precision` from there.
- `leaders_at`, and an upset's `winners`, name exactly the items that rank first at those weights.

**Reports**

These are proved of a report's pieces. Putting the pieces together into lines is only tested.
- Weights are rounded to percentages by the rule above. The percentages add up to exactly 100, none is negative, and each is less than a unit of the last place from the exact weight.
- Each percentage is written with exactly its rounded value, to the places that it was rounded to.
- The weights for a rank obey the limits and give that rank. The weights for the upset obey the limits, unseat a leader and crown exactly its winners. Where a list has fractions, this is true of the fractions, and not of the percentages after "about".
- No name is written with a line feed or a carriage return in it.

**Checked on every call**

The package checks these as it runs, and would panic if one were ever wrong. It's proved that no answer skips the checks.
- All reported weights obey the limits, and an upset's weights take first place from a current leader.
- A common factor divides its numbers exactly. The proofs above rest on this check wherever numbers are reduced, since the `gcd` of big integers isn't proved.

## What's only tested
Tests check the rules below on examples and on random scorecards, but no proof covers them.
- Calls end, and without a panic. The linear programs end by Bland's rule, which is tested on programs that cycle without it.
- The work doesn't double with each criterion. That's tested on whole scores, with up to 30 criteria under common kinds of limit, and 100 with none.
- On up to four criteria, tables with many ties or zeros take no more steps than those without. On 15, tables of 40 such items are complete by default. A price list of 200 lines takes seconds.
- A search that has enough steps gives a complete range. The proofs would allow a range to be partial, or its bounds to be loose, without need.
- Fractions and weights are in lowest terms, which `==` relies on, and a range's weights are round where the search finds some that will do.
- A report's lines have the ranks, partial marks, winners and weights of `ranges` and `nearest_upset`. The proofs alone would let its upset be at weights far from the nearest. A list has the fewest places that will do, and fractions only where six more won't. Random reports are read back and checked against the model below.
- A report quotes just the names that it should, and random names can be read back from it.
- A refusal gives the right error, and names what's at fault.
- `to_float()` gives the nearest float, and fractions, weights and ranges are printed as shown here.

The searches are also compared with an independent exact model, with many ties, with mostly zeros and with scores near the ends of an Int. That covers up to four criteria with up to two limits, five to ten criteria with a floor and a ceiling on each as well, and fifteen criteria for ranges. The model tries every set of rivals, so those larger scorecards have five or six items for ranges, and twelve for upsets. Scorecards of measurements are compared with it on up to three criteria, fifteen for ranges and six for upsets, and their points with a plain model of the scales. The two kinds of search are compared with each other too. Longer tables are checked by sampling, and by rewriting them in ways that mustn't change their answers.

## How it works
The permitted weights form a convex region. For each end of an item's range, the search cuts it along the planes where that item ties with a rival, and discards each piece that can't beat the best result so far. Whole numbers of any size settle which side of a plane a point is on, and floats only choose among cuts and weights that would all do.

With more than 14 criteria, or limits that give the region more than 1,000 corners, the search instead chooses which rivals to pass, and a linear program says whether any permitted weights do that.

The nearest upset comes from exact linear programs, two for each rival. Where a plane has very long numbers, a linear program first works on a short one that's nearly the same, and the exact one has the last word.

## Working on the package
A change has to pass `stet prove --thorough`, and then `stet test --thorough --scripts`. NOTES.md lists the rules that must always hold, and some smaller ones that this page leaves out.

The claims are at the top of the functions that they're about, and the scales' rules are in src/scale.stet. Their lemmas are mostly in src/proofs and src/geometry/proofs, and src/geometry/shape.stet says why it's enough to look at a region's corners.

A module's own tests are beside it in src/. The folder tests/ has the tests of the package as a user calls it, with their models. The folder test/ has scripts that check the largest inputs and their times, and those only run with `--scripts`.
