# rankings
League tables and purchasing scorecards rest on weights that somebody chose. This Stet package searches all the weights that you permit, for the best and worst rank that each item can take, and for the smallest change that would crown a different winner. Its answers are exact fractions.

Add it to your program with `stet add PATH/TO/THIS/FOLDER local/rankings`, and then:

```stet
import local/rankings { Item, Limit, Scorecard, Weights }

fn main() {
  card = Scorecard(
    criteria: ["quality", "price", "delivery"],
    items: [
      Item { name: "Alder", scores: [90, 55, 70] },
      Item { name: "Birch", scores: [70, 85, 60] },
      Item { name: "Cedar", scores: [65, 60, 95] },
      Item { name: "Dogwood", scores: [60, 80, 55] },
    ],
    current: Weights([50, 30, 20]),
    limits: [Limit.at_least_as_much("quality", "price"), Limit.at_least("price", 20, out_of: 100)],
  )

  for range in card.ranges() { Console.print("{range}, best at {range.best.weights}") }
  if card.nearest_upset() is some(upset) {
    Console.print("{upset.winners.join(" and ")} wins just past {upset.tipping_point}")
  }
}
```
```
Alder: 1 to 3, best at 1/2, 3/10, 1/5
Birch: 1 to 3, best at 1/2, 1/2, 0
Cedar: 1 to 4, best at 1/5, 1/5, 3/5
Dogwood: 3 to 4, best at 1/2, 1/2, 0
Birch wins just past 11/25, 9/25, 1/5
```
demo/main.stet is a longer version.

## What you give it
**Scores** are Ints, and higher is better, so negate a cost or turn it into points. They're used as given, so put the criteria on comparable scales. For decimals, multiply every score by the same power of ten. An item's total is the weighted sum of its scores, and tied items share the better rank (1, 2, 2, 4).

**Weights** are given as proportions, and become fractions that add up to 1. A weight may be 0 unless a limit says otherwise.

| Limit | What it says |
|-|-|
| `Limit.at_least("price", 1, out_of: 5)` | Price has at least a fifth of the weight. There are also `at_most` and `exactly`. |
| `Limit.at_least_as_much("quality", "price")` | Quality counts at least as much as price. Add `times: 2` for twice as much. |
| `Limit { terms: [Term { criterion: "price", factor: 2 }, Term { criterion: "delivery", factor: 2 }], relation: :at_most, bound: 1 }` | Price and delivery have at most half between them. Any linear limit can be written this way. |

`Scorecard(…)` fails with a `ScorecardError` if a name is repeated or unknown, a count doesn't match, or the current weights break a limit. It's a caller's mistake, and panics, to pass an `out_of`, `times` or `precision` below 1, or the wrong number of weights to `ranks_at` or `leaders_at`.

## What you get
| Call | What it returns |
|-|-|
| `card.ranges(max_steps)` | A `Range` for each item. Its `best` and `worst` each have a `rank` and the `weights` that give it. Its `extent` is `:complete`, or `:partial(bounds)` if a search ran out of steps. The true range is then at least as wide as the one found, and no wider than `bounds`. |
| `card.nearest_upset(precision)` | An `Upset`, or none if no permitted weights unseat a leader. `tipping_point` is where the rival draws level, and `moved` is how much weight has to move to get there. `winners` rank first at `weights`, which are at most 1/`precision` further (1/1000 by default). It's never partial. |
| `card.ranks_at(weights)`, `card.leaders_at(weights)` | Every item's rank at those weights, or the names of those that rank first. |
| `card.permits(weights)` | Whether they obey the limits. |

`weights.fractions()` lists the weights, and `fraction.to_float()` is for display. A rank may depend on an exact tie, so rounded weights may not give it.

## How it works, and how long it takes
The permitted weights form a convex region. For each end of an item's range, the search cuts it along the planes where that item ties with a rival, and discards each piece that can't beat the best result so far. Whole numbers of any size settle which side of a plane a point is on, and floats only choose among cuts and weights that would all do. With more than 14 criteria, or limits that give the region more than 1,000 corners, the search instead chooses which rivals to pass, and a linear program says whether any permitted weights do that. The nearest upset comes from exact linear programs, two for each rival.

`max_steps` limits each of those searches, two for each item, and is 20 million by default. Time and memory grow with the steps taken. These are times for `ranges` on one core, with one limit, on random scores up to 100 for 100 items and up to 1,000 for more (bench/main.stet). `nearest_upset` took under 50 ms on each.

| Items | Criteria | By default | With a billion steps |
|-:|-:|-|-|
| 100 | 5 | 0.03 s | |
| 100 | 10 | 0.3 s, 10 partial | 0.7 s, none partial, 34 MB |
| 1,000 | 3 | 0.6 s | |
| 1,000 | 5 | 14 s, 60 partial | 18 s, none partial, 110 MB |
| 10,000 | 3 | 76 s | |

With a floor and a ceiling on each of 20 criteria, 20 items take 0.3 s, and 100 items take 16 s with about half of their ranges partial.

`max_steps` doesn't limit comparing every item with every other, so 10,000 items take some 20 s even if it's 0.

## What's proved
These hold for every call that returns, with any number of criteria and limits. They rely on the claims of Stet's big integers.

**What you give it**
- `Weights(…)` accepts exactly those proportions that aren't negative and aren't all 0, and keeps them. `Fraction(…)` and `fractions()` keep their values.
- `at_least`, `at_most`, `exactly` and `at_least_as_much` mean what the table above says. `permits` is true exactly when there's a weight for each criterion and they meet every limit.
- `Scorecard(…)` refuses only the faults that are listed above, refuses all of those, and keeps what it's given.

**Ranks and ranges**
- Every rank that's reported is the item's true rank at the weights that come with it, partial or not. Those weights aren't negative, and add up to exactly 1.
- No permitted weights take an item outside a complete range. So a search that stopped short of the true range is always marked as partial.
- No permitted weights take it outside a partial range's bounds. Those lie between 1 and the number of items, hold the range that was found, and are wider than it at one end or both.
- An item that's worse on every criterion ranks strictly below the item that beats it at any weights, and at both ends of their reported ranges.
- Each range includes the item's current rank.

**Upsets**
- `nearest_upset` returns none only if no permitted weights unseat a leader.
- `moved` is the weight that moves from the current weights to `tipping_point`, and no permitted weights unseat a leader by moving less.
- Every current leader and every one of the `winners` ranks first at `tipping_point`, and `weights` are at most 1/`precision` from there.
- `leaders_at`, and an upset's `winners`, name exactly the items that rank first at those weights.

**Checked on every call,** with a panic if it were ever wrong. It's proved that no answer skips these checks.
- All reported weights obey the limits, and an upset's weights take first place from a current leader.
- A common factor divides its numbers exactly. The proofs above rest on this check wherever numbers are reduced, since the `gcd` of big integers isn't proved.

**Only tested:**
- Calls end, and without a panic. The linear programs end by Bland's rule, which is tested on programs that cycle without it.
- The work doesn't double with each criterion. That's tested with up to 30 criteria under common kinds of limit, and 100 with none.
- A search that has enough steps gives a complete range. The proofs would allow a range to be partial, or its bounds to be loose, without need.
- Fractions and weights are in lowest terms, which `==` relies on, and a range's weights are round where the search finds some that will do.
- Which error a refusal gives, `to_float()`, and how fractions, weights and ranges are printed.

The searches are also compared with an independent exact model, with many ties and with scores near the ends of an Int. That covers up to four criteria with up to two limits, five to ten criteria with a floor and a ceiling on each as well, and fifteen criteria for ranges. The model tries every set of rivals, so those larger scorecards have five or six items for ranges, and twelve for upsets. The two kinds of search are compared with each other too. Longer tables are checked by sampling, and by rewriting them in ways that mustn't change their answers.

The claims are at the top of the functions that they're about. Their lemmas are mostly in src/proofs and src/geometry/proofs, and src/geometry/shape.stet says why it's enough to look at a region's corners.
