# Reviews

## 2027-01-09, at 6ced6da
One bug, which is slowness with very many criteria. I found no wrong answer and no panic.

### What I tried
All of it went through a built program that adds the package with `stet add`.
- 4,000 random scorecards of up to 6 items and 17 criteria, against an exact model of my own. They had many ties, zero weights, every scale, measurements of 400 digits, scores and limits at the ends of an Int, and several step limits, precisions and places. Points, floats, the weights of each rank and upset, and every report line agreed. On up to three criteria I also checked that no range was too narrow and no upset was nearer.
- Malformed measurements, which were all refused, and names that are empty or look like a report's own words.
- Times on up to 10,000 items, 1,000 criteria and 870 limits, with tied scores, prices in pence and one very long measurement.

### Bug: the nearest upset takes minutes on a long price list with limits, and `max_steps` doesn't stop a report
**Input.** Ten bids price 200 lines, and each line's weight may move by half either way.
- The criteria are `c0` to `c199`, with equal weights, all on `:share_of_best(:lower)`.
- The items are `i0` to `i9`. Item i's measurement on criterion k is `10000 + (7919*(i+1)*(k+1) + 104729*i*i + 1009*k*k) % 10007`.
- Each criterion has `Limit.at_least(name, 1, out_of: 400)` and `Limit.at_most(name, 3, out_of: 400)`.
- Call `nearest_upset()`.

**Right answer.** `i0` wins once about 0.0252 of the weight has moved, and it should take seconds. A short Python script gets the same exact fraction in under 0.1 s. Rule 7 in NOTES.md covers many criteria and limits, and says that a search that's too large stops. The only time that README.md gives for this call is "under 50 ms".

**What it did.** It gave that answer after 4 minutes 46 seconds. With n criteria and `out_of: 2 * n`:

| Criteria | 25 | 50 | 100 | 150 | 200 |
|-|-|-|-|-|-|
| `nearest_upset()` | 0.2 s | 1.9 s | 21 s | 93 s | 286 s |

At 150 criteria, `report(max_steps: 0)` also takes 93 s, though `ranges(0)` takes 14 ms. The upset takes 0.8 s without the limits, and 1.8 s with the same numbers as whole scores. SPEC.md speaks of "a few criteria", and those aren't affected.

### For the owner to decide
README.md or NOTES.md names each of these, so I don't count them as bugs.
1. **Many reports still have fractions, which the ticket set out to remove.** This is the open question in NOTES.md. With 8 items scored from 0 to 10 on 5 criteria, each held between 10% and 30%, 120 of 168 upsets were written as fractions with "(about …)". With 20 bids in pence on 10 criteria, one line was 6,912 characters long. The ticket's case 3 gets fractions in every list once y must count at least as much as x. A caller can't ask for the percentages alone.
2. **The upset names one rival when another is just as near, and the items' order picks it.** With equal weights, A scores 5, 5, 5, B scores 8, 3, 3 and C scores 3, 8, 3. The report says `Upset: B`. List C before B and it says `Upset: C`. Both need 1/15 of the weight, and neither report says so.
3. **`Upset: none` doesn't mean that the leader always wins alone.** A scores 10, 0 and B scores 0, 10, with weights of 9 and 1, and x held to at least half. The report says `Upset: none`, though B ties for first at 50% each. Only B's `best 1` shows it.
4. **A name can pass for the report's own words.** One bidder named "B and C" gives the same last line as the two winners of the ticket's case 5. A name that starts with "Upset: none" and a line break prints that as a line of its own, in a report that has an upset.
5. **The default `max_steps` allows minutes on measurements.** `ranges()` took 125 s for 10 bids in pence on 100 criteria, with a floor and a ceiling on each. The same size of table in whole scores took 2 s.

## 2027-01-09, at 1badeb7
A second review, which looked where the first didn't. One more bug, which is slowness on two or three criteria. I found no wrong answer and no panic. The code hasn't changed, so the bug above still stands.

### What I tried
All of it went through built programs that add the package with `stet add`.
- Tables of up to 10,000 items with patterns in their scores: pass or fail, one to five stars, mostly zeros, every item tied, a repeated or constant criterion, and criteria of very different sizes. I checked every range of four long tables on three criteria against an exact program of my own.
- 3,000 random scorecards of 1 to 8 criteria with up to 140 limits, which were often repeated, empty or only just met. Each was also padded to 15 criteria, with the new ones held at 0, so that the other search ran. The two always gave the same ranges and the same weight moved.
- Times on 6 to 20 criteria that are put in order, in tiers, in groups with fixed shares or within a ratio of each other. With 15 items, the slowest call took 6 s.
- The largest `precision` and `max_steps`, 100,000 places, four tasks reporting on one scorecard, and `stet release` of a caller.

### Bug: ranges take minutes and come back partial on two or three criteria, if many items score 0
**Input A.** A league table of 3,000 items on three criteria, in which about 70% of the scores are 0, as counts of prizes or patents might be.
- The scores are whole, the weights are equal, and there are no limits.
- Start with `x = 1`. For each item in turn, and each of its criteria, set `x = x * 48271 % 2147483647`. The score is `max(0, x % 67 - 46)`. So the first three items score 0, 0, 0, then 18, 0, 0, then 0, 5, 0.
- Call `ranges()`.

**Input B.** 10,000 items on two pass-or-fail criteria, with equal weights and no limits. Item i scores `i % 2` and `i / 2 % 2`, so there are only four different rows. Call `ranges()`.

**Right answer.** Complete ranges, in seconds. This is SPEC.md's own case, a league table on a few criteria, and README.md gives 0.6 s for 1,000 items on three, with no warning about ties. In A, the first item's range is 853 to 1966, and a plain C program gets every range exactly in 7 s. B can be done by hand. An item that scores 0, 0 is behind half of the table if one criterion has all the weight, and otherwise behind three quarters, so its range is 5001 to 7501.

**What it did.** A took 3 minutes 36 seconds, and its first range was `853 to 1966 (partial, at widest 327 to 1966)`. B took 4 minutes 36 seconds, and its first was `5001 to 7501 (partial, at widest 3377 to 7501)`. The ranks that it found in A were all the true ones, but over half of its ranges can't be relied on as final.

| Items | Criteria | Scores | `ranges()` | With scores that seldom tie |
|-:|-:|-|-|-|
| 200 | 5 | as in A | 10 s, 41 partial | 0.4 s, none partial |
| 1,000 | 3 | as in A | 43 s, 366 partial | 0.9 s, none partial |
| 3,000 | 3 | A | 216 s, 1,673 partial | 9 s, none partial |
| 10,000 | 2 | B | 276 s, 2,500 partial | 27 s, none partial |

The last column's scores are `x % 67`, or `x % 1001` in the last row. The table of 1,000 items takes 67 s to finish with a billion steps, and 0.25 s if each criterion must have at least 1/1000 of the weight.

I have nothing to add to the five points for the owner above.
