# Notes

## Open questions about the spec
- Should a report quote more names than it does? An item named `Upset` has a line that starts `Upset: best`, and a name may hold a character that some viewers show as a line break, such as U+2028. The owner's rule doesn't quote those, so for now they're written as given.

## Rules that must always hold
1. Every rank that I'm shown comes with exact weights that obey my limits and give that rank.
2. An item that's worse on every criterion never ranks above the item that beats it, at any weights or at either end of their ranges. With measurements the two may tie, where anchors give both the same points.
3. If a range isn't marked as partial, no permitted weights take the item outside it. If it's partial, none take it outside the bounds that come with it.
4. The weights that are said to change the winner obey my limits and do change it.
5. No smaller change would change the winner, and if I'm told that nothing can, nothing can.
6. No answer depends on rounding or overflow, however large, long or close the scores or measurements are. Points are exact fractions.
7. Many criteria or limits never keep me waiting without end. A search that's too large stops, and its range is marked as partial.
8. On any scale, a better measurement never earns fewer points than a worse one, and equal measurements earn equal points.
9. On every scale but "as given", points lie from 0 to 100, and don't change if I multiply a criterion's measurements and its scale's numbers by the same positive number.
10. A bad measurement or scale is refused with an error, never a panic. A measurement's error names the item and the criterion. A scale's names the criterion, even when there are no items.
11. The percentages in each of a report's lists add up to exactly 100, and none is negative.
12. A report's ranks, partial marks and winners are the ones that the ranges and the nearest upset give.
13. Many ties or zeros don't turn a table that takes seconds into one that takes minutes.
14. The weights that a report lists, read exactly as written before any "about", obey my limits and give that rank or those winners.
15. A report has one line for each item and one for the upset, whatever the names.

## Other rules
- An item's rank is 1 plus the number of items with a strictly higher total, so tied items share the better rank (1, 2, 2, 4). A best rank may be one that's only reached in a tie.
- The smallest change is the least weight moved from some criteria to others. Going from 50/30/20 to 40/35/25 moves 10 points.
- At the nearest weights a rival only draws level, and any step past them wins. So an upset has both that tipping point and weights just past it.
- If several items lead now, the winner has changed as soon as any of them loses first place. So usually no weight has to move.
- A table may be of any length, but the time for the ranges grows with the number of items times the number of different rows of points. There's no call for chosen items' ranges.
- A rival that can draw level with a leader, but never pass it, has a best rank of 1, and is no upset.
- An upset's winners are the first to take the lead, however soon a third item would take it from them.
- If several upsets are equally near, one is returned, and it's the same one each time.
- A range's weights are round ones, such as tenths or hundredths, where the search finds some that do the same job. They needn't be the nearest to the current weights.
- A rank between the two ends of a range may be out of reach, as when two rivals always pass the item together.
- A scorecard may have no items. It then has no ranges and no upset.
- Names are compared exactly, so "Price" and "price" are different criteria.
- A measurement may have leading zeros, and "-0" is 0.
- If a scorecard of measurements has several faults, one is reported. Faults in names, counts, weights and limits come first. Then the criteria are taken in order, each one's scale before its measurements.
- A scorecard of measurements lists its `items` by name alone, with no whole scores.
