# Notes

## Rules that must always hold
1. Every rank or change of winner that I'm shown comes with exact weights that obey my limits and give it. In a report, those are the listed weights, read exactly as written before any "about".
2. An item that's worse on every criterion never ranks above the item that beats it, at any weights or at either end of their ranges. With measurements the two may tie, where anchors give both the same points.
3. If a range isn't marked as partial, no permitted weights take the item outside it. If it's partial, none take it outside the bounds that come with it.
4. No smaller change than the nearest upset would change the winner, and if I'm told that nothing can, nothing can.
5. No answer depends on rounding or overflow, however large, long or close the scores or measurements are. Points are exact fractions.
6. Many criteria or limits never keep me waiting without end, and many ties or zeros don't turn a table that takes seconds into one that takes minutes. A search that's too large stops, and its range is marked as partial.
7. On any scale, a better measurement never earns fewer points than a worse one, and equal measurements earn equal points.
8. On every scale but "as given", points lie from 0 to 100, and don't change if I multiply a criterion's measurements and its scale's numbers by the same positive number.
9. A bad measurement or scale is refused with an error, never a panic. A measurement's error names the item and the criterion. A scale's names the criterion, even when there are no items.
10. The percentages in each of a report's lists add up to exactly 100, and none is negative.
11. A report has one line for each item and one for the upset, whatever the names. Its ranks, partial marks and winners are the ones that the ranges and the nearest upset give.

## Other rules
- If several items lead now, the winner has changed as soon as any of them loses first place. So usually no weight has to move.
- An upset's winners are the first to take the lead, however soon a third item would take it from them.
- If several upsets are equally near, one is returned, and it's the same one each time.
- A range's weights needn't be the nearest to the current weights that give that rank.
- A rank between the two ends of a range may be out of reach, as when two rivals always pass the item together.
- A scorecard may have no items. It then has no ranges and no upset.
- Names are compared exactly, so "Price" and "price" are different criteria.
- A measurement may have leading zeros, and "-0" is 0.
- If a scorecard of measurements has several faults, one is reported. Faults in names, counts, weights and limits come first. Then the criteria are taken in order, each one's scale before its measurements.
