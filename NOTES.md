# Notes

## Open questions about the spec
- **How do ties rank?** The spec doesn't say. Here, an item's rank is 1 plus the number of items with a strictly higher total, so tied items share the better rank (1, 2, 2, 4). A best rank may therefore be one that's only reached in a tie.
- **What's "the smallest change"?** Here, it's the least weight moved from some criteria to others. Going from 50/30/20 to 40/35/25 moves 10 points.
- **Which weights are "the nearest that change the leader"?** Strictly, there are none: at the nearest point the rival only draws level, and any step past it wins. So the answer has both that tipping point and weights just past it.
- **What if several items lead now?** Here, the winner has changed as soon as any of them loses first place. So the answer is usually that no weight has to move, which doesn't make a tie look safer than it is.
- **How long can a table be?** The spec doesn't say. Here, there's no limit, but the time for the ranges grows with the square of the number of items, whatever `max_steps` is. That suits a few thousand. Longer tables would need a call for chosen items' ranges.

## Rules that must always hold
1. Every rank that I'm shown comes with exact weights that obey my limits and give that rank.
2. An item that's worse on every criterion never ranks above the item that beats it, at any weights or at either end of their ranges.
3. If a range isn't marked as partial, no permitted weights take the item outside it. If it's partial, none take it outside the bounds that come with it.
4. The weights that are said to change the winner obey my limits and do change it.
5. No smaller change would change the winner, and if I'm told that nothing can, nothing can.
6. No answer depends on rounding or overflow, however large or close the scores are.
7. Many criteria or limits never keep me waiting without end. A search that's too large stops, and its range is marked as partial.

## Other rules
- A rival that can draw level with a leader, but never pass it, doesn't change the winner.
- An upset's winners are the first to take the lead, however soon a third item would take it from them.
- If several upsets are equally near, one is returned, and it's the same one each time.
- A range's weights are round ones, such as tenths or hundredths, where the search finds some that do the same job. They needn't be the nearest to the current weights.
- A rank between the two ends of a range may be out of reach, as when two rivals always pass the item together.
- A scorecard may have no items. It then has no ranges and no upset.
- Names are compared exactly, so "Price" and "price" are different criteria.
