# Notes

## Open questions
- **Which day stands for a site that was counted on several?** For each time of day, a site uses the day on which the most sites fully counted that hour, then the day on which those sites were busiest, then the earliest. So days are only mixed when no one day covers the corridor at that time. A busier hour of mixed days beats a quieter one that was counted on one day. Days are never averaged.
- **May a peak hour cross midnight?** Yes, since its intervals are consecutive. It's shown with both dates.
- **Are bicycles vehicles?** Yes. They're in the total that the heavy share is taken of, and in the comparison of neighbors.
- **Are there U-turns, or sites with five legs?** The spec names three turns, so a site has at most four legs, and a U-turn is refused.

## Rules that must always hold
1. A peak hour is sixty minutes of consecutive, fully counted intervals. A missing count is never taken for zero.
2. No such hour is busier than the peak hour, and a tie goes to the earliest.
3. The vehicles entering an intersection equal those leaving it exactly, and so do their car equivalents.
4. The corridor's peak hour is the same time of day at every site, and fully counted at each.
5. Counts from different days are never combined without the table saying so.
6. No vehicle is counted twice, or dropped without a word.
7. Neighbors that disagree by more than the tolerance are always flagged, and those that agree never are.
