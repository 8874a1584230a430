# Notes

## Open questions
- **Which day stands for a site that was counted on several?** For each time of day, a site uses the day on which the most sites fully counted that hour, then the day on which those sites were busiest, then the earliest. So days are only mixed when no one day covers the corridor at that time. A busier hour of mixed days beats a quieter one that was counted on one day. Days are never averaged.
- **May a peak hour cross midnight?** Yes, since its intervals are consecutive. It's shown with both dates.
- **What if one site has no usable hour?** The corridor then has no peak hour, and neighbors aren't compared. The site is never dropped to get one. The turns are shown in each site's own peak hour. The same happens if two sites' intervals never start together, such as quarter hours from 07:00 and from 07:05. The alternative is to compare each pair of neighbors that does share an hour.
- **Should neighbors be compared on a day that they share?** Each uses its day in the corridor's table, so the tables agree. If those days differ, two sites that agree on a day that both counted can be flagged, or two that disagree on it can pass. The row shows both dates. The alternative is to choose a day for each link.
- **Is an interval fully counted if a prohibited movement has a blank?** Yes, even if another class made that movement, as with 40 cars and a blank for trucks. The alternative is to leave such an interval out, so that noting one offender beside blanks would cost the site those hours.
- **Should there be a peak hour factor if intervals can't make up 15 minutes?** There is one, as described below, but it can't be compared with the usual factor: the same traffic can give 0.70 in 5-minute intervals, 0.58 in 10 and 0.88 in 30. Only the busiest part's length shows that. The alternative is to print no factor.
- **Are bicycles vehicles?** Yes. They're in the total that the heavy share is taken of, and in the comparison of neighbors.
- **Are there U-turns, or sites with five legs?** The spec names three turns, so a site has at most four legs, and a U-turn is refused.

## Rules that must always hold
1. A peak hour is sixty minutes of consecutive, fully counted intervals. A missing count of an allowed movement is never taken for zero.
2. No such hour is busier than the peak hour, and a tie goes to the earliest.
3. The vehicles entering an intersection equal those leaving it exactly, and so do their car equivalents.
4. The corridor's peak hour is the same time of day at every site, and fully counted at each.
5. Counts from different days are never combined without the table saying so.
6. No vehicle is counted twice at a site, or dropped without a word.
7. Neighbors whose counts in the corridor's peak hour differ by more than the tolerance are always flagged, and others never are.

## Other rules
- Vehicles that make a banned turn or go the wrong way are included, and the turning table points them out. A blank or absent count of such a movement means that nobody made it.
- Vehicles on a leg that the site doesn't have are refused. Rows of zeros or blanks for one are accepted.
- A repeated row is refused, even if it's identical, and so is a column or a site that isn't known.
- A count is from 0 to 100,000, and a weight is from 0 to 100.
- Times are local, with no zone. When clocks go back, the repeated hour is refused as repeated rows. When they go forward, the skipped hour is a gap.
- For a tie, an hour of mixed days is dated by its earliest site.
- The busiest 15 minutes may start at any interval of the hour, and a tie goes to the earliest. If intervals can't make up 15 minutes, the peak hour factor uses the busiest interval, scaled to an hour. For the corridor, an interval is the shortest time that splits no site's. There's no factor if that's a whole hour, or if there's no traffic.
- A table combines days if its rows are from different days, or if one of its hours crosses midnight.
- An hour has to lie wholly within `--period`, which may run past midnight, and wholly on the dates given by `--date`. Neither narrows the list of what was counted, and a statement that there's no hour names them. A period that ends when it starts is 24 hours long, and if `--period` is repeated, the last one is used.
- Shares and factors are rounded half up, and car equivalents are never rounded. A mismatch is judged before rounding.
- In CSV input, columns may be in any order and be separated by commas, semicolons or tabs. Spaces around a cell are dropped, including no-break ones. Case only matters in a site's id and outside ASCII.
- In CSV output, a `'` is put before an id or a name that a spreadsheet would run as a formula or change as a number, such as `007` or `3-4`. An id that looks like a month and a number, such as `JUN1`, doesn't get one, and may be read as a date.
