# Notes

## Open questions
- Should a site be warned of if it lost its first or last interval entirely? That can move a peak too, but only a break between two of a site's lines is a gap, so there's no warning.

## Rules that must always hold
1. A peak hour is sixty minutes of consecutive, fully counted intervals. A missing count of an allowed movement is never taken for zero.
2. No such hour is busier than the peak hour, and a tie goes to the earliest.
3. The vehicles entering an intersection equal those leaving it exactly, and so do their car equivalents.
4. The corridor's peak hour is the same time of day at every site, and fully counted at each.
5. Counts from different days are never combined without the table saying so.
6. No vehicle is counted twice at a site, or dropped without a word.
7. Every link has a row for each direction. It's compared whenever its two sites share a usable hour of the day, and is then flagged exactly if its counts differ by more than the tolerance.
8. Neighbors are only compared over fully counted hours at the same time of day, and never across days without the table saying so.
9. A factor that's printed as a bare number is always taken over 15 minutes.
10. After any growth and balancing, each direction of a link without driveways receives exactly the vehicles that were sent, or says `NOT BALANCED`. These numbers match both sites' balanced turns.
11. Balancing never changes a held site, a prohibited movement or a movement that was counted as zero, and no movement is negative. Growth does change a held site, but never those movements.
12. In balanced turns, the vehicles entering equal those leaving exactly, and so do their car equivalents.
13. Growth never changes the peak hour, which sites are held, the exit code, or any section that's printed without `--balance`.
14. A table with grown numbers always says so, and gives the percentage, in text and in CSV.
15. With or without growth, a direction says `NOT BALANCED` only if, at the end being balanced, its prohibited vehicles exceed the neighbor's number or its allowed movements add up to zero.
16. Growth never turns `balanced` into `LARGE CHANGE`, or any other verdict into `balanced`.
17. The sites' peak table, and the corridor's if it has a peak, warn of exactly the sites that have a gap.

## Other rules
- For each time of day, a site that was counted on several days uses the day on which the most sites fully counted that hour, then the day on which those sites were busiest, then the earliest. So days are only mixed when no one day covers the corridor at that time. A busier hour of mixed days beats a quieter one that was counted on one day. Days are never averaged.
- An hour may cross midnight, and is then shown with both dates.
- No site is dropped to get a corridor peak. There's none if one site has no usable hour, or if two sites' intervals never start together, such as quarter hours from 07:00 and from 07:05. The turns are then shown in each site's own peak hour.
- When there's a corridor peak, neighbors are compared in it and use its days, so that the tables agree. That holds even if a pair shares another day.
- When there's none, both directions of a link are compared in its pair's own peak hour: the hour that would be the corridor's if those two sites were the only ones. `Counted` gives that whole hour, or the sender's ` vs ` the receiver's if their days differ.
- A link whose sites share no hour has no numbers, the verdict `not compared`, and `no common hour` under `Counted`.
- The neighbors' notes give the mismatches out of the compared rows, if any were compared, then the rows that weren't out of all rows, if there are any, and then `DIFFERENT DAYS` for all of the compared hours together. With no links, the only note is `No two sites are linked.`
- In balancing, each allowed movement's share is rounded down, and the spare vehicles go, one each, to the largest fractions. A tie goes to the first in the turning table, read row by row.
- A direction is left as counted, apart from any growth, if its prohibited movements alone exceed the neighbor's number, or if its allowed ones were all counted as zero. The sites beyond it are still balanced, to the numbers that it's left with.
- A site that isn't held says `Balanced from`, even if none of its numbers changed. Its `DIFFERENT DAYS` note covers itself, the held site and all between them. The note of "Balance between neighbors" covers every linked site, with driveways or without.
- `--hold` may name one site twice. A bad `--hold` or a loop is refused even if there's no corridor peak. A loop is only refused with `--balance`.
- With no corridor peak, `--balance` adds only the note `There's no corridor peak hour to balance.`, even if there are no links. With a peak and no links, the note is `No two sites are linked.`, and every site is held.
- Growth can turn `balanced` into `NOT BALANCED`, as when the end being balanced has only prohibited vehicles, which don't grow.
- Any `--growth` above 0 is given in the notes, even if it's too small to change a number. `--growth 0` is still refused without `--balance`.
- Bicycles are vehicles. They're in the total that the heavy share is taken of, and in the comparison of neighbors.
- A site has at most four legs and three turns from each. A U-turn or a fifth leg is refused.
- Vehicles that make a banned turn or go the wrong way are included, and the turning table points them out. An absent row for such a movement means that nobody made it. A blank means that none of that class did, even beside a count of another class, so the interval is still fully counted.
- Vehicles on a leg that the site doesn't have are refused. Rows of zeros or blanks for one are accepted.
- A repeated row is refused, even if it's identical, and so is a column or a site that isn't known.
- A count is from 0 to 100,000, and a weight is from 0 to 100.
- Times are local, with no zone. When clocks go back, the repeated hour is refused as repeated rows. When they go forward, the skipped hour is `left out: no rows`, and is a gap.
- For a tie, an hour of mixed days is dated by its earliest site.
- The busiest 15 minutes may start at any interval of the hour, and a tie goes to the earliest. If intervals can't make up 15 minutes, the peak hour factor uses the busiest interval, scaled to an hour, and its cell gives that length, as in `0.88 (30 min)`. For the corridor, an interval is the shortest time that splits no site's. There's no factor if that's a whole hour, or if there's no traffic.
- A table combines days if its rows are from different days, or if one of its hours crosses midnight.
- An hour has to lie wholly within `--period`, which may run past midnight, and wholly on the dates given by `--date`. Neither narrows the list of what was counted, and a statement that there's no hour names them, except for `There's no corridor peak hour to balance.` A period that ends when it starts is 24 hours long. More than one `--period` is refused, even if they're equal.
- Shares and factors are rounded half up, and counted car equivalents are never rounded. A balanced movement's are rounded half up to two places, and totals are sums of movements. A mismatch is judged before rounding.
- In CSV input, columns may be in any order and be separated by commas, semicolons or tabs. Spaces around a cell are dropped, including tabs and no-break ones, inside its quotes or outside them. Any other text outside the quotes is refused. A line of just spaces is skipped, even before the header, and so is a row whose cells are all blank. Case only matters in a site's id and outside ASCII.
- In CSV output, a `'` is put before an id or a name that a spreadsheet would run as a formula or change as a number, such as `007` or `3-4`. An id that looks like a month and a number, such as `JUN1`, doesn't get one, and may be read as a date.
