# Notes

## Rules that must always hold
1. A peak hour is sixty minutes of consecutive, fully counted intervals. A missing count of an allowed movement is never taken for zero.
2. No such hour is busier than the peak hour, and a tie goes to the earliest.
3. The vehicles entering an intersection equal those leaving it exactly, and so do their car equivalents, whether they're counted, balanced or grown.
4. Sites are only added up or compared over hours that are at the same time of day, and fully counted at each.
5. Counts from different days are never combined or compared without the table saying so.
6. No vehicle is counted twice at a site, or dropped without a word.
7. Every link has a row for each direction. It's compared whenever its two sites share a usable hour of the day, and is then flagged exactly if its counts differ by more than the tolerance.
8. A factor that's printed as a bare number is always taken over 15 minutes.
9. The sites' peak table, and the corridor's if it has a peak, warn of exactly the sites that have a gap.
10. After any growth and balancing, each direction of a link without driveways receives exactly the vehicles that were sent, or says `NOT BALANCED`. It only says that if, at the end being balanced, its prohibited vehicles exceed the neighbor's number or its allowed movements add up to zero. Its numbers match both sites' balanced turns.
11. Neither balancing nor growth changes a prohibited movement or one that was counted as zero, or makes any movement negative. Only growth changes a held site.
12. A table with grown numbers always says so, and gives the percentage, in text and in CSV.
13. Balancing and growth only affect the tables that `--balance` adds. Growth never decides which sites are held, or turns `balanced` into `LARGE CHANGE`, or any other verdict into `balanced`.

## Other rules

### Input
- In CSV input, columns may be in any order and be separated by commas, semicolons, vertical bars or tabs. Case only matters in a site's id and outside ASCII.
- Spaces around a cell are dropped, including tabs and no-break ones, inside its quotes or outside them. Any other text outside the quotes is refused. A line of just spaces is skipped, even before the header, and so is a row whose cells are all blank.
- A count is from 0 to 100,000, and a weight is from 0 to 100.
- A repeated row is refused, even if it's identical, and so is a column or a site that isn't known.
- Vehicles on a leg that the site doesn't have are refused. Rows of zeros or blanks for one are accepted.
- Vehicles that make a banned turn or go the wrong way are included, and the turning table points them out. An absent row for such a movement means that nobody made it. A blank means that none of that class did, even beside a count of another class, so the interval is still fully counted.
- Times are local, with no zone. When clocks go back, the repeated hour is refused as repeated rows. When they go forward, the skipped hour is `left out: no rows`, and is a gap.

### Peak hours
- An hour may cross midnight, and is then shown with both dates. A table with such an hour combines days, just as one does whose rows are from different days.
- An hour has to lie wholly within `--period`, which may run past midnight, and wholly on the dates given by `--date`. A period that ends when it starts is 24 hours long. Neither option narrows the list of what was counted, and a statement that there's no hour names them, except for `There's no corridor peak hour to balance.`
- A site is only warned of for a gap if `--period` and `--date` both allow the same minute of it.
- For each time of day, a site that was counted on several days uses the day on which the most sites fully counted that hour, then the day on which those sites were busiest, then the earliest. So days are only mixed when no one day covers the corridor at that time, and they're never averaged.
- A busier hour of mixed days beats a quieter one that was counted on one day. For a tie, an hour of mixed days is dated by its earliest site.
- No site is dropped to get a corridor peak. There's none if one site has no usable hour, or if two sites' intervals never start together, such as quarter hours from 07:00 and from 07:05. The turns are then shown in each site's own peak hour.
- The busiest 15 minutes may start at any interval of the hour, and a tie goes to the earliest. If intervals can't make up 15 minutes, the peak hour factor uses the busiest interval, scaled to an hour. For the corridor, an interval is the shortest time that splits no site's. There's no factor if that's a whole hour, or if there's no traffic.

### Neighbors
- In the corridor's peak hour, neighbors use its days, so that the tables agree, even if a pair shares another day.
- A pair's own peak hour is the one that would be the corridor's if those two sites were the only ones. `Counted` then gives that whole hour, or the sender's ` vs ` the receiver's if their days differ.
- A link that's `not compared` has no numbers, and `no common hour` under `Counted`.
- The neighbors' notes give the mismatches out of the compared rows, if any were compared, then the rows that weren't out of all rows, if there are any, and then `DIFFERENT DAYS` for all of the compared hours together. With no links, the only note is `No two sites are linked.`

### Balancing and growth
- Balancing uses the corridor's peak hour even with `--own-peaks`. The busiest site is the one with the most counted car equivalents in it, and a tie goes to the layout's first.
- A site is only balanced on its leg toward the held one, in both directions. Prohibited movements keep their counts, and the allowed ones share the rest. Each share is rounded down, and the spare vehicles go, one each, to the largest fractions. A tie goes to the first in the turning table, read row by row.
- A direction that can't be balanced is left as counted, apart from any growth. The sites beyond it are balanced to the numbers that it's left with.
- A site that isn't held says `Balanced from`, even if none of its numbers changed. Its `DIFFERENT DAYS` note covers itself, the held site and all between them. The note of "Balance between neighbors" covers every linked site, with driveways or without.
- `--hold` can be repeated, and may name one site twice. `--balance` refuses an unknown site, two sites of one group, and a loop, such as two links between the same sites, even if there's no corridor peak.
- With no corridor peak, `--balance` adds only the note `There's no corridor peak hour to balance.`, even if there are no links. With a peak and no links, the note is `No two sites are linked.`, and every site is held.
- Growth can turn `balanced` into `NOT BALANCED`, as when the end being balanced has only prohibited vehicles, which don't grow.
- `--growth` has at most one decimal place, and 0 is the same as no growth. Any more is given in the notes, even if it's too small to change a number.

### Numbers and output
- Bicycles are vehicles. They're in the total that the heavy share is taken of, and in the comparison of neighbors.
- Shares and factors are rounded half up, and counted car equivalents are never rounded. A balanced or grown movement's are scaled from its count to the vehicles shown, and rounded once, half up, to two places. Totals are sums of movements.
- `Change` is the vehicles shown minus those counted, so it includes any growth.
- A mismatch is judged before rounding, and a large change is judged like a mismatch.
- In CSV output, a `'` is put before an id or a name that a spreadsheet would run as a formula or change as a number, such as `007` or `3-4`. An id that looks like a month and a number, such as `JUN1`, doesn't get one, and may be read as a date.
