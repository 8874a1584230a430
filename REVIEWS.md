# Reviews

## 2027-01-08, at a721f78, after `--growth`

**No bug found.**

### Tried
- The 21 given cases, and 3,000 random networks against a separate model in exact fractions, comparing every balanced and grown cell in CSV. They had up to 12 sites, with ties, gaps, prohibited turns, driveways, `--hold`, mixed days and midnight. All agreed, and the other sections and the exit code never changed.
- About 45 odd, repeated or misplaced uses of `--growth`.
- Byte-order marks, other separators and line ends, repeated columns and JSON keys, the years 0 and 9999, and ids that look like formulas or numbers.
- A file that's empty, cut short, given twice, linked or piped, the report as its own input, and a full disk.
- A week of one-minute counts at 12 sites, shuffled, balanced and grown (1.4 s), and a chain of 2,000 sites (0.1 s).

### For the owner to decide
Each of these was seen, and breaks no written rule, but could hurt a user. The worst come first.

1. **Growth unbalances links, which hides `LARGE CHANGE`.** On example/, `--balance` makes every link agree, and flags elm to quay, where 595 counted become 716. With `--growth 2`, that row is 731 sent, 730 received and `NOT BALANCED`, which looks like mere rounding, and the flag is gone. Of the whole percentages from 1 to 100, 81 unbalance some direction, and 34 lose that flag. Should links be balanced again, as NOTES.md asks, or both verdicts be shown?
2. **Growth can change other verdicts too.** Hold a site that sends 25 in one movement, where its neighbor counts 24. That's `balanced`, but with `--growth 10` it's a `LARGE CHANGE`, as 28 against 26. And 100 sent against 110 prohibited vehicles received goes from `NOT BALANCED` to `balanced`. Both follow the ticket's arithmetic. Should a change be judged before growth?
3. **Mixed days can beat a shared day.** Two sites each count 500 at 07:00 on Tuesday. At noon, one counts 300 on Tuesday and the other 701 on Saturday. Noon is the peak, with a 57% `MISMATCH`, and is what's balanced and grown. Likewise, neighbors that agree on a shared day are compared across days if more sites were counted on another. The tables do say `DIFFERENT DAYS`, and `--date` can narrow the choice. Should a shared day win?
4. **A file that's cut inside its last number is accepted.** A last cell of `125`, cut to `12`, is read as 12 and `fully counted`. Should a missing final line end get a warning?
5. **A blank for a prohibited movement is a zero, with no note.** The interval is `fully counted`, though elsewhere a blank means "not counted".
6. **One failed site stops all balancing and growth,** even between sites that share an hour. So do intervals that start at 07:00 at one site and 07:05 at another. The report says there's no peak, and exits with 1.
7. **Some real count sheets are refused whole,** with exit 2: one with a U-turn row, even of zeros, or one that has the repeated hour when clocks go back.
8. **An id such as `JUN1` is written to CSV as it is,** so a spreadsheet may turn it into a date.

## 2027-01-08, at a39751d, the tables before balancing

**No bug found.** The review above modeled balancing and growth, so this one looked at the rest.

### Tried
- 2,000 random surveys against a separate model in exact fractions, comparing in CSV every cell of both peak tables, the mismatches, the turns and "What was counted", each `DIFFERENT DAYS` note and the exit code. They mixed all twelve interval lengths, offset starts, gaps, blanks, ties, zero weights, `--period`, `--date`, midnight, a leap day and new years, shuffled over two files. 864 had no corridor peak. All agreed.
- About 90 odd rows, numbers, dates, times, options and layouts, such as joined files, UTF-16, terminal escapes, misspelled keys and deeply nested JSON.
- About 30 odd ids in CSV, and diagrams with street names in seven scripts.
- A whole year at 12 sites. Quarter hours took 2 s. Five-minute counts took 10 s and 0.9 GB, or 15 s with a failed site.

### For the owner to decide
These are new. Each was seen, and could fairly be wanted, but could hurt a user. The worst come first.

1. **One blank cell can move the peak to a quiet day, and the peak tables don't say why.** Two sites are counted from 07:00 to 08:30, each with 2,000 an hour on Tuesday and 200 on Sunday. Blank one truck cell at 07:45 on Tuesday, and the corridor's peak falls from 4,000 to Sunday's 400, which is then balanced, with exit 0. Only "What was counted" mentions the blank. If an interval has no rows at all, even that table has no `left out` line, just a break in its times. Should a peak table say when a gap may hide a busier hour?
2. **A dead counter that writes zeros is `fully counted`.** In example/, set all of oak's 08:00 rows to zero. Its vehicles in the corridor's peak fall from 1,701 to 1,265, its factor from 0.89 to 0.66, and `--balance` holds elm in its place. Its link is flagged, but nothing points to the interval. Should an empty interval between busy ones get a note?
3. **A link to the wrong leg is accepted, and balanced.** In example/, join elm's east leg to quay's south leg, which is `exit_only`, or to quay's east leg. The slip shows only as a disagreement in the counts. With the east leg, `--balance` turns 416 vehicles into 716, as a `LARGE CHANGE`. Streets can bend, but should a two-way leg that's joined to a one-way leg be refused?
4. **Two bare factors may not be comparable.** Five-minute counts of 10, 10, 50, 50, 50 and then seven 10s give 0.40, since the busiest 15 minutes may start at 07:10. The same traffic in quarter hours gives 0.55. Should factors use the hour's four quarters?
5. **Two slips in options pass without a warning.** A second `--weights` replaces the first. And in `--date 2026-09-15 --date 2062-09-16`, the mistyped day has no counts, but is listed as considered.
6. **More harmless sheets are refused whole,** with exit 2: one with an empty last column, a line of just spaces, counts such as `40.0`, or the weight `2,3` in a file with semicolons. So is a space outside a quoted cell, as in `15, "east",straight`. That isn't standard CSV, but NOTES.md says that spaces around a cell are dropped.
