# Reviews

## 2027-01-08, at a721f78, after `--growth`

**No bug found.**

### Tried
- The 21 given cases, and 3,000 random networks against a separate model in exact fractions, comparing every balanced and grown cell in CSV. They had up to 12 sites, with ties, gaps, prohibited turns, driveways, `--hold`, mixed days and midnight. All agreed, and the other sections and the exit code never changed.
- About 45 odd, repeated or misplaced uses of `--growth`.
- Byte-order marks, other separators and line ends, repeated columns and JSON keys, the years 0 and 9999, and ids that look like formulas or numbers.
- A file that's empty, cut short, given twice, linked or piped, the report as its own input, and a full disk.
- A week of one-minute counts at 12 sites, shuffled, balanced and grown (1.4 s), and a chain of 2,000 sites (0.1 s).

### For the owner to decide
Each of these was seen, and breaks no written rule, but could hurt a user. The worst come first.

1. **Growth unbalances links, which hides `LARGE CHANGE`.** On example/, `--balance` makes every link agree, and flags elm to quay, where 595 counted become 716. With `--growth 2`, that row is 731 sent, 730 received and `NOT BALANCED`, which looks like mere rounding, and the flag is gone. Of the whole percentages from 1 to 100, 81 unbalance some direction, and 34 lose that flag. Should links be balanced again, as NOTES.md asks, or both verdicts be shown?
2. **Growth can change other verdicts too.** Hold a site that sends 25 in one movement, where its neighbor counts 24. That's `balanced`, but with `--growth 10` it's a `LARGE CHANGE`, as 28 against 26. And 100 sent against 110 prohibited vehicles received goes from `NOT BALANCED` to `balanced`. Both follow the ticket's arithmetic. Should a change be judged before growth?
3. **Mixed days can beat a shared day.** Two sites each count 500 at 07:00 on Tuesday. At noon, one counts 300 on Tuesday and the other 701 on Saturday. Noon is the peak, with a 57% `MISMATCH`, and is what's balanced and grown. Likewise, neighbors that agree on a shared day are compared across days if more sites were counted on another. The tables do say `DIFFERENT DAYS`, and `--date` can narrow the choice. Should a shared day win?
4. **A file that's cut inside its last number is accepted.** A last cell of `125`, cut to `12`, is read as 12 and `fully counted`. Should a missing final line end get a warning?
5. **A blank for a prohibited movement is a zero, with no note.** The interval is `fully counted`, though elsewhere a blank means "not counted".
6. **One failed site stops all balancing and growth,** even between sites that share an hour. So do intervals that start at 07:00 at one site and 07:05 at another. The report says there's no peak, and exits with 1.
7. **Some real count sheets are refused whole,** with exit 2: one with a U-turn row, even of zeros, or one that has the repeated hour when clocks go back.
8. **An id such as `JUN1` is written to CSV as it is,** so a spreadsheet may turn it into a date.
