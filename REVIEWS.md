# Reviews

## 2027-01-07, at 148bb3b
One bug, of speed. No wrong answer, lost water or salt, or panic was found.

### Bug: a short step with many parcels takes minutes
README.md says to run again with more `--parcels`, for which it names 100,000, and also with a shorter `--step`. This does both, on its own example of nine canals:

    tmp/main example/polder.network example/dry-summer.schedule --step 10s --parcels 100000

- **Right:** a few seconds. With the same step, 64 parcels take 2.6 s, and 1,000,000 take 0.9 s.
- **Seen:** 230 s, and 185 s in another run, for the same summary as with 1,000,000. Nothing tells the user that asking for more parcels would be 200 times faster.

README.md's canal of 1,728,000 m³ does the same at `--step 10s`: 35 s with 100,000 parcels, and 0.1 s with 200,000.

### For the owner to decide
README.md or NOTES.md allows each of these. Each was tried, and could hurt a user.

1. **Whole L/s can lose a warning, with no sign.** An intake draws 30 L/s, of which 1 part in 61 should come from a sea at 30,000 mg/L and the rest from a lake at 150. That makes 639, but it says `never over 500 mg/L, peak 150.0 mg/L`.
2. **So can the default step.** Twenty minutes of 800 mg/L through README.md's 40 canals give `never over 500 mg/L, peak 453.7 mg/L`. With `--step 1m` the intake is over, with a peak of 799.1.
3. **A rule can shut a farm for the season.** With `rule shut j 500 400 0 farm 0` at the farm's own junction, two hours of a brackish river keep the rule on, and the farm over its limit, for 4,391 hours. The summary doesn't say that the water was standing.
4. **Merging can hide a warning.** README.md's canal, run to 1 July, says `never over`, though it's over from 2 June. Here the line does say that merging may hide a warning.
5. **An order from before the season moves its start.** Sort `2027-03-01 suspend flush` into the example's schedule, as README.md does with its order. There's then an extra month of rows, and the bulbs' water on 2 April is 768 hours old instead of 24. The intakes' lines are as with the order dated 1 April.
6. **An order that's lifted as the season ends, or later, loses the summary.** The same `sort` puts `2027-10-01 resume flush` after the `end` line. All the rows are printed, and then it exits with 1 and `nothing may follow the end of the season`.
7. **The crews can get a line that changes nothing,** which is the open question in NOTES.md. `2027-05-15T00:01:00Z suspend flush` makes `--as-run` print `pump outfall 4000` at that time, though the pump was already at 4000.

### What was tried
- 15,000 random seasons with rules and orders, against a model written for this review. Every row and summary agreed. They had reversing flows, 1 to 64 parcels, ties with the limits, and orders that were repeated, undone, within a wait, between steps or at either end. Their free canals had no loops, so how water divides wasn't checked independently.
- Those, and 15,000 more with loops, against rules 8, 9, 10 and 12 of NOTES.md. All held.
- Names of 200 and 201 bytes, also accented, a rule called `suspend`, orders for things that aren't rules, odd times and offsets, and the options' limits.
- Inputs that were empty, cut short, doubled, linked or had a byte-order mark and CRLF, and both outputs piped back in as the schedule.
- Ten years at the largest volumes, rates and salinities, and three days of grids and ladders of up to 51,000 canals. With 2,000 rules and an order every seven minutes, two years took the same 2.5 MB as ten days.

### What README.md calls proved
Two things that it seemed to cover are only tested, and it now says so.
- **The peaks, and keeping a junction's starting mix out of them.** In a copy where each row's peak began at the last row's salinity, the starting mix got into the season's peak. The gauge's claims were still proved, and only tests failed.
- **The salinity of the water that fills a canal.** The claims allow open water to give any salinity in the network's range, as long as the accounts count it.
