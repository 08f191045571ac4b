# Reviews

## 2027-01-08, at 1f7b646
No new bug was found. This review looked where the one below didn't. The code hasn't changed since, so that one's bug and its seven points still stand.

### For the owner to decide
README.md or NOTES.md allows each of these. Each was tried, and could hurt a user. The worst is first.

1. **One short, early warning silences `merging may hide a warning` for the season.** Run README.md's canal of 1,728,000 m³ to 1 July, with the river at 900 mg/L in its first two hours. The line is `first over 500 mg/L at 2027-04-21T00:00:00Z, 2.0 hours in all, peak 900.0 mg/L`, with no word of merging. With `--parcels 100000` it's 217.0 hours, so all of June's brackish water is lost with no sign.
2. **An age can be weeks off, with no sign.** In README.md's drought example, the bulbs' water at `2027-09-09T04:00:00Z` is 294.6 hours old, and 1249.9 with `--parcels 100000`. Six of the 13,179 rows are off by over a day. README.md warns of blurred ages only where salinity rises and falls a lot, but it happens in uniform water too. Keep that canal's river at 150, and stop its intake from 1 May to 1 July. At `2027-07-21T05:00:00Z` the age is 1228.5 hours, where 480.0 is right.
3. **Swapping two `water` lines can turn a warning on or off.** With the farm below at 30 L/s through April, it says `never over 500 mg/L, peak 150.0 mg/L`. With the first two lines swapped, it's over for all 720 hours, with a peak of 1145.0. Exact flows would give 647.5. Only NOTES.md says that the order matters.

       water sea 30000
       water lake 150
       junction j
       canal s sea j 1000 30000 59
       canal l lake j 1000 150 1
       intake farm j

4. **One small sluice makes a run take minutes.** Add `pump sluice j11_11 sea 10 200`, at 6,000 L/s, to the thousand canals of test/season.py. Ten days take 118 s, so half a year would take over half an hour. With 2,000 m³ in place of 10, they take 0.5 s. NOTES.md says that a small, fast canal slows the run, but nothing tells the user which canal it is, or that steps are down to a second.
5. **`--every` can decide a warning,** though NOTES.md says that it changes results "slightly". README.md's pulse through 40 canals is `never over`, with a peak of 453.7. It's over with `--every 6m`, at 504.1, and with `--every 1m`, at 799.1.
6. **A farm's own line can miss a warning that only a rule's line hints at.** Put a rule with HIGH 500 and LOW 400 at the end of README.md's canal, run to 1 July, and let it shut the inlet that keeps the sea from a second farm. That farm's line is just `never over 500 mg/L, peak 150.0 mg/L`. With `--parcels 100000` it's over for 142 hours, with a peak of 30,000. The rule's line does say that merging may move a switch.

### What was tried
- How water divides around loops, against an exact solver written for this review: 20,000 sets of rates on 5,000 random networks. They had parallel canals, several open waters, areas that only pumps reach, resistances up to a million and rates up to a billion. Every flow was off by less than 1 L/s, and none ran the wrong way.
- 870 seasons in which water of a fractional salinity is mixed to exactly an intake's limit. Rounding of milligrams gave no false warning.
- README.md's three example runs, each against a run with 100,000 parcels. Every salinity and peak agreed. Its table of merging is right too.
- Rates that change every ten minutes, on grids full of loops. Half a year of 1,000 canals took 10 s, and so did ten days of 10,000. With `--parcels 100000`, 1,000 canals took 3.6 GB, which is within what README.md says.
- Full and closed outputs, folders and swapped files as inputs, and a schedule that came a byte at a time, or was replaced or emptied while in use. Each gave the right answer, or the right exit code.
- The autumn clock change, a leap second, a season across 1970, one of no length, and offsets that pass the years 0 and 9999.

## 2027-01-07, at 148bb3b
One bug, of speed. No wrong answer, lost water or salt, or panic was found.

### Bug: a short step with many parcels takes minutes
README.md says to run again with more `--parcels`, for which it names 100,000, and also with a shorter `--step`. This does both, on its own example of nine canals:

    tmp/main example/polder.network example/dry-summer.schedule --step 10s --parcels 100000

- **Right:** a few seconds. With the same step, 64 parcels take 2.6 s, and 1,000,000 take 0.9 s.
- **Seen:** 230 s, and 185 s in another run, for the same summary as with 1,000,000. Nothing tells the user that asking for more parcels would be 200 times faster.

README.md's canal of 1,728,000 m³ does the same at `--step 10s`: 35 s with 100,000 parcels, and 0.1 s with 200,000.

### For the owner to decide
README.md or NOTES.md allows each of these. Each was tried, and could hurt a user.

1. **Whole L/s can lose a warning, with no sign.** An intake draws 30 L/s, of which 1 part in 61 should come from a sea at 30,000 mg/L and the rest from a lake at 150. That makes 639, but it says `never over 500 mg/L, peak 150.0 mg/L`.
2. **So can the default step.** Twenty minutes of 800 mg/L through README.md's 40 canals give `never over 500 mg/L, peak 453.7 mg/L`. With `--step 1m` the intake is over, with a peak of 799.1.
3. **A rule can shut a farm for the season.** With `rule shut j 500 400 0 farm 0` at the farm's own junction, two hours of a brackish river keep the rule on, and the farm over its limit, for 4,391 hours. The summary doesn't say that the water was standing.
4. **Merging can hide a warning.** README.md's canal, run to 1 July, says `never over`, though it's over from 2 June. Here the line does say that merging may hide a warning.
5. **An order from before the season moves its start.** Sort `2027-03-01 suspend flush` into the example's schedule, as README.md does with its order. There's then an extra month of rows, and the bulbs' water on 2 April is 768 hours old instead of 24. The intakes' lines are as with the order dated 1 April.
6. **An order that's lifted as the season ends, or later, loses the summary.** The same `sort` puts `2027-10-01 resume flush` after the `end` line. All the rows are printed, and then it exits with 1 and `nothing may follow the end of the season`.
7. **The crews can get a line that changes nothing,** which is the open question in NOTES.md. `2027-05-15T00:01:00Z suspend flush` makes `--as-run` print `pump outfall 4000` at that time, though the pump was already at 4000.

### What was tried
- 15,000 random seasons with rules and orders, against a model written for this review. Every row and summary agreed. They had reversing flows, 1 to 64 parcels, ties with the limits, and orders that were repeated, undone, within a wait, between steps or at either end. Their free canals had no loops, so how water divides wasn't checked independently.
- Those, and 15,000 more with loops, against rules 8, 9, 10 and 12 of NOTES.md. All held.
- Names of 200 and 201 bytes, also accented, a rule called `suspend`, orders for things that aren't rules, odd times and offsets, and the options' limits.
- Inputs that were empty, cut short, doubled, linked or had a byte-order mark and CRLF, and both outputs piped back in as the schedule.
- Ten years at the largest volumes, rates and salinities, and three days of grids and ladders of up to 51,000 canals. With 2,000 rules and an order every seven minutes, two years took the same 2.5 MB as ten days.

### What README.md calls proved
Two things that it seemed to cover are only tested, and it now says so.
- **The peaks, and keeping a junction's starting mix out of them.** In a copy where each row's peak began at the last row's salinity, the starting mix got into the season's peak. The gauge's claims were still proved, and only tests failed.
- **The salinity of the water that fills a canal.** The claims allow open water to give any salinity in the network's range, as long as the accounts count it.
