# Notes

## Rules that must always hold
1. No litre of water and no milligram of salt is ever made or lost, in a split, in a merge or over a season.
2. Water never overtakes other water within a canal, whichever way it flows.
3. A full ring merges the two neighbors that are closest in salinity, and a ring with room merges nothing. The arriving parcel counts as one of the neighbors.
4. No water is ever saltier than the saltiest water that it came from, or fresher than the freshest. That's for whole-number salinities, since whole milligrams allow no finer: 3 L with 10 mg splits into 1 L with 3 mg, and 2 L with 7.
5. What flows into a junction flows out of it, and every pump and intake moves just its rate in force. That's the rate of the first-declared rule that's on and names it, or else the schedule's latest.
6. A long season takes no more memory than a short one, however often rules switch.
7. Only water that has flowed at an intake's junction counts toward its warning and its season's peak.
8. Rounding of milligrams aside, any step in which an intake would be over its limit with room for every parcel either counts in its hours, or starts at or after its `may hide a warning` time. That holds up to the earliest `may move a switch` time. A run in which nothing merges never says that merging may hide a warning.
9. Rounding of milligrams aside, before the earliest `may move a switch` time, or throughout if there's none, every rule switches as it would with room for every parcel. A run in which nothing merges never gives such a time.
10. The as-run schedule, run on the network without its rules and with the same `--every`, `--step` and `--parcels`, gives exactly the same rows, intake lines and accounts.
11. A suspended rule is never on, and overrules nothing.
12. Suspending a rule for the whole season gives the same rows, intake lines and accounts as leaving it out of the network.
13. Orders before the season give exactly the results that they would if dated at its start. Orders after `end` give exactly those of leaving them out.

## Other rules
- Every canal stays full, so what's pumped out at one place flows in from open water at the same moment. Storage, rain and evaporation aren't modeled.
- The schedule and the rules give only the flows of the pumps and the intakes, and the free canals carry whatever balances them.
- Resistance is linear: a free canal's flow is in proportion to the drop in level, and all open waters are at one level. A tide has to be given as a pump.
- By default a canal keeps 64 parcels, and a step is at most five minutes. Flows are always whole L/s. README.md has to say what each of these can do to a warning.
- Of equally close pairs, the one with the least water merges, and then the one nearest the canal's FROM end.
- A split's share of salt is rounded down to a milligram, and the rest stays behind.
- The worst and the best salinity are kept as whole milligrams in a parcel. A split rounds them as it does the salt, and a full ring's merge rounds the worst up and the best down.
- A step is cut short at a row, at a line of the schedule, and so that no water passes through a whole canal within it. So one small, fast canal slows the whole run, and `--every` can change the results slightly.
- The exception is a `suspend` or `resume` that leaves its rule as it is, or that a later line for the same time undoes. That cuts no step short, or repeating an order would break rule 12.
- A stretch that slows the run is named with `--as-run` too, but not for rates that are refused or that are set at the season's end. The run goes on even if that line can't be written.
- A flow that would empty a canal in less than a second is refused. So is one that brings a junction over a billion m³ in a second.
- Where no free canal leads to open water, the rates in force have to balance exactly, once all the lines for one time have been read and the rules have been judged. If two lines set the same thing at one time, the later wins.
- Where water divides, each canal's flow is rounded up or down to whole L/s, so it's off by less than 1 L/s and never runs the wrong way. Which way it's rounded can depend on the order of the network's lines. Junctions still balance exactly.
- An intake sees the water at its junction, even while it's off. If nothing flows there, it sees the last water that did.
- An intake is first over its limit at the start of the first step whose water is above it. Water that's just at the limit isn't over.
- No step starts at the season's end, so no rule is judged then, and `--as-run` leaves out the schedule's other lines for that time.
- `--as-run` may repeat a rate that hasn't changed, but only where rule 10 needs a line at that time.
- If a flow is refused, `--as-run` prints nothing for that time, and no `end` line.
- A rule that was suspended for even a second says so in the summary, as `suspended 0.0 hours`.
- The summary's targets are in the order of their own `pump` and `intake` lines, whatever order the rules name them in.
- There are rows at the start, at every interval from then on, and at the end. A row shows the water of the step that has just ended.
- A name is a letter, and then letters, digits, `-`, `_` or `.`. It has at most 200 bytes, and no two things share one.
- A `suspend` or `resume` of a name that was never declared gets `nothing named 'x' has been declared`, like any other line.
- A network needs a canal, a canal joins two different places, and every junction has a canal.
- A byte-order mark at the start of an input doesn't count toward the first line's 10,000 bytes.
