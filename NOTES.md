# Notes

## Rules that must always hold
1. No litre of water and no milligram of salt is ever made or lost, in a split, in a merge or over a season.
2. Water never overtakes other water within a canal, whichever way it flows.
3. A full ring merges the two neighbors that are closest in salinity, and a ring with room merges nothing. The arriving parcel counts as one of the neighbors.
4. No water is ever saltier than the saltiest water that it came from, or fresher than the freshest. That's for whole-number salinities, since whole milligrams allow no finer: 3 L with 10 mg splits into 1 L with 3 mg, and 2 L with 7.
5. What flows into a junction flows out of it, and every pump and intake moves just its rate in force. That's the rate of the first-declared rule that's on and names it, or else the schedule's latest.
6. A long season takes no more memory than a short one, however often rules switch.
7. Only water that has flowed at an intake's junction counts toward its warning and its season's peak.
8. Rounding of milligrams aside, any step in which an intake would be over its limit with room for every parcel either counts in its hours, or starts at or after its `may hide a warning` time. That holds up to the earliest `may move a switch` time.
9. Rounding of milligrams aside, before the earliest `may move a switch` time, or throughout if there's none, every rule switches as it would with room for every parcel.
10. A run in which nothing merges never says that merging may hide a warning or move a switch.
11. The as-run schedule, run on the network without its rules and with the same `--every`, `--step` and `--parcels`, gives exactly the same rows, intake lines and accounts.
12. A suspended rule is never on, overrules nothing, and notes no `may move a switch` time. Suspending it for the whole season gives the same rows, intake lines and accounts as leaving it out of the network.
13. Orders before the season give exactly the results that they would if dated at its start. Orders after `end` give exactly those of leaving them out.

## Other rules
### Inputs
- A name is a letter, and then letters, digits, `-`, `_` or `.`. No two things share one.
- A network needs a canal, a canal joins two different places, and every junction has a canal.
- A byte-order mark at the start of an input doesn't count toward the first line's 10,000 bytes.
- If two lines of the schedule set the same thing at one time, the later wins.

### Flows
- What's pumped out at one place flows in from open water at the same moment. Storage, rain and evaporation aren't modeled.
- Resistance is linear: a free canal's flow is in proportion to the drop in level, and all open waters are at one level. A tide has to be given as a pump.
- Rounding to whole L/s puts a canal's flow off by less than 1 L/s, and never makes it run the wrong way.
- A flow that would empty a canal in less than a second is refused. So is one that brings a junction over a billion m³ in a second.
- Where no free canal leads to open water, the rates in force have to balance exactly, once all the lines for one time have been read and the rules have been judged.

### Parcels
- Of equally close pairs, the one with the least water merges, and then the one nearest the canal's FROM end.
- A parcel keeps its worst and its best salinity as whole milligrams, like its salt. A split's share of each is rounded down, and the rest stays behind. A full ring's merge rounds the worst up and the best down.

### Steps
- A step is cut short at a row, at a line of the schedule, and so that no water passes through a whole canal within it. The exception is an order that leaves its rule as it is, or that a later line for the same time undoes, since repeating an order would otherwise break rule 12.
- No step starts at the season's end, or at a time whose rates are refused. So no stretch is named as slowing the run then, and `--as-run` prints no rate or salinity for that time. No rule is judged at the end, and a refused run has no `end` line.

### Output
- There are rows at the start, at every interval from then on, and at the end. A row shows the water of the step that has just ended.
- An intake is first over its limit at the start of the first step whose water is above it. Water that's just at the limit isn't over.
- A stretch that slows the run is named with `--as-run` too. The run goes on even if that line can't be written.
- A rule that was suspended for even a second says so in the summary, as `suspended 0.0 hours`.
- The summary lists the targets that are pumps and then those that are intakes, each in declared order, whatever order the rules name them in.
