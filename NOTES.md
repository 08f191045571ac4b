# Notes

## Open questions
SPEC.md is a brief, so these were decided without the owner.

- **Do water levels change?** Here they don't. Every canal stays full, so what's pumped out at one place flows in from open water at the same moment. Storage, rain and evaporation aren't modeled.
- **Where do the flows come from?** The schedule gives only the pumps and the intakes, and the other canals carry whatever balances them.
- **How does water divide around a loop, or between two open waters?** Here it goes by a resistance that the network gives each canal, with flow in proportion to the drop in level, and all open waters at one level. A tide has to be given as a pump.
- **Does an arriving parcel count when a full ring looks for its closest pair?** Here it does. Otherwise a sharp front could be blurred to make room for water that's just like its neighbor.
- **Is 64 parcels a safe default?** The spec's merge rule can put off a warning by a month, or hide it, and the output gives no sign of that. README.md has an example. The default is still 64, since more costs time and memory on a large network.
- **Is five minutes a safe default step?** Each junction averages a step's water, so a long row of them can hide a pulse that lasts several steps. README.md has an example. A step of one minute shows that one, but there are five times as many steps to run.
- **Are whole L/s fine enough?** A seep of sea water under 1 L/s becomes 0 or 1, which can decide a small intake's warning. README.md has an example. The alternative is to keep flows in finer units, and carry the fractions of a litre from step to step.
- **What does an intake see before any water has flowed at its junction?** Here it's an equal mix of the stretches that meet there, even a shut lock's. If water flows from the first second, that mix counts only toward the peak, so the summary can say `never over` with a peak above the limit. If it starts a second later, the mix counts as over, and the season's start takes the place of the date when salt really arrives. The alternatives are to leave shut pumps out of the mix, or to count only water that has flowed. Both give fewer warnings, and the second gives none for a ditch that's brackish and still.
- **Is rule 4 meant to a fraction of a mg/L?** Here it's read as being about whole-number salinities, as the inputs and limits are. With whole milligrams it can't be finer: 3 L with 10 mg splits into 1 L with 3 mg, and 2 L with 7.

## Rules that must always hold
1. No litre of water and no milligram of salt is ever made or lost, in a split, in a merge or over a season.
2. Water never overtakes other water within a canal, whichever way it flows.
3. A full ring merges the two neighbors that are closest in salinity, and a ring with room merges nothing.
4. No water is ever saltier than the saltiest water that it came from, or fresher than the freshest.
5. What flows into a junction flows out of it, and every pump and intake moves just what the schedule says.
6. A long season takes no more memory than a short one.

## Other rules
- Of equally close pairs, the one with the least water merges, and then the one nearest the canal's FROM end.
- A split's share of salt is rounded down to a milligram, and the rest stays behind.
- A step is cut short at a row, at a line of the schedule, and so that no water passes through a whole canal within it. So one small, fast canal slows the whole run, and `--every` can change the results slightly.
- A flow that would empty a canal in less than a second is refused. So is one that brings a junction over a billion m³ in a second.
- Where no free canal leads to open water, the pumps and intakes have to balance exactly, once all the lines for one time have been read. If two lines set the same thing at one time, the later wins.
- Where water divides, each canal's flow is rounded up or down to whole L/s, so it's off by less than 1 L/s and never runs the wrong way. Which way it's rounded can depend on the order of the network's lines. Junctions still balance exactly.
- An intake sees the water at its junction, even while it's off. If nothing flows there, it sees the last water that did, or before any has, an equal mix of the canals that meet there.
- An intake is first over its limit at the start of the first step whose water is above it. Water that's just at the limit isn't over.
- There are rows at the start, at every interval from then on, and at the end. A row shows the water of the step that has just ended.
- A name is a letter, and then letters, digits, `-`, `_` or `.`. No two things share one.
- A network needs a canal, a canal joins two different places, and every junction has a canal.
