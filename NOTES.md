# Notes

## Open questions
SPEC.md is a brief, so these were decided without the owner.

- **Do water levels change?** Here they don't. Every canal stays full, so what's pumped out at one place flows in from open water at the same moment. Storage, rain and evaporation aren't modeled.
- **Where do the flows come from?** The schedule gives only the pumps and the intakes, and the other canals carry whatever balances them.
- **Does an arriving parcel count when a full ring looks for its closest pair?** Here it does. Otherwise a sharp front could be blurred to make room for water that's just like its neighbor.

## Rules that must always hold
1. No litre of water and no milligram of salt is ever made or lost, in a split, in a merge or over a season.
2. Water never overtakes other water within a canal, whichever way it flows.
3. A full ring merges the two neighbors that are closest in salinity, and a ring with room merges nothing.
4. No water is ever saltier than the saltiest water that it came from, or fresher than the freshest.
5. What flows into a junction flows out of it, and every pump and intake moves just what the schedule says.
6. A long season takes no more memory than a short one.
