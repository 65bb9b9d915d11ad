# Notes

## Open questions about the spec
- **Who counts as a holder, for "the fewest holders"?** Here it's each person who has the certificate or one of its substitutes on record, counted once, whatever the dates. Counting only those who are valid for the voyage would mean reading every list, which is what probing is there to avoid.
- **May a substitute take over in the middle of a voyage?** Here it may: each day has to be covered by the certificate or by a listed substitute.
- **May one certificate meet two requirements?** Here it may, if it's listed as a substitute, as a higher grade stands in for a lower one.
- **Do substitutes differ from berth to berth?** Here one list serves all berths. It works in one direction, and a substitute's own substitutes don't count.
- **How many is "a few"?** Two, unless `--missing` says otherwise.

## Rules that must always hold
1. Nobody is called qualified unless every requirement is covered on every day of the voyage. Duplicates never make up for a missing certificate.
2. Nobody who qualifies, or falls just short, is left out, whichever method runs. Back-to-back renewals are continuous cover, and a berth with no requirements matches everyone.
3. Each gap is named, with exactly the days that aren't covered.
4. When only full matches are wanted, probing starts with the requirement that has the fewest holders.
5. A change is saved whole or not at all, and once it's reported as saved, no crash or power cut loses it.
6. A damaged file is reported, and never gives a wrong answer.
