# Notes

## Open questions about the spec
- **What does an export look like?** The spec doesn't say. It's taken to be an unzipped GTFS feed, which is what transit authorities publish.
- **When is an edition published?** On the date given at its import, so an old export can be added late without displacing a newer one. Of two with the same date, the later import counts as later.
- **What is a rider's journey compared with?** With the edition that the governing one replaced, unless the rider names the last edition that they saw.

## Rules that must always hold
1. Every export that I imported comes back byte for byte.
2. A sealed edition never changes, and an import that's cut short leaves all of its edition or none.
3. I'm never told of a change when the trips were only renumbered.
4. I'm told of every change to my journey.
5. Each service day is governed by the latest published edition that covers it, so one that's published ahead changes nothing before it starts.
6. A trip that runs past midnight follows the edition of the day on which its service began.
7. A damaged store gives me an error, and never a wrong timetable.
