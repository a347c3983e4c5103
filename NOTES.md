# Notes

## Rules that must always hold
A name in italics is one of the [limits in README.md](README.md#limits), which qualifies the rule.

1. Every export that I imported comes back byte for byte, and one that's replaced during its import is never sealed as a mix. See *Bad downloads*.
2. A sealed edition never changes, and an import that's cut short leaves all of its edition or none.
3. I'm never told of a change when the trips were only renumbered, even if my journey ran out during the earlier edition. Republishing the latest published edition with only its trips renumbered never changes my outlook. See *Expired rides*.
4. I'm told of every ride in my hours that's added, removed or moved between the timetables that are compared, apart from the shifts within a tolerance that I give an outlook. See *Transfers*, *Tolerance* and *Unreported changes*.
5. Each service day is governed by the latest published edition that covers it. So one that's published ahead changes nothing before it starts, and no import changes the departures that I could already see for a day before its start, whatever it calls my stop. The holidays that it lists don't move its start, apart from those that it adds when no row of its calendar.txt runs on any day of the week. See *Early starts* and *No withdrawal*.
6. A trip that runs past midnight follows the edition of the day on which its service began.
7. A damaged store gives me an error, and never a wrong timetable. See *Lost files* and *No repair*.
8. Last week's holiday neither invents nor hides a change to my regular weekday bus. See *Missed holidays* and *False holidays*.
9. Giving my stop a new name that no other stop has had never tells me that my buses changed. See *Renamed stops*.
10. An export with a trip that has no stop times is never sealed unless I allow it.
11. `--since` never takes me to have seen an edition that was imported after the one I name.
12. An outlook accounts for every day that I ask about, and never calls one usual if a ride in my hours differs from the usual service. See *Uncovered nights* and *False holidays*.
13. `changes` names the editions behind every change that it shows.

## Other rules
Importing
- Of two editions with the same publication date, the later import counts as later.
- The publication date isn't compared with today's, and an edition counts from its import.
- An import seals nothing if its files and dates are those of the last edition with its publication date. It fails if that edition is damaged.
- An export is refused if it has no dates and is given none. So is one that has a subfolder, a link that leads out of it, a file whose name begins with `.partial-tree-of-`, a repeated ID, an unknown one other than a parent station, or a trip that goes back in time or runs past 99:59:59.
- An export counts as changed during its import even if a file was only touched, or given new permissions. If that's a store's first import, it may leave the store's folder, empty. If a link is switched in the very instant that the import follows it, the refusal can say that access is denied.
- Repeating an import of trips with no stop times needs `--allow-empty-trips` again. Such trips never run.
- A file needs its columns even if it has no rows. An optional file that's blank counts as missing.
- An import refuses a store that's the export's folder or inside it. An export may be inside the store.
- An import's counts match trips that have the same stops, with the same rules for boarding and alighting, and the same days of the week. Identical ones go first, and then the nearest starts, up to 30 minutes apart. A change to holidays, frequencies or a trip's route isn't counted there, but riders' questions do see it.

Departures
- A day runs from midnight to midnight.
- An edition governs a day that it covers even if it runs nothing then.
- A day that no edition covers is an error, unless a trip from an earlier day runs into it.
- Nothing departs from a trip's last stop, or where nobody may board.
- Blank times are estimated evenly between the timed stops, and rounded down to whole minutes from the earlier one.
- A trip in frequencies.txt is shown at every interval, even if its times aren't exact. Rows that overlap all run, and nothing limits how many vehicles they make.
- The To column is the trip's headsign, or else its last stop. A stop_headsign isn't used.

Changes
- Rides are matched by their route's name and nearest departures, up to 30 minutes apart. Those that serve the same stops on the way are matched first, so an express stays an express (but see *Renumbered stops*). Of equally near pairs, the earlier goes first.
- Where rides that leave together leave a choice, the old and new ride whose lengths differ least are matched first. Of equally close pairs, the one with the shortest ride goes first. Lengths never alter which times of departure are paired, even if an earlier and a later one are equally near.
- Other stops on the way, with the same departure and arrival, are no change. In matching, such rides all count as serving the stops whose IDs sort last.
- A route's name is its short name, or else its long one, or else its ID. So if it has neither name, a new ID shows its rides as removed and added.
- A journey runs out on each day of the week by itself, so Sunday rides that go on don't keep it running on Tuesdays. A ride past midnight counts for the day on which its service began.
- Where `changes` sets a past holiday aside, a ride that the holiday added doesn't keep the journey from having run out.
- `--between` includes both ends, and goes on into the next day if its end is before its start. A shift is shown if its old or its new time is inside.

Outlook
- Each service day that can reach a day asked about is compared with its weekday's usual service, even one that isn't itself asked about or comes before the first day. An outlook uses the editions of just those service days and their usual services.
- A ride is in the rider's hours whichever service day it belongs to, even one with no usual service.
- Rides are matched and kept to the rider's hours before small shifts are left out. So a tolerance never changes which rides make a shift, and a small shift into or out of those hours is left out too.
- `Only small shifts:` comes before `As usual:`. It lists a day even if the shift took its only ride out of the rider's hours.
- `--days` takes its names in lower case, with no spaces. Repeating one makes no difference.
- An outlook is refused if no day asked about is covered, even if a night trip runs into one. So is one whose weeks go past 9999-12-31.

Stops
- A name's case doesn't matter, but an ID's does. In a name, I, i, İ and ı count as one letter. An ID comes before a name.
- Headings repeat what the rider typed, and the From column gives each edition's own name.
- A stop is refused if none of the editions that the question uses has it, under its name or its IDs. One that lacks it, when another has it, runs nothing from there, so its rides show as added or removed.
- Only one edition says which IDs a name means where it's missing, even if those IDs are gone and another edition's aren't.
- An edition that hasn't started doesn't turn a stop's ID into another stop's name. If a question uses an edition that has the ID `X`, no edition that was imported after it and starts after the day asked about says what `X` means where it's missing. In an outlook, the edition with the ID counts as imported when the first with its dates and its stops.txt was, so that republishing it keeps rule 3.
- For an outlook's stops, the day asked about is its first day. An edition that has a stop under the rider's ID or name still uses its own, even if it starts later.
