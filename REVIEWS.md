# Reviews

## 2027-01-08, at c419d5f
One bug was found, and none in `--tolerance`. All that follows was seen in the built program.

### What was tried
- The tolerance's edges: seconds, arrivals, midnight, the ends of a rider's hours, ties and bad values. Also README.md's examples, the first and last dates, loops, frequencies, stations and renamings.
- 400 drawn stores of overlapping editions, whose stops' names move and clash with IDs. Republishing changed no outlook, a later edition changed no earlier departures, and nothing panicked.
- 2,500 garbled exports, 30 odd file names, and odd quotes and line endings. Each was refused or came back byte for byte.
- A bit flipped in each byte of a store, files cut short, links, an export inside the store, 18 imports at once, and an export replaced during its import.
- 100,000 trips that each have their own running times, with up to 500,000 stops or 5 million shape points.

### Bug: an export that's replaced during its import is sealed as a mix of two
Input, where shapes.txt only gives the export a city's size:

    cp -r example/week1 feed; cp -r example/week2 next
    head -c 200M /dev/zero | tee feed/shapes.txt > next/shapes.txt
    timetable store import feed --published 2027-01-01 &
    sleep 0.03; mv feed old; mv next feed; wait
    timetable store departures Harbor 2027-01-05

The right answer is one of the two exports, whole, or a refusal. Neither export's files were touched, and rule 1 says that an imported export comes back byte for byte. Under week 1, the buses leave at 07:30, 08:00, 08:30 and 17:15. Week 2 doesn't cover that day.

The program exited with 0, and said "Sealed edition 1, covering 2027-01-04 to 2027-01-17." Riders are then shown week 2's buses a week early: 06:45, 07:30, 08:04 and 17:15. `rebuild` gives week 1's calendar.txt with week 2's trips.txt and stop_times.txt, an export that never existed. It happened in 5 runs of 5, and in 5 more where `feed` was a link that one `mv -T` switched. The replacement has to come while the files are being read, as it could if a download and an import are scheduled apart.

### For the owner to decide
Each of these follows a rule or a limit in README.md or NOTES.md, so it isn't counted as a bug, but each could hurt a rider. The worst are first. Unless it says otherwise, weekday buses leave Alder for Cedar at 08:00, 08:30 and 09:00, and the editions cover January 4 to 10 and 11 to 17.

1. **An outlook reports buses that never ran as removed, on every term day.** calendar.txt has a term service and a vacation service for the same weekdays and dates, and calendar_dates.txt removes one of them each day. So every weekday is a holiday, and the usual service is both at once. January 4 and 11 have the same departures, yet `outlook` shows the vacation buses as removed from the 11th to the 15th. If both services really begin to run, it says `As usual`. No tolerance helps.
2. **An export that's published ahead can still cancel this week's buses.** Give the second export a calendar.txt row that no trip uses, dated all year. Or give it a holiday as a row for January 1 alone, or a feed_info.txt that starts on January 5. Each time, `departures Alder 2027-01-06` says "No departures." The holiday's row goes against rule 5.
3. **Last week's holiday can still hide a cancelled bus, against rule 8.** January 4 is a holiday, and the second export drops the 08:30. `changes Alder Cedar 2027-01-11` calls the 08:00 and 09:00 added, and says nothing of the 08:30, in three cases. One is when a school bus on another route is removed on the 11th. The others are when the holiday had a one-day edition of its own, or the export gives its services only by added dates, and those two mislead `outlook` about Mondays too.
4. **A new name can still tell riders that all their buses changed, against rule 9.** All three are shown as removed if:
   - their stop becomes Alder North, and the one across the road stays Alder
   - both become Alder Road, after a Sunday-only edition that listed just the other one (`departures Alder` then says "No departures.")
   - its new name is another stop's ID, and they ask by that name.

   All three are shown as added if the stop is put under a new station, and they ask by the station's name.
5. **A closed stop can be shown with another stop's buses.** The second export closes Alder and renumbers its stops, so that Birch gets Alder's ID. `departures Alder` lists Birch's bus, and `changes` calls the 08:00 "shifted" to 08:10, although nothing stops at Alder.
6. **A mistyped publication year can't be undone.** An export that covers all year is imported with `--published 2072-01-01`. It then outranks every later export, even after it's imported again with the right date. There's no warning.
7. **A tolerance can hide a larger move, or show a small one as large,** since it applies to the nearest pairs.
   - Buses every 10 minutes all move 6 minutes later. With `--tolerance 5 --between 08:00-09:00`, the days have `Only small shifts`, since each bus is paired with the one 4 minutes earlier. A rider may not expect that of rule 15.
   - The 08:00 and the 08:03 both move by 2 minutes. `--tolerance 2` shows the 08:00 as shifted to 08:05.
   - Two 08:00 buses that arrive at 08:20 and 08:30 both move by a minute. `--tolerance 5` shows both, with their arrivals swapped.
8. **Some losses of data give no error.** With its newest file removed, a store shows buses that the lost edition had cancelled, against rule 7. A stop_times.txt that's ordered by stop_sequence, and cut after each trip's first row, is sealed and cancels every bus.
9. **`As usual` can be said of a day that's missing its night bus.** If no edition covers the Sunday, the outlook calls Monday usual, though `departures` doesn't list its 00:10. The owner has already accepted this.
10. **Large feeds can be slow.** If each export moves all of 100,000 trips that have their own running times, `departures` takes 1.5 seconds at the first edition and 14 at the tenth, whose import takes 40. At that rate, a question would take over a minute after a year. With 500,000 stops, a twelve-week outlook takes 44 seconds by name, and 11 by ID.

## 2027-01-08, a second review, at abbe7e6
Two small bugs were found. Neither loses data. All that follows was seen in the built program, whose code is the same as in the review above.

### What was tried
- 300 drawn stores of four editions, with shuffled columns, byte order marks, quoted cells that look like rows, frequencies and a leap day. The times in 3,000 answers from `departures` matched a separate model, and every export came back byte for byte.
- Night buses across three editions, calendars that end on different dates, corrected imports, boarding rules, transfers, a change of clocks, and names in other alphabets.
- Blank or cut-off files other than stop_times.txt, an import into a damaged store, failed writes, a pipe in an export, four rebuilds at once, and odd paths and command lines.
- 1,000 daily editions, 100,000 identical trips, and 6 million rows of calendar_dates.txt.

### Bug 1: `changes` shows a night bus as changed from an edition that has it the same
Input, where edition 3 only repeats edition 2, from a week later:

    timetable store import example/week1 --published 2027-01-01
    timetable store import example/week2 --published 2027-01-07
    timetable store import example/week2 --published 2027-01-14 --first-day 2027-01-18
    timetable store changes "Market Square" Harbor 2027-01-18

The program printed:

    Changes from Market Square to Harbor on Monday 2027-01-18, edition 3
    Compared with edition 2
    Change   Route  Was             Now
    shifted  N1     00:07 to 00:19  00:22 to 00:34

Edition 2 has no 00:07. Only edition 1 does, and the answer never names it. With `--since 2`, the same two lines are followed by "No changes."

The right answer under that heading is "No changes.", by rule 3, and since README.md says that a change needs `--since` once a later edition repeats it. If the owner wants the row, as this is the first Monday with the new time, the answer has to say that it's Sunday's service, compared with edition 1. A night bus that edition 2 dropped is likewise shown as removed when edition 3 only renumbers the trips, whether or not the editions overlap.

### Bug 2: the case of a Turkish name matters
Input, with a new store:

    cp -r example/week1 feed; sed -i 's/Harbor/TAKSİM/' feed/stops.txt
    timetable store import feed --published 2027-01-01
    timetable store departures Taksim 2027-01-05

The right answer is the stop's four buses, since NOTES.md says that a name's case doesn't matter, and TAKSİM is Taksim in capitals. The program exited with 1, and said that there's no such stop. It does the same for KADIKÖY and Kadıköy. If one stop is spelled TAKSİM and another Taksim, `departures Taksim` leaves out the first one's buses, with no warning.

### For the owner to decide
Each of these follows a written rule or limit, or could fairly have been wanted, but could hurt a rider. The worst are first, and the buses and editions are as in the review above.

1. **An export that outlasts its weekday service hides a cancelled bus, and makes renumbering look like a change.** Each export's weekday row runs for its week, but another route's row runs to January 31. The second export has the same trips under new IDs, and its import counts no change. Yet `changes Alder Cedar 2027-01-12` calls all three buses added. If instead feed_info.txt ends on December 31, and the second export drops the 08:30, it calls the other two added and says nothing of the 08:30. That's against what riders would expect of rules 3 and 4. `outlook` was right in both cases.
2. **Another route's holiday can hide that all my buses are gone, against rule 8.** The first export gives the three buses only by added dates, and removes a school bus on January 4. The second drops all three. `departures` shows three on the 4th and none on the 11th, but for the 11th `changes` says "No changes.", and `outlook` says `No direct ride, as usual`. README.md warns only that such trips show as added.
3. **A bus that now has to be booked by phone is no change.** The second export gives all three buses pickup_type 2 at Alder. `changes` says "No changes.", `outlook` says `As usual`, and `departures` lists them with no mark. Neither README.md nor NOTES.md says so. Nor is a rider told when their buses move to another stop of the same name.
4. **More failed downloads are sealed with no warning.**
   - With an empty frequencies.txt, the buses every 15 minutes are removed, and one that never runs is shown at 00:00, the time in stop_times.txt.
   - A calendar.txt that's cut before its weekday row cancels every weekday bus, if calendar_dates.txt lists a holiday for that service.
   - A feed_info.txt that's just `<html>404 Not Found</html>` is ignored, so next week's export takes over this week if its calendar runs all year.
   - A trips.txt and a stop_times.txt with only their headers cancel everything.
5. **Dates that are too wide can't be corrected by importing again.** An export with only the 08:00 is sealed as covering all year, and then imported again with the same `--published` and `--first-day 2027-01-11`. That reports the right dates, but the mistaken edition still governs January 6. `changes` for the 12th now says "No changes.", though two buses are gone.
6. **A journey with a transfer has "No changes." when both its buses are cancelled.** Unlike `outlook`, `changes` doesn't say that it found no direct ride.
7. **A night bus is shown an hour late when the clocks go back.** In a Europe/London feed, Saturday's 27:30:00 leaves at 02:30 on 2027-10-31. `departures` says 03:30.
8. **One damaged byte can block later imports.** With a bit flipped in edition 1's shapes.txt, riders' questions still work. But next week's sound export is refused, since it has the same shapes.txt, and importing the first again doesn't repair it. So riders go on getting the old timetable.
9. **If stops are renumbered, an express doesn't stay an express.** The 08:00 express moves to 08:04, and the 08:05 local is dropped. `changes` says that the express was removed, and that the local was shifted.
10. **A large calendar_dates.txt makes an outlook slow.** With 30,000 services of 200 added dates each, and an edition a week, a twelve-week outlook took 27 seconds, where `departures` took 2.
