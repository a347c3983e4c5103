# timetable

Every week a transit authority exports its whole timetable as [GTFS](https://gtfs.org), with freshly numbered trips, and riders just want to know what changed. This command keeps each export as an edition that never changes. It recognizes the same trips under their new IDs, and tells a rider what runs and what changed on their journey.

## Getting started
Build the program in this folder, and put it on your PATH.

    stet build -o tmp/timetable
    export PATH="$PWD/tmp:$PATH"

Import the two sample exports, each with the date on which it was published. An export is an unzipped feed, and `store` is a folder that the first import creates.

    $ timetable store import example/week1 --published 2027-01-01
    Sealed edition 1, covering 2027-01-04 to 2027-01-17.
    5 trips: 5 added, 0 removed, 0 shifted.

    $ timetable store import example/week2 --published 2027-01-07
    Sealed edition 2, covering 2027-01-11 to 2027-01-24.
    5 trips: 1 added, 1 removed, 2 shifted.

Then ask what changed on a morning journey.

    $ timetable store changes Harbor University 2027-01-11 --between 07:00-09:00
    Changes from Harbor to University on Monday 2027-01-11, edition 2
    Compared with edition 1
    Change   Route  Was             Now
    shifted  4      08:00 to 08:24  08:04 to 08:28
    removed  4      08:30 to 08:54

Or ask what leaves a stop on a day.

    $ timetable store departures "Market Square" 2027-01-11
    Departures from Market Square on Monday 2027-01-11, edition 2
    Time   Route  To          From
    00:07  N1     Harbor      Market Square  (Sunday's service, edition 1)
    06:57  4      University  Market Square
    07:42  4      University  Market Square
    08:16  4      University  Market Square
    17:27  4      University  Market Square

`timetable --help` lists the commands. The exit code is 1 for a failure, and 2 for a wrong command line. Read the [limits](#limits) before you rely on an answer.

## Editions
`editions` lists what has been imported, and `rebuild` gives an export back, byte for byte.

    $ timetable store editions
    Edition  Published   From        To          Trips  Added  Removed  Shifted
          1  2027-01-01  2027-01-04  2027-01-17      5      5        0        0
          2  2027-01-07  2027-01-11  2027-01-24      5      1        1        2

    $ timetable store rebuild 1 --out rebuilt && diff -r example/week1 rebuilt

Editions can overlap, or be published ahead. Each day is governed by the latest published edition that covers it. A trip that runs past midnight belongs to the day on which its service began, which is its *service day*.

An edition takes its first and last day from the first of these that gives them, and keeps the dates that it was sealed with.
1. You can give `--first-day` and `--last-day` at its import.
2. Its feed_info.txt can give either date.
3. Otherwise it covers from the earliest start date to the latest end date among the rows of calendar.txt that run on some day of the week. Service that calendar_dates.txt adds outside those dates needs one of the overrides above.
4. With no such row, it covers from the first date that calendar_dates.txt adds to the last, so there an added holiday does widen its dates.

An export is refused if a trip has no row in stop_times.txt, as after a cut-off download. If it really has unused trips, import it with `--allow-empty-trips`.

An import seals one export whole, or else seals nothing and says that the export changed while it was read. Up to just before it saves the edition, it looks for a folder that was moved or replaced, a link that was switched, and files that were rewritten, added or removed.

Each edition is one checksummed file in the store. It has the difference from the trips of the previous import, and what it takes to spell the export again: its IDs, its order of rows and its other files, compressed. A file that an earlier edition holds isn't stored twice. Reading an edition replays the differences up to it.

## Stops
You can give a stop by its ID or its name, and a station stands for all of its stops.

A renamed stop answers to its old name and its new one. An edition that has no such stop uses the IDs that bear the name in another edition. That's the latest published one that has the name and starts on or before the day asked about, or else the first imported one that has it.

## Changes
`changes` compares a day with the edition that governed it before. If no earlier edition covers the day, it uses the last such weekday that one covers. `--since 1` compares it with edition 1 and those that were both published and imported before it. `--between` keeps to the hours in which you leave. A time on the next or the previous day is shown as `00:10+1` or `23:55-1`.

It compares editions, not weeks. So it doesn't report an older edition resuming when a short one ends, or a change within one edition. A change needs `--since` once a later edition repeats it. `outlook` shows all three.

**Night buses.** A ride can belong to another service day. Each such day that itself lost or gained a ride in the table gets a line just above it, in order of date, such as `Sunday's service is from edition 2, compared with edition 1`. The line ends as that day's second line would, with any date and holiday. It's left out if the heading already names those two editions, in those roles.

**Journeys that have run out.** A journey has run out in an edition on a date if it has no ride then, at any hour, and calendar.txt runs one on that weekday earlier, but never again. In place of such a date, `changes` uses the last such weekday on which that edition's calendar.txt ran the journey. It does so only if the edition covers that date, and the journey hasn't run out on the service day in its own edition. `outlook` doesn't go back in this way.

## Outlook
`outlook` shows how each of the coming days differs from what you're used to.

    $ timetable store outlook Harbor University 2027-01-11 --weeks 3 --between 07:00-09:00
    Outlook from Harbor to University, 2027-01-11 to 2027-01-31

    Mon 2027-01-11 to Fri 2027-01-15, Mon 2027-01-18 to Fri 2027-01-22
    Change   Route  Was             Now
    shifted  4      08:00 to 08:24  08:04 to 08:28
    removed  4      08:30 to 08:54

    No direct ride, as usual: Sat 2027-01-16 to Sun 2027-01-17, Sat 2027-01-23 to Sun 2027-01-24
    No edition covers: Mon 2027-01-25 to Sun 2027-01-31

It compares each day with its weekday's *usual service*. That's what ran on the last such day before the outlook that an edition covers, under the edition that riders had then. It asks about 4 weeks, or 1 to 12 with `--weeks`, and `--days mon,wed,fri` keeps only those weekdays. Days with the same changes share a table, and the rest are listed as usual, with no direct ride, with nothing to compare with, or uncovered. A run of dates has only the days asked about.

`--tolerance N` leaves small shifts out of the tables.

    $ timetable store outlook Harbor University 2027-01-11 --weeks 1 --between 07:00-09:00 --tolerance 5
    Outlook from Harbor to University, 2027-01-11 to 2027-01-17

    Mon 2027-01-11 to Fri 2027-01-15
    Change   Route  Was             Now
    removed  4      08:30 to 08:54

    No direct ride, as usual: Sat 2027-01-16 to Sun 2027-01-17

N is a whole number of minutes from 0 to 30, and without the option it's 0, which hides nothing. A shift is small if its departure and its arrival each move by N minutes or less, earlier or later. Seconds count, and from 23:59 to 00:01 is 2 minutes. Added and removed rides are always shown, and days share a table if their remaining rows are the same. A day whose changes are all small shifts isn't usual, so it's listed under `Only small shifts:`.

## Holidays
A holiday is a date on which an edition's calendar_dates.txt removes a service that its calendar.txt runs, even one with no trips on your journey. A past holiday says little about an ordinary day, so it's *set aside*: the comparison is with what calendar.txt alone runs on that date.

`outlook` always sets aside a holiday in the usual service. `changes` does so when a service day that isn't a holiday is compared with an earlier date that was. For the day asked about, its second line then ends with "as if it weren't a holiday".

## Limits
**Imports and the store**
- **No withdrawal.** An edition can't be withdrawn. One with a mistyped publication year, such as 2072, outranks every later export. One whose dates are too wide still governs the extra days after a corrected import, and `changes` compares the correction with it.
- **Early starts.** An export that's published ahead cancels this week's buses if its dates begin too soon. An unused or holiday row in calendar.txt can cause that, and so can feed_info.txt. Give such an export `--first-day`.
- **Bad downloads.** A broken export that's still valid is sealed with no warning. It may have a stop_times.txt cut so that every trip keeps a row, a cut calendar.txt, an empty frequencies.txt, an error page for feed_info.txt, or no trips at all. It may also be half replaced, and stay so during the import.
- **Lost files.** A store that has lost its newest files gives no error, and reads as it did before those imports.
- **No repair.** Importing a damaged edition again doesn't repair it. It can also block later imports, such as one that shares its damaged file, while riders go on getting the old timetable.

**Answers**
- **Transfers.** A journey is one ride, so one with a transfer always has "No changes.", even if all of its buses are cancelled.
- **Missed holidays.** A past holiday can still make buses look added and hide a cancelled one. That happens if it had an edition of its own or is given only by added dates, and in `changes` if any service is removed on the day asked about too. The holiday's extra trips then show as removed.
- **False holidays.** Setting a holiday aside drops every service that's given only by added dates, so those buses look added, or their loss goes unreported. If calendar_dates.txt chooses each day between a term and a vacation service, an outlook takes both together as usual.
- **Expired rides.** Rides that expired in the earlier edition still show as added while another ride on the journey runs on, or if only added dates gave them.
- **Renamed stops.** A stop can't be followed if its name and ID both change, another stop keeps its old name, its new name is another stop's ID, or the last edition to use the old name left it out. Nor does a new station stand for its stops in earlier editions. All of its buses can then show as removed or added.
- **Renumbered stops.** If a closed stop's ID goes to another stop, its name shows that stop's buses. If the stops on the way get new IDs, an express can be paired with a local.
- **Tolerance.** It applies to the nearest pairs of rides, which may be different buses. If buses every 10 minutes all move by 6, each seems to move by 4. If the 08:00 and the 08:03 both move by 2, one seems to move by 5.
- **Unreported changes.** A rider isn't told that a bus now has to be booked by phone, or has moved to another stop of the same name.
- **Uncovered nights.** A service day that no edition covers has no changes. So `outlook` can list a Monday as usual though nothing says whether Sunday night's 00:10 runs.
- **Clock changes.** Times are the export's own, so a night bus is shown an hour late when the clocks go back.

**Speed**
- On a generated feed of 100,000 trips (105 MB), an import takes about 4 seconds and 450 MB of memory, and a question about half a second. An outlook on twelve weeks, each with its own edition, takes 3 seconds and 400 MB. Its editions take from 10 KB, if only renumbered, to 900 KB, if also shuffled.
- Commands slow down in step with all that has ever changed. After 52 editions that each changed all of 5,000 trips, a question takes 4 or 5 seconds. After ten that each moved all of 100,000 trips with their own running times, `departures` takes 14 seconds, and an import 40.
- A twelve-week outlook takes 44 seconds by name among 500,000 stops, and 27 seconds with 6 million rows in each week's calendar_dates.txt.

## What's proved
The proofs cover commands that finish, and don't rule out a panic. They take as given the files that an import read, the dates that it found for them, and the stops that a rider's words were taken to mean. A holiday here is only a date on which calendar_dates.txt removes a service that calendar.txt runs.

**The store**
- The difference between two lists of trips has all that changed and nothing else, and applying it to the first gives the second. It's empty exactly when they have the same trips, in any order. Trips hold no trip IDs.
- An edition gives riders the trips that were imported, in their order, whatever was imported later, as long as the store's files give back what was saved. That they do is only checked and tested, and so are the edition's stops, routes, calendars and frequencies.
- An import saves its edition under the next number, with the dates that were worked out for it.
- A trip with no stop times is never sealed without `--allow-empty-trips`. Which trip the refusal names is only tested, and so is that the option lets the import through.
- Apart from `rebuild`, the program writes files only by calls that can't replace or remove one. That `rebuild` refuses an existing folder is only tested.

**Days**
- A day is governed by the latest published edition that covers it. An import never takes over a day that it doesn't cover, or one that a later published edition governs. Neither `departures` nor `changes` calls a covered day uncovered.
- A trip runs on its calendar's weekdays and dates, apart from its exceptions. It sets out at every interval of its frequencies, or else once.
- In `changes`, the rider has seen the editions that were published before the day's own. With `--since N`, they've seen edition N and those both published and imported before it, and never a later import.
- A service day is compared with the same date in those editions, or else with the last earlier date on its weekday that they cover. The latest published of them that covers that date is used.
- It's compared with the journey's last such weekday in that edition instead exactly when the journey has run out there, the edition covers that last date, and the journey hasn't run out on the service day itself. A ride here is a running trip that lets riders on at the origin, and later off at the destination.
- If the date that's used was a holiday, the holiday is set aside, unless it's the same date or the day itself is a holiday.

**Departures**
- Each departure is shown once, on the day that it leaves, under the edition of the day on which its service began. They're in order of time, and no other is shown. That's for times up to 99:59:59, and it's only tested that an import refuses later ones.

**Changes, in `changes` and `outlook`**
- Every ride in the rider's hours that a day lost or gained is among its changes, with its route, departure and arrival. There are no others, apart from the far end of a shift into or out of those hours.
- A shift stays on its route, and moves the departure by 30 minutes at most.
- Each ride that `changes` shows was itself lost or gained by some service day. Every such day is handed over for a line of its own, unless the heading has its two editions, and no other day is. The lines' order and wording are only tested.
- Renumbering trips or services, or reordering trips, makes `changes` report nothing. That's proved where the days compared run the same trips, with the same route names and frequencies, and their editions list the same stops in the same order.

These proofs, and the outlook's, leave three things open:
- They count the service days from four days before the day asked about to two days after it. One that's uncovered, or has nothing to compare with, counts as unchanged, even if its night bus would run into that day.
- Where a holiday is set aside, the comparison is with all that calendar.txt runs, which riders may never have had. So an outlook can show a vacation bus as removed on an ordinary term day.
- Which old ride is paired with which new one is only tested. So it isn't proved that a bus which moves a little is shown as a shift, or that a tolerance leaves it out.

**Outlook**
- A weekday's usual service is what ran on the last covered date on that weekday before the outlook, with any holiday set aside. Of the editions that cover that date, it comes from the latest published before the date, or else the earliest published.
- Each day asked about gets an answer, and no other day does. It's called uncovered, or said to have nothing to compare with, exactly when that's so.
- No day is called usual if a ride in the rider's hours differs from the usual service, whatever the tolerance.
- A tolerance leaves out just the shifts whose departure and arrival both move by that much or less. A tolerance of 0 leaves nothing out.
- So a lost ride in the rider's hours is shown unless the day gained one that close on the same route, and likewise for a gained ride. The other ride may be a different bus, or just outside those hours.
- A day has "Only small shifts" exactly when it's covered, has a usual service, and has changes that are all left out.
- If the latest published edition is published again for the same days, the copy takes no other edition's place, for a coming day or for a usual service. That the whole outlook then stays the same is only tested.

The proofs about departures and changes go as far as the cells of the table that ends the answer, which has one row for each departure or change. Those about an outlook go as far as each day's answer, as it's handed over for printing.

## What's checked as it runs
- Before an edition is saved, both its export and its timetable are read back from its compressed parts, and compared with what was imported. It's proved that no import skips this, and that none says "Already sealed" without rebuilding that edition. A new edition's check is in memory, so reading its header back is only tested, and so is writing a rebuilt folder.
- Whatever is read from the store is checked against its SHA-256, and so is a rebuilt export.
- No trip or ride is matched twice.

## What's only tested
- Reading GTFS and the command line is only tested, and so is compressing.
- Choosing which rides or trips make a shift, by their stops, nearest times and lengths, is only tested.
- The dates that an export covers are compared with a simple model. So are the stops that an ID or a name means, after a renaming too, and names are also tried in drawn spellings.
- Tests check that an import changes no departures that riders could already see for a day before it starts, whatever it calls their stops.
- The spelling of times, the headings, the "Compared with" line, the note on another day's service, and the layout and printing of tables are only tested.
- So is the answer for an uncovered day that a night trip runs into.
- Tests check whether an outlook's usual day has a ride in the rider's hours, and how its days are gathered into blocks, lines and runs of dates.
- All that the three questions print is compared with a plain model, on drawn feeds with holidays, frequencies, overlapping editions and every option.
- Tests check that an export which changes during its import is sealed whole or refused. It's changed in six ways at each of the import's file operations, and by a switching link on a real disk.
- Tests check that a garbled export is either refused or sealed, and causes no panic, and that new stop sequence numbers and orders of rows change no answer.
- Simulations check that an import which is killed, loses power or meets a failing disk leaves all of its edition or none, and that commands can run at the same time.

## Working on the code
NOTES.md has the rules that a change must keep. Check a change with `stet prove --thorough`, and then `stet test --thorough --scripts`.

| In src/ | What it does |
|-|-|
| main.stet, report.stet | They read the command line, and print the answers. |
| gtfs/ | It reads an export, and spells it again. |
| store.stet, history.stet, archive.stet | They seal editions, and read them back. |
| editions.stet, stops.stet | They say which edition governs a day, and what a rider's stop means. |
| departures.stet, changes.stet, outlook.stet | Each answers one question, with any folder of its name. |
| journeys.stet, difference.stet, nearest.stet | They find a journey's rides, and match old rides or trips with new ones. |
| end_to_end/ | It tests whole commands, by subject, with the helpers in main.tests. |
