# timetable

Keeps a transit authority's weekly [GTFS](https://gtfs.org) exports as editions that never change. It recognizes the same trips under new IDs, seals just the additions, removals and shifts, and tells riders what runs and what changed.

Build it with `stet build -o tmp/timetable`, and put tmp/ on your PATH. `store` is a folder that the first import creates, and an export is an unzipped feed.

    $ timetable store import example/week1 --published 2027-01-01
    Sealed edition 1, covering 2027-01-04 to 2027-01-17.
    5 trips: 5 added, 0 removed, 0 shifted.

    $ timetable store import example/week2 --published 2027-01-07
    Sealed edition 2, covering 2027-01-11 to 2027-01-24.
    5 trips: 1 added, 1 removed, 2 shifted.

    $ timetable store editions
    Edition  Published   From        To          Trips  Added  Removed  Shifted
          1  2027-01-01  2027-01-04  2027-01-17      5      5        0        0
          2  2027-01-07  2027-01-11  2027-01-24      5      1        1        2

    $ timetable store departures "Market Square" 2027-01-11
    Departures from Market Square on Monday 2027-01-11, edition 2
    Time   Route  To          From
    00:07  N1     Harbor      Market Square  (Sunday's service, edition 1)
    06:57  4      University  Market Square
    07:42  4      University  Market Square
    08:16  4      University  Market Square
    17:27  4      University  Market Square

    $ timetable store changes Harbor University 2027-01-11 --between 07:00-09:00
    Changes from Harbor to University on Monday 2027-01-11, edition 2
    Compared with edition 1
    Change   Route  Was             Now
    shifted  4      08:00 to 08:24  08:04 to 08:28
    removed  4      08:30 to 08:54

    $ timetable store outlook Harbor University 2027-01-11 --weeks 3 --between 07:00-09:00
    Outlook from Harbor to University, 2027-01-11 to 2027-01-31

    Mon 2027-01-11 to Fri 2027-01-15, Mon 2027-01-18 to Fri 2027-01-22
    Change   Route  Was             Now
    shifted  4      08:00 to 08:24  08:04 to 08:28
    removed  4      08:30 to 08:54

    No direct ride, as usual: Sat 2027-01-16 to Sun 2027-01-17, Sat 2027-01-23 to Sun 2027-01-24
    No edition covers: Mon 2027-01-25 to Sun 2027-01-31

    $ timetable store outlook Harbor University 2027-01-11 --weeks 1 --between 07:00-09:00 --tolerance 5
    Outlook from Harbor to University, 2027-01-11 to 2027-01-17

    Mon 2027-01-11 to Fri 2027-01-15
    Change   Route  Was             Now
    removed  4      08:30 to 08:54

    No direct ride, as usual: Sat 2027-01-16 to Sun 2027-01-17

    $ timetable store rebuild 1 --out rebuilt && diff -r example/week1 rebuilt

- An edition covers from the earliest start date to the latest end date among the rows of its calendar.txt that run on some day of the week. With no such row, it covers from the first date that calendar_dates.txt adds to the last that it adds, so there an added holiday still widens its dates. With neither, it has no dates of its own.
- feed_info.txt overrides those dates, and `--first-day` and `--last-day` override that. Service that calendar_dates.txt adds outside them needs one of those overrides. An edition keeps the dates that it was sealed with.
- An export is refused if a trip has no row in stop_times.txt, as after a cut-off download. If it really has unused trips, import it with `--allow-empty-trips`. A cut that leaves every trip a row isn't noticed.
- An import seals one export whole, or else seals nothing and says that the export changed while it was read. Up to just before it saves the edition, it looks for a folder that was moved or replaced, a link that was switched, and files that were rewritten, added or removed. A half-replaced export that stays still during the import isn't noticed.
- A stop is an ID or a name, and a station stands for all of its stops. An edition that has no such stop uses the IDs that bear the name in the latest published edition that has it and starts on or before the day asked about, or else in the first imported edition that has it. So a renamed stop answers to its old name and its new one. A stop can't be followed if its name and ID both change, or while another stop keeps the name.
- `changes` compares a day with the edition that governed it before. `--since 1` compares it with edition 1 and those that were both published and imported before it. A time on the next or the previous day is shown as `00:10+1` or `23:55-1`.
- `changes` compares editions, not weeks. So it doesn't report an older edition resuming when a short one ends, or a change within one edition. A change needs `--since` once a later edition repeats it. `outlook` shows all three.
- A ride in `changes` can belong to another service day, as a night bus does. Each such day that itself lost or gained a ride in the table gets a line just above it, in order of date, such as `Sunday's service is from edition 2, compared with edition 1`. The line ends as that day's second line would, with any date and holiday. It's left out if the heading already names those two editions, in those roles.
- A journey has run out in an edition on a date if it has no ride then, at any hour, and calendar.txt runs one on that weekday earlier, but never again. In place of such a date, `changes` compares a service day with the last such weekday on which that edition's calendar.txt ran the journey. It does so only if the edition covers that date, and the journey hasn't run out on the service day in its own edition. While another ride on the journey runs on, or if only added dates gave them, expired rides still show as added. `outlook` keeps its usual service.
- A holiday is a date on which an edition's calendar_dates.txt removes a service that its calendar.txt runs. If a service day that isn't a holiday is compared with an earlier date that was, `changes` uses what calendar.txt alone runs on that date. For the day asked about, its second line then ends with "as if it weren't a holiday". A service that's given only by calendar_dates.txt can't be told from a holiday's, so its trips then show as added.
- `outlook` compares each coming day with its weekday's usual service: what ran on the last such day before the outlook that an edition covers, under the edition that riders had then. It asks about 4 weeks, or 1 to 12 with `--weeks`, and `--days mon,wed,fri` keeps only those weekdays. Days with the same changes share a table, and the rest are listed as usual, with no direct ride, with nothing to compare with, or uncovered. A run of dates has only the days asked about.
- `--tolerance N` leaves small shifts out of an outlook's tables. N is a whole number of minutes from 0 to 30, and without the option it's 0, which hides nothing. A shift is small if its departure and its arrival each move by N minutes or less, earlier or later. Seconds count, and from 23:59 to 00:01 is 2 minutes. Added and removed rides are always shown, and days share a table if their remaining rows are the same. A day whose changes are all small shifts isn't usual, so it's listed under `Only small shifts:`.
- A past holiday isn't taken as usual: `outlook` uses what calendar.txt alone runs on that date. But a past holiday that's given only by added dates is taken as usual, so its extra trips show as removed in the coming weeks.
- A service day that no edition covers has no changes, even for a bus that would run into the next morning. So `outlook` can list a Monday as usual though nothing says whether Sunday night's 00:10 runs.
- The exit code is 1 for a failure, and 2 for a wrong command line.

## The store
Each edition is one checksummed file. It has the difference from the trips of the previous import, and what it takes to spell the export again: its IDs, its order of rows and its other files, compressed. A file that an earlier edition holds isn't stored twice. Reading an edition replays the differences up to it.

On a generated feed of 100,000 trips (105 MB), an import takes about 4 seconds and 450 MB of memory, and a question about half a second. An outlook on twelve weeks, each with its own edition, takes 3 seconds and 400 MB. Its editions take from 10 KB, if only renumbered, to 900 KB, if also shuffled. Imports and questions slow down in step with all that has ever changed: after 52 editions that each changed all of 5,000 trips, `changes` takes 4 seconds, and an outlook 5.

## What's proved
The proofs cover commands that finish, and don't rule out a panic. They take as given the files that an import read, the dates that it found for them, and the stops that a rider's words were taken to mean. A holiday here is only a date on which calendar_dates.txt removes a service that calendar.txt runs.

**The store**
- The difference between two lists of trips has all that changed and nothing else, and applying it to the first gives the second. It's empty exactly when they have the same trips, in any order. Trips hold no trip IDs.
- An edition gives riders the trips that were imported, in their order, whatever was imported later, as long as the store's files give back what was saved. That they do is only checked and tested, and so are the edition's stops, routes, calendars and frequencies.
- An import saves its edition under the next number, with the dates that were worked out for it.
- A trip with no stop times is never sealed without `--allow-empty-trips`. Which trip the refusal names is only tested, and so is that the option lets the import through.
- Apart from `rebuild`, the program writes files only by calls that can't replace or remove one. That `rebuild` refuses an existing folder is only tested.

**Days**
- A day is governed by the latest published edition that covers it. An import never takes over a day that it doesn't cover, or one that a later published edition governs. Neither `departures` nor `changes` calls a covered day uncovered.
- A trip runs on its calendar's weekdays and dates, apart from its exceptions. It sets out at every interval of its frequencies, or else once.
- In `changes`, the rider has seen the editions that were published before the day's own. With `--since N`, they've seen edition N and those both published and imported before it, and never a later import.
- A service day is compared with the same date in those editions, or else with the last earlier date on its weekday that they cover. The latest published of them that covers that date is used.
- It's compared with the journey's last such weekday in that edition instead exactly when the journey has run out there, the edition covers that last date, and the journey hasn't run out on the service day itself. A ride here is a running trip that lets riders on at the origin, and later off at the destination.
- If the date that's used was a holiday, the holiday is set aside, unless it's the same date or the day itself is a holiday.

**Departures**
- Each departure is shown once, on the day that it leaves, under the edition of the day on which its service began. They're in order of time, and no other is shown. That's for times up to 99:59:59, and it's only tested that an import refuses later ones.

**Changes, in `changes` and `outlook`**
- Every ride in the rider's hours that a day lost or gained is among its changes, with its route, departure and arrival. There are no others, apart from the far end of a shift into or out of those hours.
- A shift stays on its route, and moves the departure by 30 minutes at most.
- Each ride that `changes` shows was itself lost or gained by some service day. Every such day is handed over for a line of its own, unless the heading has its two editions, and no other day is. The lines' order and wording are only tested.
- Renumbering trips or services, or reordering trips, makes `changes` report nothing. That's proved where the days compared run the same trips, with the same route names and frequencies, and their editions list the same stops in the same order.

These rules, and the outlook's, have three limits:
- They count the service days from four days before the day asked about to two days after it. One that's uncovered, or has nothing to compare with, counts as unchanged, even if its night bus would run into that day.
- Where a holiday is set aside, the comparison is with all that calendar.txt runs, which riders may never have had. So an outlook can show a vacation bus as removed on an ordinary term day.
- Which old ride is paired with which new one is only tested. So it isn't proved that a bus which moves a little is shown as a shift, or that a tolerance leaves it out.

**Outlook**
- A weekday's usual service is what ran on the last covered date on that weekday before the outlook, with any holiday set aside. Of the editions that cover that date, it comes from the latest published before the date, or else the earliest published.
- Each day asked about gets an answer, and no other day does. It's called uncovered, or said to have nothing to compare with, exactly when that's so.
- No day is called usual if a ride in the rider's hours differs from the usual service, whatever the tolerance.
- A tolerance leaves out just the shifts whose departure and arrival both move by that much or less. A tolerance of 0 leaves nothing out.
- So a lost ride in the rider's hours is shown unless the day gained one that close on the same route, and likewise for a gained ride. The other ride may be a different bus, or just outside those hours.
- A day has "Only small shifts" exactly when it's covered, has a usual service, and has changes that are all left out.
- If the latest published edition is published again for the same days, the copy takes no other edition's place, for a coming day or for a usual service. That the whole outlook then stays the same is only tested.

The proofs about departures and changes go as far as the cells of the table that ends the answer, which has one row for each departure or change. Those about an outlook go as far as each day's answer, as it's handed over for printing.

## What's checked as it runs
- Before an edition is saved, both its export and its timetable are read back from its compressed parts, and compared with what was imported. It's proved that no import skips this, and that none says "Already sealed" without rebuilding that edition. A new edition's check is in memory, so reading its header back is only tested, and so is writing a rebuilt folder.
- Whatever is read from the store is checked against its SHA-256, and so is a rebuilt export.
- No trip or ride is matched twice.

## What's only tested
- Reading GTFS and the command line, compressing, and choosing which rides or trips make a shift, by their stops, nearest times and lengths.
- Finding the dates that an export covers, and the stops that an ID or a name means, after a renaming too. Each is compared with a simple model, and names are also tried in drawn spellings.
- That an import changes no departures that riders could already see for a day before it starts, whatever it calls their stops.
- Spelling times, the headings, the "Compared with" line, the note on another day's service, and laying out and printing the tables.
- Answering for an uncovered day that a night trip runs into.
- Whether an outlook's usual day has a ride in the rider's hours, and gathering its days into blocks, lines and runs of dates.
- The three questions from end to end. All that they print is compared with a plain model, on drawn feeds with holidays, frequencies, overlapping editions and every option.
- That an export which changes during its import is sealed whole or refused. It's changed in six ways at each of the import's file operations, and by a switching link on a real disk.
- That a garbled export is either refused or sealed, and causes no panic.
- That new stop sequence numbers and orders of rows change no answer.
- That an import which is killed, loses power or meets a failing disk leaves all of its edition or none, and that commands can run at the same time.
