// What `changes` compares, and which editions it names.
import random
import system { FakeDisk }
import server/scenarios { run_command }
import /src/archive
import /src/feeds { Feed }
import /src/main {
  ask_changes, ask_departures, import_first, import_second, on_new_machine, output_of, publish,
  refused, seal, with_both_weeks, with_outlasting_weeks, write_export,
}
import /src/samples { Exception, TownTrip, gtfs_date, january, town, town_with }
import ./exports { Week, weekday_buses }

test "a rider sees what changed on their journey" with scenarios {
  with_both_weeks(() => {
    expect output_of("store changes Alder Cedar 2027-01-11") == """
      Changes from Alder to Cedar on Monday 2027-01-11, edition 2
      Compared with edition 1
      Change   Route  Was             Now
      shifted  1      08:00 to 08:20  08:03 to 08:23
      removed  1      12:00 to 12:20
      added    1                      17:00 to 17:20

      """

    expect output_of("store changes Alder Cedar 2027-01-11 --between 08:30-11:00")
      .ends_with("No changes.\n")
    expect output_of("store changes Alder Cedar 2027-01-08")
      .ends_with("edition 1\nNo earlier edition has a Friday to compare with.\n")
  })
}

test "a trip that moves across midnight is a shift, on both of its days" with scenarios {
  with_both_weeks(() => {
    expect output_of("store changes C A 2027-01-11 --between 23:00-01:00")
      .ends_with("Now\nshifted  Night Owl  23:50 to 00:20+1  00:05+1 to 00:35+1\n")
    expect output_of("store changes C A 2027-01-12 --between 00:00-01:00")
      .ends_with("Now\nshifted  Night Owl  23:50-1 to 00:20  00:05 to 00:35\n")

    // Sunday's night trip is still the first edition's.
    expect output_of("store changes Birch A 2027-01-11").ends_with("No changes.\n")
    expect output_of("store changes Birch A 2027-02-01")
      .ends_with("00:10 to 00:20  00:25 to 00:35\n")
  })
}

test "the longest window sees a shift into the day after next" with scenarios {
  on_new_machine(() => {
    _ = publish(town("t,r1,all,", "t,23:50:00,,A,1,\nt,24:10:00,,C,2,"), 1)
    _ = publish(town("t,r1,all,", "t,0:05:00,,A,1,\nt,0:25:30,,C,2,"), 2)
    expect output_of("store changes A C 2027-01-11 --between 23:59-23:58") == """
      Changes from A to C on Monday 2027-01-11, edition 2
      Compared with edition 1
      Change   Route  Was                 Now
      shifted  1      23:50 to 00:10+1    00:05+1 to 00:25:30+1
      shifted  1      23:50+1 to 00:10+2  00:05+2 to 00:25:30+2

      """
  })
}

test "a night bus's change names the editions that it comes from" with scenarios {
  with_outlasting_weeks(() => {
    expect output_of("store changes Birch Cedar 2027-01-18") == """
      Changes from Birch to Cedar on Monday 2027-01-18, edition 3
      Compared with edition 2
      Sunday's service is from edition 2, compared with edition 1
      Change   Route  Was             Now
      shifted  2      00:07 to 00:19  00:22 to 00:34

      """

    // The heading names Monday's editions, or Sunday's bus isn't in the table.
    expect output_of("store changes Birch Cedar 2027-01-12")
      .contains("Compared with edition 1\nChange ")
    expect output_of("store changes Birch Cedar 2027-01-18 --between 01:00-02:00")
      .ends_with("edition 3\nCompared with edition 2\nNo changes.\n")
  })
}

test "a rider who missed a week can ask for the changes since then" with scenarios {
  with_both_weeks(() => {
    _ = output_of("store import second --published 2027-01-13")
    question = "store changes A C 2027-01-18 --between 08:00-08:00"
    expect output_of(question).ends_with("Compared with edition 2\nNo changes.\n")
    expect output_of("{question} --since 1").ends_with("08:00 to 08:20  08:03 to 08:23\n")
    expect run_command("{question} --since 4") == refused("there's no edition 4")
    expect run_command("store changes A C 2027-02-02") == refused("no edition covers 2027-02-02")
    expect run_command("store changes A Elm 2027-01-18").exit_code == 1
  })
}

test "--since doesn't hide an export that was imported late" with scenarios {
  on_new_machine(() => {
    _ = publish(weekday_buses(4, 10), 2) + publish(weekday_buses(11, 17, [0, 60]), 1)
    expect output_of("store changes Alder Cedar 2027-01-12 --since 1") == """
      Changes from Alder to Cedar on Tuesday 2027-01-12, edition 2
      Compared with edition 1 on 2027-01-05
      Change   Route  Was             Now
      removed  1      08:30 to 08:50

      """
  })
}

test "renumbering reports no change, whether or not the editions overlap" (
  trips: List<TownTrip>,
  overlaps: Bool,
  day: u8,
) with scenarios {
  on_new_machine(() => {
    write_export("first", town_with(trips, 1))
    write_export("second", town_with(trips.reversed(), 2))
    _ = output_of(if overlaps { import_first } else { "{import_first} --last-day 2027-01-10" })
    expect output_of(import_second).ends_with(" 0 added, 0 removed, 0 shifted.\n")
    for journey in ["A C", "Birch A"] {
      expect output_of("store changes {journey} {january(11 + day % 21)}")
        .ends_with("\nNo changes.\n")
    }
  })
}

test "new trip, route and service IDs, stop sequences and orders of rows change no answer" (
  seed: u64,
) with Fs, Disk, FileInfo, FileControl = FakeDisk.new() {
  var rng = random.new(seed)
  feed = Feed.draw(edit rng)
  seal(feed.export(edit rng), 1, 4, 24)
  before = archive.open("store")
  seal(feed.export(edit rng), 2, 4, 24)
  after = archive.open("store")
  expect after.header(2).counts
    == archive.Counts { trips: feed.buses.size, added: 0, removed: 0, shifted: 0 }

  for (origin, destination) in [("A", "C"), ("Birch", "C"), ("C", "A")] {
    day = january(4 + rng.below(21))
    expect ask_changes(after, origin, destination, day)
      .ends_with("\nCompared with edition 1\nNo changes.\n")
    expect ask_departures(after, origin, day)
      == ask_departures(before, origin, day).replace("edition 1", "edition 2")
  }
}

test "an expired timetable neither adds my buses nor hides a cancelled one" with scenarios {
  with_outlasting_weeks(() => {
    expect output_of("store changes Alder Cedar 2027-01-19") == """
      Changes from Alder to Cedar on Tuesday 2027-01-19, edition 3
      Compared with edition 2 on 2027-01-12
      No changes.

      """

    expect output_of("store changes Alder Cedar 2027-01-19 --since 1") == """
      Changes from Alder to Cedar on Tuesday 2027-01-19, edition 3
      Compared with edition 1 on 2027-01-05
      Change   Route  Was             Now
      removed  1      08:30 to 08:50

      """
  })
}

type LateDay = Int where 11 <= it <= 31
type IdleDay = Int where 11 <= it <= 17

test "an edition that outlasts my buses gives the changes that it would if it ended with them" (
  before: List<TownTrip>,
  after: List<TownTrip>?,
  last: LateDay,
  holidays: List<IdleDay>?,
) with scenarios {
  // Either a school's row outlasts them, and its holidays have an extra bus, or feed_info.txt does.
  exceptions = (holidays else []).map(day => Exception { service: :extra, day, runs: true })
  var long = Week { trips: before, exceptions }.export(4, 10)
  if holidays is some(dates) {
    long["calendar.txt"].extend("school,1,1,1,1,1,1,1,20270104,{gtfs_date(last)}\n")
    for day in dates {
      long["calendar_dates.txt"].extend("school,{gtfs_date(day)},2\n")
    }
  } else {
    long["feed_info.txt"] = concat(["feed_end_date\n", gtfs_date(last)])
  }

  on_new_machine(() => {
    write_export("short", Week { trips: before, exceptions: [] }.export(4, 10))
    write_export("long", long)
    write_export("next", Week { trips: after else before, exceptions: [] }.export(18, 24))
    for folder in ["short", "long"] {
      _ = output_of("{folder}-store import {folder} --published 2027-01-01")
      _ = output_of("{folder}-store import next --published 2027-01-05")
    }

    for day in january(18).through(january(24)) {
      told = output_of("long-store changes A C {day}")
      expect told.lines()[2..] == output_of("short-store changes A C {day}").lines()[2..]
      if after is none { expect told.ends_with("\nNo changes.\n") }
    }
  })
}
