// Holidays neither move an edition's dates, nor pass for changes to the timetable.
import system { FakeDisk }
import server/scenarios { run_command }
import /src/archive
import /src/main { ask_changes, gained_at, on_new_machine, output_of, publish, seal, write_export }
import /src/samples {
  Day, Exception, TownTrip, ServiceId, calendar_header, calendar_of, consistent, exceptions_from,
  exceptions_of, gtfs_date, january, town_with,
}
import ./exports { Week, three_departures, weekday_buses }

test "a list of holidays doesn't wipe out this week's buses" with scenarios {
  on_new_machine(() => {
    var first = weekday_buses(4, 10), second = weekday_buses(11, 17)
    holidays = exceptions_of([("work", 1, false), ("work", 151, false)])  // Day 151 is May 31.
    first["calendar_dates.txt"] = holidays
    second["calendar_dates.txt"] = holidays
    sealed = [publish(first, 1), publish(second, 5)]

    expect output_of("store departures Alder 2027-01-06")
      == "Departures from Alder on Wednesday 2027-01-06, edition 1\n{three_departures}"
    expect output_of("store changes Alder Cedar 2027-01-12")
      .ends_with("\nCompared with edition 1 on 2027-01-05\nNo changes.\n")
    expect sealed[0].starts_with("Sealed edition 1, covering 2027-01-04 to 2027-01-10.\n")
    expect sealed[1].starts_with("Sealed edition 2, covering 2027-01-11 to 2027-01-17.\n")
  })
}

test "next week's holidays don't cancel this week's buses" with scenarios {
  on_new_machine(() => {
    var second = weekday_buses(11, 17)
    if each(true, false) {
      second["calendar.txt"].extend("holiday,0,0,0,0,0,0,0,20270101,20271231\n")
    } else {
      second.swap_remove("calendar.txt")
      second["calendar_dates.txt"] =
        exceptions_of([("work", 1, false), ("work", 11, true), ("work", 17, true)])
    }

    _ = publish(weekday_buses(4, 10), 1)
    sealed = publish(second, 5)
    expect output_of("store departures Alder 2027-01-06")
      == "Departures from Alder on Wednesday 2027-01-06, edition 1\n{three_departures}"
    expect sealed.starts_with("Sealed edition 2, covering 2027-01-11 to 2027-01-17.\n")
  })
}

test "an export published ahead changes no answer before it starts, whatever holidays it lists" (
  trips: List<TownTrip>,
  exceptions: List<Exception>,
  holiday_service_from: Day?,
  runs_by_date: Bool,
) with scenarios {
  on_new_machine(() => {
    _ = publish(weekday_buses(4, 10), 1)
    questions = january(1)
      .through(january(10))
      .flat_map(day => ["store departures Alder {day}", "store changes Alder Cedar {day}"].list())
    answers = questions.map(question => run_command(question))

    var ahead = town_with(trips, 1)
    if runs_by_date {
      // A date that it added before the 11th would be its start.
      opening =
        [ServiceId.work, ServiceId.all].map(service => Exception { service, day: 11, runs: true })
      ahead["calendar.txt"] = copy calendar_header.bytes
      ahead["calendar_dates.txt"] =
        exceptions_from(opening + exceptions.filter(row => row.day >= 11 or not row.runs))
    } else {
      ahead["calendar.txt"] = calendar_of(11, 17)
      ahead["calendar_dates.txt"] = exceptions_from(exceptions)
    }

    if holiday_service_from is some(day) {
      ahead["calendar.txt"].extend("extra,0,0,0,0,0,0,0,{gtfs_date(day)},20271231\n")
    }

    _ = publish(ahead, 2)
    for index, question in questions { expect run_command(question) == answers[index] }
  })
}

test "the week after a holiday doesn't hide a cancelled bus" with scenarios {
  on_new_machine(() => {
    var first = weekday_buses(4, 10)
    first["calendar_dates.txt"] = exceptions_of([("work", 4, false)])
    _ = publish(first, 1) + publish(weekday_buses(11, 17, [0, 60]), 5)

    expect output_of("store changes Alder Cedar 2027-01-11") == """
      Changes from Alder to Cedar on Monday 2027-01-11, edition 2
      Compared with edition 1 on 2027-01-04, as if it weren't a holiday
      Change   Route  Was             Now
      removed  1      08:30 to 08:50

      """

    expect output_of("store departures Alder 2027-01-04").ends_with("\nNo departures.\n")
  })
}

type Weekday = Int where 4 <= it <= 8

test "last week's holidays neither invent nor hide a change" (
  before: Week,
  after: List<TownTrip>,
  holidays: List<Weekday>,
) with scenarios {
  // Each holiday loses the weekday service, and may have other exceptions too.
  exceptions = holidays.map(day => Exception { service: :work, day, runs: false })
    + before.exceptions.filter(row => holidays.any(day => day == row.day))

  on_new_machine(() => {
    write_export("plain", Week { ..before, exceptions: [] }.export(4, 10))
    write_export("festive", Week { ..before, exceptions }.export(4, 10))
    write_export("next", Week { trips: after, exceptions: [] }.export(11, 17))
    for folder in ["plain", "festive"] {
      _ = output_of("{folder}-store import {folder} --published 2027-01-01")
      _ = output_of("{folder}-store import next --published 2027-01-05")
    }

    for day in january(11).through(january(17)) {
      expect output_of("festive-store changes A C {day}").replace(holiday_note, "")
        == output_of("plain-store changes A C {day}")
    }
  })
}

const holiday_note = ", as if it weren't a holiday"

// A model of the calendars. Its days are within the week's calendar.
fn runs_weekly(service: ServiceId, day: Int) -> Bool {
  service == :all or (service == :work and (day - 4) % 7 < 5)
}

fn Week.is_holiday(self, day: Int) -> Bool {
  consistent(@exceptions)
    .any(row => row.day == day and not row.runs and runs_weekly(row.service, day))
}

fn Week.has_service(self, service: ServiceId, day: Int) -> Bool {
  @exceptions.first_where(row => row.service == service and row.day == day)?.runs
    else runs_weekly(service, day)
}

// The minutes of a service day at which a bus leaves Alder for Cedar, if these services run.
fn Week.minutes(self, is_running: fn(ServiceId) -> Bool) -> List<Int> {
  var minutes = @trips
    .filter(trip => trip.way != :back and is_running(if trip.is_daily { :all } else { :work }))
    .map(trip => trip.minute_at(0))
  if is_running(:extra) { minutes.push(24 * 60 + 10) }
  minutes
}

// Checks each day of `after`'s week. If the rider `missed_one`, they look past it with --since.
fn check_changes(before: Week, after: Week, overlaps: Bool, missed_one: Bool) {
  last_before = if overlaps { 13 } else { 10 }
  seal(before.export(4, last_before), 1, 4, last_before)
  if missed_one { seal(weekday_buses(11, 17), 2, 11, 17) }
  seal(after.export(11, 17), 3, 11, 17)
  sealed = archive.open("store")
  since: Int? = if missed_one { 1 } else { none }

  // The minutes from midnight of the buses that were expected, and of those that run.
  var was = List<Int>(), now = List<Int>()
  for day in 11..=17 {
    date = if day <= last_before { day } else { day - 7 }
    weekly_only = date < day and before.is_holiday(date) and not after.is_holiday(day)
    was = was.map(minute => minute - 1440) + before.minutes(service => if weekly_only {
      runs_weekly(service, date)
    } else {
      before.has_service(service, date)
    })

    now = now.map(minute => minute - 1440)
      + after.minutes(service => after.has_service(service, day))

    printed = ask_changes(sealed, "A", "C", january(day), since)
    for minute in 0..1440 by 10 {
      expect gained_at(printed, minute)
        == now.count(each => each == minute) - was.count(each => each == minute)
    }

    on_date = if date < day { " on {january(date)}" } else { "" }
    expect printed.lines()[1]
      == "Compared with edition 1{on_date}{if weekly_only { holiday_note } else { "" }}"
  }
}

test "changes match a model, whichever days are holidays" (
  before: Week,
  after: Week,
  overlaps: Bool,
  missed_one: Bool,
) with Fs, Disk, FileInfo, FileControl = FakeDisk.new() {
  check_changes(before, after, overlaps, missed_one)
}

// Each service runs by day and past midnight, and has one of the kinds of exception on `day`.
fn each_week(day: Int) -> Week {
  trips = [(false, false, 0), (true, false, 1), (false, true, 4), (true, true, 5)].list()
    .map(((is_daily, is_late, slot)) => TownTrip { way: :out, is_daily, is_late, slot })
  removal = Exception {
    service: each(ServiceId.work, ServiceId.all, ServiceId.extra),
    day,
    runs: false,
  }

  addition = Exception { service: each(ServiceId.work, ServiceId.extra), day, runs: true }
  Week { trips, exceptions: [removal, addition] }
}

// Drawn exceptions seldom fall exactly a week apart, or on one date in both editions.
test "changes match a model, when both editions have exceptions"
    with Fs, Disk, FileInfo, FileControl = FakeDisk.new() {
  (earlier, later) = each((4, 11), (10, 17), (11, 11))
  check_changes(each_week(earlier), each_week(later), earlier == later, each(false, true))
}
