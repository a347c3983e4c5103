// How the coming days of a journey differ from the usual service of their weekdays.
import time { Date }
import ./outlook/day_rides { DayRides }
import ./difference { Difference, copies_gained, copies_lost }
import ./editions { Edition, ServiceDay }
import ./journeys { Ride, copies_among }
import ./outlook/small_shifts { Tolerance }
import ./stops { Sought }
import ./times { Window }
import ./timetable { Timetable }

// What's usual is what was ridden before `start`.
pub data Question {
  origin: Sought,
  destination: Sought,
  start: Date,
  window: Window,
  tolerance: Tolerance,
}

pub type Standing = changed | only_small_shifts | usual | no_ride | nothing_to_compare | uncovered

// Even a day that's uncovered or has nothing to compare with can have changes, from the trips of a
// neighboring service day.
pub data Prospect {
  date: Date,
  standing: Standing,
  changes: ProofOnly<Difference<Ride>>,  // all that are within the rider's hours
  shown: Difference<Ride>,               // those that aren't small shifts
}

// The service days that an outlook on these dates reads: those that run, and their usual ones.
pub fn service_days(all: [Edition], dates: [Date], start: Date) -> List<ServiceDay> {
  now = dates.flat_map(date => editions.service_days(all, date, journeys.days_after))
  now + now.filter_map(each => editions.last_ridden(all, each, start))
}

// The usual service of a service day's weekday. A day that has none stands for itself.
pub fn usual_service(
  all: [Edition],
  timetables: Map<Int, Timetable>,
  day: ServiceDay,
  start: Date,
) -> ServiceDay {
  // It's what was last ridden, with any holiday set aside.
  claim match editions.last_ridden(all, day, start) {
    some(earlier) => result == ServiceDay { ..earlier, weekly_only: result.weekly_only }
      and result.weekly_only == timetables[earlier.edition].is_holiday(earlier.date)
    none => result == day
  }

  earlier = editions.last_ridden(all, day, start) else return day
  ServiceDay { ..earlier, weekly_only: timetables[earlier.edition].is_holiday(earlier.date) }
}

// How many more times a service day offers a ride than its weekday's usual service does.
pub spec fn beyond_usual(
  all: [Edition],
  timetables: Map<Int, Timetable>,
  question: Question,
  day: ServiceDay,
  ride: Ride,
) -> Int {
  opaque  // The proofs about `by_day` only pass it along.

  usual = usual_service(all, timetables, day, question.start)
  journeys.offered(timetables, day, question.origin, question.destination, ride)
    - journeys.offered(timetables, usual, question.origin, question.destination, ride)
}

// The same, for a ride that's timed from the day on which the service day is placed.
pub spec fn gained_from(
  all: [Edition],
  timetables: Map<Int, Timetable>,
  question: Question,
  day: ServiceDay,
  ride: Ride,
) -> Int {
  own = day_rides.retimed(ride, day.offset) else return 0
  beyond_usual(all, timetables, question, day.unplaced(), own)
}

// The same, over all the service days that can reach `date`.
pub spec fn gained_on(
  all: [Edition],
  timetables: Map<Int, Timetable>,
  question: Question,
  date: Date,
  ride: Ride,
) -> Int {
  editions.service_days(all, date, 2).sum(day => gained_from(all, timetables, question, day, ride))
}

// Whether a prospect has each change within the rider's hours and no other, shows all of them but
// the small shifts, and has its day's standing.
pub spec fn is_right(
  prospect: Prospect,
  all: [Edition],
  timetables: Map<Int, Timetable>,
  question: Question,
) -> Bool {
  Prospect { date, standing, changes, shown } = prospect
  (every ride: Ride {
    journeys.tells_of(
      changes,
      question.window,
      ride,
      gained_on(all, timetables, question, date, ride),
    )
  })
    and journeys.touches(changes, question.window)
    and journeys.has_near_shifts(changes)
    and small_shifts.is_rest_of(shown, changes, question.tolerance)
    and fits(standing, all, date, question.start, changes, shown)
}

// Whether a day has this standing, given its changes. It doesn't tell `usual` from `no_ride`.
spec fn fits(
  standing: Standing,
  all: [Edition],
  date: Date,
  start: Date,
  changes: Difference<Ride>,
  shown: Difference<Ride>,
) -> Bool {
  edition = editions.governing(all, date) else return standing == :uncovered
  own = ServiceDay { edition: edition.number, date, offset: 0 }
  has_usual = editions.last_ridden(all, own, start) is not none
  match standing {
    :changed => has_usual and not shown.is_empty()
    :only_small_shifts => has_usual and shown.is_empty() and not changes.is_empty()
    :usual | :no_ride => has_usual and changes.is_empty()
    :nothing_to_compare => not has_usual
    :uncovered => false
  }
}

// Whether a ride that a day lost is shown, as often as it was lost, unless the day gained another
// on its route within the tolerance. Likewise for a ride that it gained.
pub spec fn hides_nothing_large(
  prospect: Prospect,
  all: [Edition],
  timetables: Map<Int, Timetable>,
  question: Question,
  ride: Ride,
) -> Bool {
  more = gained_on(all, timetables, question, prospect.date, ride)
  (copies_lost(prospect.shown, ride) == max(-more, 0)
      and copies_gained(prospect.shown, ride) == max(more, 0))
    or any other: Ride {
      opposite = gained_on(all, timetables, question, prospect.date, other)
      other.route == ride.route
        and small_shifts.are_close(ride, other, question.tolerance)
        and (more < 0 < opposite or opposite < 0 < more)
    }
}

// A change that isn't shown is a small shift, so its other end is the ride that's close.
proof fn follows_from_is_right(
  prospect: Prospect,
  all: [Edition],
  timetables: Map<Int, Timetable>,
  question: Question,
  ride: Ride,
) {
  require is_right(prospect, all, timetables, question)
  claim if question.window.has(ride.leaves) {
    hides_nothing_large(prospect, all, timetables, question, ride)
  }

  Prospect { date, changes, shown, .. } = prospect
  if changes.shifted.first_where(
    each => (each.was == ride or each.now == ride)
      and small_shifts.are_close(each.was, each.now, question.tolerance)
  ) is some(shift) {
    prove copies_lost(changes, shift.was) > 0 and copies_gained(changes, shift.now) > 0
  }
}

// What each of `dates` holds for the rider. `timetables` is by edition.
pub fn prospects(
  all: [Edition],
  timetables: Map<Int, Timetable>,
  question: Question,
  dates: [Date],
) -> List<Prospect> {
  claim result.size == dates.size and every at, each in result {
    each.date == dates[at] and is_right(each, all, timetables, question)
  }

  // No day is called usual if a ride in the rider's hours differs from the usual service.
  claim every each in result {
    every ride: Ride {
      if each.standing is :usual | :no_ride and question.window.has(ride.leaves) {
        gained_on(all, timetables, question, each.date, ride) == 0
      }
    }
  }

  // Each ride in the rider's hours that comes, goes or moves by more than the tolerance is shown.
  claim every each in result {
    every ride: Ride {
      if question.window.has(ride.leaves) {
        hides_nothing_large(each, all, timetables, question, ride)
      }
    }
  } by {
    follows_from_is_right(each, all, timetables, question, ride)
  }

  // A tolerance of 0 hides nothing.
  claim every each in result {
    if question.tolerance == 0 { each.shown == each.changes }
  }

  var by_day = Map<ServiceDay, DayRides>(), found = List<Prospect>()
  for done, date in dates {
    // What's kept from earlier dates is never stale.
    invariant is_sound(by_day, all, timetables, question)
    invariant found.size == done and every at, each in found {
      each.date == dates[at] and is_right(each, all, timetables, question)
    }

    found.push(prospect_for(edit by_day, all, timetables, question, date))
  }

  found
}

// Whether each service day's two lists of rides differ as it does from its usual service.
spec fn is_sound(
  by_day: Map<ServiceDay, DayRides>,
  all: [Edition],
  timetables: Map<Int, Timetable>,
  question: Question,
) -> Bool {
  every day, kept in by_day {
    every ride: Ride {
      copies_among(kept.now, ride) - copies_among(kept.was, ride)
        == beyond_usual(all, timetables, question, day, ride)
    }
  }
}

// `by_day` keeps this date's service days, since the next date shares most of them.
fn prospect_for(
  edit by_day: Map<ServiceDay, DayRides>,
  all: [Edition],
  timetables: Map<Int, Timetable>,
  question: Question,
  date: Date,
) -> Prospect {
  proved require is_sound(by_day, all, timetables, question)
  claim is_sound(by_day, all, timetables, question)
  claim result.date == date and is_right(result, all, timetables, question)

  days = editions.service_days(all, date, journeys.days_after)
  keep_only(edit by_day, all, timetables, question, days)
  prove every ride: Ride {
    every day in days {
      day_rides.gained(by_day, day, ride) == gained_from(all, timetables, question, day, ride)
    }
  }

  changes = day_rides.changes(by_day, days, question.window)
  shown = small_shifts.leave_out(changes, question.tolerance)
  has_ride = day_rides.has_ride(by_day, days, question.window)
  standing = standing_of(all, date, question.start, changes, shown, has_ride)
  Prospect { date, standing, changes: proof_only(changes), shown }
}

// Leaves `by_day` with just these service days, and works out those that it lacked.
fn keep_only(
  edit by_day: Map<ServiceDay, DayRides>,
  all: [Edition],
  timetables: Map<Int, Timetable>,
  question: Question,
  days: [ServiceDay],
) {
  proved require is_sound(by_day, all, timetables, question)
  claim is_sound(by_day, all, timetables, question)
  claim every day in days { by_day.has(day.unplaced()) }

  var earlier = replace(edit by_day, Map())
  for done, day in days {
    invariant is_sound(earlier, all, timetables, question)
    invariant every each in days[..done] { by_day.has(each.unplaced()) }

    own = day.unplaced()
    by_day[own] = earlier.swap_remove(own) else compare(all, timetables, question, own)
  }
}

fn compare(
  all: [Edition],
  timetables: Map<Int, Timetable>,
  question: Question,
  day: ServiceDay,
) -> DayRides {
  claim every ride: Ride {
    copies_among(result.now, ride) - copies_among(result.was, ride)
      == beyond_usual(all, timetables, question, day, ride)
  }

  Question { origin, destination, start, .. } = question
  DayRides.of(
    journeys.rides(timetables, [usual_service(all, timetables, day, start)], origin, destination),
    journeys.rides(timetables, [day], origin, destination),
  )
}

fn standing_of(
  all: [Edition],
  date: Date,
  start: Date,
  changes: Difference<Ride>,
  shown: Difference<Ride>,
  has_ride: Bool,
) -> Standing {
  claim fits(result, all, date, start, changes, shown)

  edition = editions.governing(all, date) else return :uncovered
  own = ServiceDay { edition: edition.number, date, offset: 0 }
  if editions.last_ridden(all, own, start) is none { return :nothing_to_compare }
  if not shown.is_empty() { return :changed }
  if not changes.is_empty() { return :only_small_shifts }
  if has_ride { :usual } else { :no_ride }
}
