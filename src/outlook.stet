// How the coming days of a journey differ from the usual service of their weekdays.
import time { Date }
import ./comparisons { Comparison }
import ./difference { Difference }
import ./editions { Edition, ServiceDay }
import ./journeys { Ride }
import ./times { Window }
import ./timetable { Sought, Timetable }

// What's usual is what was ridden before `start`.
pub data Question { origin: Sought, destination: Sought, start: Date, window: Window }

pub type Standing = changed | usual | no_ride | nothing_to_compare | uncovered

// Even a day that's uncovered or has nothing to compare with can have changes, from the trips of a
// neighboring service day.
pub data Prospect { date: Date, standing: Standing, changes: Difference<Ride> }

// The service days that an outlook on these dates reads: those that run, and their usual ones.
pub fn service_days(all: [Edition], dates: [Date], start: Date) -> List<ServiceDay> {
  now = dates.flat_map(date => editions.service_days(all, date, journeys.days_after))
  now + now.filter_map(each => editions.last_ridden(all, each, start))
}

// The usual service of a service day's weekday. A day that has none stands for itself.
pub fn usual_service(
  all: [Edition],
  timetables: Map<Int, Timetable>,
  day: ServiceDay,
  start: Date,
) -> ServiceDay {
  earlier = editions.last_ridden(all, day, start) else return day
  ServiceDay { ..earlier, as_usual: timetables[earlier.edition].is_holiday(earlier.date) }
}

// What each of `dates` holds for the rider. `timetables` is by edition.
pub fn prospects(
  all: [Edition],
  timetables: Map<Int, Timetable>,
  question: Question,
  dates: [Date],
) -> List<Prospect> {
  Question { origin, destination, start, window } = question
  var compared = Map<Date, Comparison>(), found = List<Prospect>()
  for date in dates {
    days = editions.service_days(all, date, journeys.days_after)
    compared.retain((kept, _) => days.any(day => day.date == kept))
    for day in days {
      if compared.has(day.date) { continue }
      usual = usual_service(all, timetables, day, start)
      compared[day.date] = comparisons.compare(timetables, usual, day, origin, destination)
    }

    changes = comparisons.changes(compared, days, window)
    has_ride = comparisons.has_ride(compared, days, window)
    found.push(Prospect {
      date,
      standing: standing_of(all, date, start, changes, has_ride),
      changes,
    })
  }

  found
}

fn standing_of(
  all: [Edition],
  date: Date,
  start: Date,
  changes: Difference<Ride>,
  has_ride: Bool,
) -> Standing {
  edition = editions.governing(all, date) else return :uncovered
  own = ServiceDay { edition: edition.number, date, offset: 0 }
  if editions.last_ridden(all, own, start) is none { return :nothing_to_compare }
  if not changes.is_empty() { return :changed }
  if has_ride { :usual } else { :no_ride }
}
