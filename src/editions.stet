// Which edition governs a service day.
import time { Date }
import ./bag { copies_in }
import ./days { Span }
import ./times

// Editions are numbered from 1, in the order of their imports.
pub data Edition { number: Int, published: Date, covers: Span }

// Of two editions that were published on one day, the one imported later counts as later.
pub fn Edition.is_before(self, other: Edition) -> Bool {
  (@published, @number) < (other.published, other.number)
}

pub fn governing(editions: [Edition], day: Date) -> Edition? {
  // Every day that an edition covers is governed, and by an edition that covers it.
  claim (result is none)
    == every edition in editions { day < edition.covers.first or edition.covers.last < day }
  claim if result is some(chosen) {
    editions.has(chosen) and chosen.covers.first <= day <= chosen.covers.last
  }

  // No other that covers it was published later, or on the same day and imported later.
  claim if result is some(chosen) {
    every other in editions {
      if other.covers.first <= day <= other.covers.last {
        other.published < chosen.published
          or (other.published == chosen.published and other.number <= chosen.number)
      }
    }
  }

  var latest: Edition? = none
  for edition in editions {
    if not edition.covers.has(day) { continue }
    if latest is some(found) and not found.is_before(edition) { continue }
    latest = edition
  }

  latest
}

// An import takes a day over only if it covers the day, and isn't older than what governs it. So an
// edition that's published ahead waits for its start, and a late import of an old one does no harm.
pub proof fn an_import_leaves_other_days_alone(
  before: [Edition],
  after: [Edition],
  new: Edition,
  day: Date,
) {
  require after == before + [new]
  require every i, edition in after { edition.number == i + 1 }

  claim if day < new.covers.first or new.covers.last < day {
    governing(after, day) == governing(before, day)
  }

  claim if governing(before, day) is some(current) and new.published < current.published {
    governing(after, day) == current
  }
}

// The trips that an edition runs on a date, placed `offset` days after the day that's asked about.
// With `weekly_only`, they're those that its calendar.txt alone runs, as if it weren't a holiday.
pub data ServiceDay { edition: Int, date: Date, offset: Int, weekly_only: Bool = false }

// The same trips, timed from their own midnight.
pub fn ServiceDay.unplaced(self) -> ServiceDay { ServiceDay { ..self, offset: 0 } }

// Whether a service day is what really runs on its date, as seen from `day`.
pub spec fn is_in_force(service: ServiceDay, editions: [Edition], day: Date) -> Bool {
  time.days_between(day, service.date) == service.offset
    and governing(editions, service.date)?.number == service.edition
    and not service.weekly_only
}

// A trip can still be running this many days after its service day.
const longest_overrun = times.latest / times.day

// The service days whose trips can run on `day`, or in the `days_after` it, each with the edition
// that governs it. Those that no edition covers are left out.
pub fn service_days(editions: [Edition], day: Date, days_after: Size) -> List<ServiceDay> {
  // It has each governed day once, back to one whose trips could run until 99:59:59, and no other.
  claim every each: ServiceDay {
    copies_in(result, each)
      == Int(is_in_force(each, editions, day) and -4 <= each.offset <= days_after)
  }

  var found = List<ServiceDay>()
  for offset in -longest_overrun..days_after + 1 {
    invariant every each: ServiceDay {
      copies_in(found, each) == Int(is_in_force(each, editions, day) and -4 <= each.offset < offset)
    }

    date = day.plus_days(offset) else continue
    edition = governing(editions, date) else continue
    found.push(ServiceDay { edition: edition.number, date, offset })
  }

  found
}

// The edition that riders had on a past date: the latest that was published before it, of those
// that cover it, or else the earliest. So an export that reaches back doesn't alter what they rode.
pub fn ridden(editions: [Edition], date: Date) -> Edition? {
  claim (result is none) == every edition in editions { not edition.covers.has(date) }
  claim if result is some(chosen) { editions.has(chosen) and chosen.covers.has(date) }
  claim if result is some(chosen) {
    every other in editions {
      if other.covers.has(date) and other.published < date {
        chosen.published < date and not chosen.is_before(other)
      }
    }
  }

  claim if result is some(chosen) and date <= chosen.published {
    every other in editions { not (other.covers.has(date) and other.is_before(chosen)) }
  }

  covering = editions.filter(edition => edition.covers.has(date))
  governing(covering.filter(edition => edition.published < date), date)
    else covering.min_by(edition => (edition.published, edition.number))
}

// What riders last rode on a service day's weekday, before `start`. It takes the day's place.
pub fn last_ridden(editions: [Edition], day: ServiceDay, start: Date) -> ServiceDay? {
  claim if result is some(earlier) {
    earlier.date < start
      and earlier.date.weekday() == day.date.weekday()
      and ridden(editions, earlier.date)?.number == earlier.edition
      and earlier.offset == day.offset
  }

  // If an edition covers any such date, there's one, and it's the latest.
  claim every edition in editions {
    every date: Date {
      if edition.covers.has(date) and date < start and date.weekday() == day.date.weekday() {
        result is some(earlier) and date <= earlier.date
      }
    }
  }

  latest = try days.weekday_up_to(try start.plus_days(-1), like: day.date)
  date = try editions.filter_map(edition => edition.covers.last_day_like(latest)).max()
  edition = ridden(editions, date) else panic("one of them covers the date")
  ServiceDay { edition: edition.number, date, offset: day.offset }
}

// Republishing the latest edition changes no day's edition, coming or ridden, except from that one
// to its copy.
pub proof fn republishing_only_replaces_the_latest(
  before: [Edition],
  after: [Edition],
  latest: Edition,
  again: Edition,
  day: Date,
) {
  require after == before + [again]
  require every i, edition in after { edition.number == i + 1 }
  require before.has(latest), every edition in before { not latest.is_before(edition) }
  require again.covers == latest.covers, latest.published <= again.published

  claim governing(after, day) == governing(before, day)
    or (governing(before, day) == latest and governing(after, day) == again)
  claim ridden(after, day) == ridden(before, day)
    or (ridden(before, day) == latest and ridden(after, day) == again)
}
