// What `changes` compares a service day with.
import time { Date }
import /src/days { is_like }
import /src/editions { Edition, ServiceDay, governing }
import /src/stops { Sought }
import /src/timetable { Timetable }
import ./expiry

// None if the rider has seen nothing to compare it with.
pub fn choose(
  all: [Edition],
  timetables: Map<Int, Timetable>,
  day: ServiceDay,
  last_seen: Int?,
  origin: Sought,
  destination: Sought,
) -> ServiceDay? {
  claim match expected(all, day, last_seen) {
    some(earlier) => result == adjusted(all, timetables, day, earlier, origin, destination)
    none => result is none
  }

  adjusted(all, timetables, day, try expected(all, day, last_seen), origin, destination)
}

// Whether a rider knew an edition: it's the last that they saw, or was both published and imported
// before that. If they name none, it was published before the day's own.
pub spec fn was_seen(
  edition: Edition,
  editions: [Edition],
  day: ServiceDay,
  last_seen: Int?,
) -> Bool {
  limit = editions.get((last_seen else day.edition) - 1) else return false
  if last_seen is not none and edition.number > limit.number { return false }
  if edition.published != limit.published { return edition.published < limit.published }
  edition.number < limit.number or (edition.number == limit.number and last_seen is not none)
}

// What a rider expected of a service day, from the editions that `was_seen` says they knew. If none
// of them covers the date, it's the latest day before it that they cover and that falls on the same
// day of the week.
pub fn expected(editions: [Edition], day: ServiceDay, last_seen: Int?) -> ServiceDay? {
  // It's never a later day or another day of the week, and it takes the day's place.
  claim if result is some(earlier) {
    is_like(earlier.date, day.date) and earlier.offset == day.offset and not earlier.weekly_only
  }

  // Nobody is taken to have seen an edition that was imported after the one that they name.
  claim if last_seen is some(number) and result is some(earlier) {
    earlier.edition <= editions[number - 1].number
  }

  // If the rider has seen any such day, there's one to compare with, and it's the latest.
  claim every edition in editions {
    every date: Date {
      if was_seen(edition, editions, day, last_seen)
          and edition.covers.has(date)
          and is_like(date, day.date) {
        result is some(earlier) and date <= earlier.date
      }
    }
  }

  // Its edition is the one that would govern it, if there were only those that the rider has seen.
  claim if result is some(earlier) {
    governing(
      editions.filter(each => was_seen(each, editions, day, last_seen)),
      earlier.date,
    )?.number == earlier.edition
  }

  seen = if last_seen is some(number) {
    named = editions[number - 1]
    editions.filter(edition => edition.number <= named.number and not named.is_before(edition))
  } else {
    editions.filter(edition => edition.is_before(editions[day.edition - 1]))
  }

  date = try seen.filter_map(edition => edition.covers.last_day_like(day.date)).max()
  edition = governing(seen, date) else panic("one of them covers the date")
  ServiceDay { edition: edition.number, date, offset: day.offset }
}

// What `day` is compared with, given the `earlier` service day that a rider expected. If only the
// earlier one's journey has run out, it's the last such weekday on which that edition ran it.
pub fn adjusted(
  all: [Edition],
  timetables: Map<Int, Timetable>,
  day: ServiceDay,
  earlier: ServiceDay,
  origin: Sought,
  destination: Sought,
) -> ServiceDay {
  claim result == holiday_aside(timetables, day, ServiceDay { ..earlier, date: result.date })

  // It goes back exactly when the journey has run out there, but not in the day's own edition, and
  // only to a date that's covered.
  claim every last: Date {
    was = holiday_aside(timetables, day, earlier)
    goes_back = expiry.has_run_out(timetables[earlier.edition], was, origin, destination, last)
      and all[earlier.edition - 1].covers.has(last)
      and every end: Date {
        not expiry.has_run_out(timetables[day.edition], day, origin, destination, end)
      }

    (result.date == last and last != earlier.date) == goes_back
  }

  // This comes first, or a holiday's extra bus would hide that the regular ones had run out.
  was = holiday_aside(timetables, day, earlier)
  if expiry.ran_out_after(timetables[earlier.edition], was, origin, destination) is some(last)
      and all[earlier.edition - 1].covers.has(last)
      and expiry.ran_out_after(timetables[day.edition], day, origin, destination) is none {
    return holiday_aside(timetables, day, ServiceDay { ..earlier, date: last })
  }

  was
}

// A holiday on another date says nothing of an ordinary day, so it's set aside.
fn holiday_aside(
  timetables: Map<Int, Timetable>,
  day: ServiceDay,
  earlier: ServiceDay,
) -> ServiceDay {
  require timetables.has(day.edition), timetables.has(earlier.edition)
  claim result == ServiceDay { ..earlier, weekly_only: result.weekly_only }

  // A holiday, or a date that's compared with itself, is compared with what really ran.
  claim if earlier.date == day.date or timetables[day.edition].is_holiday(day.date) {
    not result.weekly_only
  } else {
    result.weekly_only == timetables[earlier.edition].is_holiday(earlier.date)
  }

  weekly_only = earlier.date != day.date
    and timetables[earlier.edition].is_holiday(earlier.date)
    and not timetables[day.edition].is_holiday(day.date)
  ServiceDay { ..earlier, weekly_only }
}
