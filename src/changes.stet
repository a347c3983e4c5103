// The answer to `changes`: how a journey on one day differs from what the rider had before.
import time { Date }
import ./bag { Bag }
import ./changes/baselines
import ./difference { Difference, copies_gained, copies_lost }
import ./editions { Edition, ServiceDay }
import ./journeys { Ride, offered }
import ./stops { Sought }
import ./times { Window }
import ./timetable { Timetable }

// The rider has seen the editions up to `last_seen`, or else those before each service day's own.
pub data Question {
  origin: Sought,
  destination: Sought,
  day: Date,
  window: Window,
  last_seen: Int?,
}

pub data Answer {
  own: ComparedDay?,          // the day asked about, if an edition covers it
  others: List<ComparedDay>,  // the service days that bring changes from other editions
  shown: Difference<Ride>,
}

// A service day, and what it's compared with, if anything.
pub data ComparedDay { day: ServiceDay, baseline: ServiceDay? }

// A day with nothing to be compared with stands for itself, and so has no changes.
pub fn ComparedDay.was(self) -> ServiceDay {
  claim if @baseline is some(earlier) { result == earlier } else { result == @day }

  @baseline else @day
}

fn ComparedDay.editions(self) -> (Int, Int?) { (@day.edition, @baseline?.edition) }

// Whether it lost or gained a ride.
pub spec fn ComparedDay.alters(
  self,
  timetables: Map<Int, Timetable>,
  question: Question,
  ride: Ride,
) -> Bool {
  offered(timetables, @was(), question.origin, question.destination, ride)
    != offered(timetables, @day, question.origin, question.destination, ride)
}

// The service days whose editions an answer about `day` reads.
pub fn service_days(all: [Edition], day: Date, last_seen: Int?) -> List<ServiceDay> {
  claim if editions.governing(all, day) is not none { not result.is_empty() }

  now = editions.service_days(all, day, journeys.days_after)
  now + now.filter_map(each => baselines.expected(all, each, last_seen))
}

// `timetables` is by edition.
pub fn answer(all: [Edition], timetables: Map<Int, Timetable>, question: Question) -> Answer {
  // It has the changes that the rider asked for, and their editions.
  claim last compared_days returned around
    and around == compared_days(all, timetables, question)
    and (if result.own is some(own) { around.has(own) and own.day.date == question.day })
    and result.shown == changes_on(timetables, question, around)
    and result.others == others_behind(timetables, question, around, result.own, result.shown)

  claim result.own?.day.edition == editions.governing(all, question.day)?.number

  days = compared_days(all, timetables, question)
  prove every each in days { editions.is_in_force(each.day, all, question.day) }
  prove if editions.governing(all, question.day) is some(edition) {
    days
      .map(each => each.day)
      .has(ServiceDay { edition: edition.number, date: question.day, offset: 0 })
  }

  own = days.first_where(each => each.day.date == question.day)
  shown = changes_on(timetables, question, days)
  Answer { own, others: others_behind(timetables, question, days, own, shown), shown }
}

// The service days around the day asked about, in order.
pub fn compared_days(
  all: [Edition],
  timetables: Map<Int, Timetable>,
  question: Question,
) -> List<ComparedDay> {
  claim result.map(each => each.day) == editions.service_days(all, question.day, 2)
  claim every each in result {
    each.baseline == baselines.choose(
      all, timetables, each.day, question.last_seen, question.origin, question.destination,
    )
  }

  Question { origin, destination, last_seen, .. } = question
  editions.service_days(all, question.day, journeys.days_after).map(day => ComparedDay {
    day,
    baseline: baselines.choose(all, timetables, day, last_seen, origin, destination),
  })
}

// The changes that these service days make to a journey.
pub fn changes_on(
  timetables: Map<Int, Timetable>,
  question: Question,
  days: [ComparedDay],
) -> Difference<Ride> {
  // It has every change that the timetables make to the journey, and no other.
  claim every ride: Ride {
    runs =
      days.sum(each => offered(timetables, each.day, question.origin, question.destination, ride))
    ran = days.sum(
      each => offered(timetables, each.was(), question.origin, question.destination, ride)
    )
    journeys.tells_of(result, question.window, ride, runs - ran)
  }

  // So a ride is only shown if one of the service days itself lost or gained it.
  claim every ride: Ride {
    if copies_lost(result, ride) + copies_gained(result, ride) > 0 {
      any each in days { each.alters(timetables, question, ride) }
    }
  }

  // And it's empty if each service day offers the rides of the one that it's compared with.
  claim if every ride: Ride {
    every each in days { not each.alters(timetables, question, ride) }
  } {
    result.is_empty()
  }

  claim journeys.touches(result, question.window) and journeys.has_near_shifts(result)

  (was, now) = (days.map(each => each.was()), days.map(each => each.day))
  prove every ride: Ride {
    if every at in 0..now.size {
      offered(timetables, was[at], question.origin, question.destination, ride)
        == offered(timetables, now[at], question.origin, question.destination, ride)
    } {
      was.sum(each => offered(timetables, each, question.origin, question.destination, ride))
        == now.sum(each => offered(timetables, each, question.origin, question.destination, ride))
    }
  }

  Question { origin, destination, window, .. } = question
  journeys.changes(
    journeys.rides(timetables, was, origin, destination),
    journeys.rides(timetables, now, origin, destination),
    window,
  )
}

// The service days that themselves lost or gained a ride that's shown, apart from any with the
// editions of `own`, the day asked about.
pub fn others_behind(
  timetables: Map<Int, Timetable>,
  question: Question,
  days: [ComparedDay],
  own: ComparedDay?,
  shown: Difference<Ride>,
) -> List<ComparedDay> {
  claim every each: ComparedDay {
    is_other = days.has(each)
      and (own?.day.edition != each.day.edition or own?.baseline?.edition != each.baseline?.edition)
    result.has(each)
      == (is_other and any ride: Ride {
        copies_lost(shown, ride) + copies_gained(shown, ride) > 0
          and each.alters(timetables, question, ride)
      })
  }

  if shown.is_empty() { return [] }

  rides = rides_in(shown)
  days.filter(
    each => own?.editions() != each.editions() and each.alters_any(timetables, question, rides)
  )
}

fn rides_in(shown: Difference<Ride>) -> List<Ride> {
  claim every ride: Ride {
    result.has(ride) == (copies_lost(shown, ride) + copies_gained(shown, ride) > 0)
  }

  shown.removed
    + shown.added
    + shown.shifted.map(shift => shift.was)
    + shown.shifted.map(shift => shift.now)
}

fn ComparedDay.alters_any(
  self,
  timetables: Map<Int, Timetable>,
  question: Question,
  rides: [Ride],
) -> Bool {
  claim result == any ride in rides { @alters(timetables, question, ride) }

  Question { origin, destination, .. } = question
  was = Bag.of(journeys.rides(timetables, [@was()], origin, destination).map(each => each.ride))
  now = Bag.of(journeys.rides(timetables, [@day], origin, destination).map(each => each.ride))
  rides.any(ride => was.count(ride) != now.count(ride))
}
