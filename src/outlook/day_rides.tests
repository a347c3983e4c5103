import /src/samples { january }

// Rides of one route that leave within an hour of a midnight, so that those of neighboring service
// days are often the same or near each other.
type Slot = Int where 0 <= it <= 3
data Bus { is_late: Bool, slot: Slot, is_slow: Bool, is_express: Bool }
data Buses { kept: List<Bus>, gone: List<Bus>, fresh: List<Bus> }

fn passages(buses: [Bus], offset: Int) -> List<Passage> {
  journeys.in_order(buses.map(bus => {
    leaves = (offset + Int(bus.is_late)) * times.day + (bus.slot - 1) * 900
    Passage {
      ride: Ride { route: "1", leaves, arrives: leaves + 600 * (1 + Int(bus.is_slow)) },
      via: if bus.is_express { [] } else { ["B"] },
    }
  }))
}

test "leaving out the rides that cancel doesn't alter how the rest are matched" (
  service_days: [Buses; 3],
) {
  var compared = Map<ServiceDay, DayRides>(), days = List<ServiceDay>()
  var before = List<Passage>(), after = List<Passage>()
  for index, Buses { kept, gone, fresh } in service_days {
    day = ServiceDay { edition: 1, date: january(4 + index), offset: index - 1 }
    days.push(day)
    compared[day.unplaced()] = DayRides.of(passages(kept + gone, 0), passages(kept + fresh, 0))
    before.append(passages(kept + gone, day.offset))
    after.append(passages(kept + fresh, day.offset))
  }

  expect changes(compared, days, times.whole_day)
    == journeys.changes(journeys.in_order(before), journeys.in_order(after), times.whole_day)
}
