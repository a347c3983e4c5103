// Drawn timetables that use all that a rider's answer depends on, and their exports. They come from
// a seed, since generated lists are seldom long and alike enough for a bus to shift, or to meet a
// holiday. Times are in minutes, and days count from the start of January.
import random { Rng }
import ./gtfs/tables { Files }
import ./samples { calendar_header, gtfs_date, town }

// Its times count from the bus's first departure.
pub data Call { stop: Text, arrives: Int, departs: Int, can_board: Bool, can_alight: Bool }

pub data Frequency { from: Int, until: Int, interval: Int }

// `route` is a position in `route_names`, and `calendar` is one in its feed's `calendars`.
pub data Bus {
  route: Int,
  calendar: Int,
  headsign: Text,
  start: Int,
  calls: List<Call>,
  frequencies: List<Frequency>,
}

// A row of calendar.txt. `weekdays` begins with Monday.
pub data Weekly { weekdays: List<Bool>, first: Int, last: Int }

pub data Calendar { weekly: Weekly?, exceptions: Map<Int, Bool> }
pub data Feed { buses: List<Bus>, calendars: List<Calendar> }

// Two routes share a name, and the last has only a long one.
pub const route_names = ["1", "1", "Night Owl"]

const calendar_count = 3

fn one_in(edit rng: Rng, count: Int) -> Bool { rng.below(count) == 0 }

fn one_of<T: Copy>(edit rng: Rng, choices: [T]) -> T { choices[rng.below(choices.size)] }

// Buses cluster, mostly around a midnight, and some set out four days after their service day.
fn draw_start(edit rng: Rng) -> Int {
  one_of(edit rng, [0, 8, 8, 23, 23, 47, 95]) * 60 + 10 * rng.below(10)
}

fn draw_calls(edit rng: Rng) -> List<Call> {
  var calls = List<Call>()
  for stop in one_of(edit rng, ["ABC", "ABC", "AC", "CDA", "ABACDC"]).chars {
    departs = calls.last().map(call => call.departs + one_of(edit rng, [5, 10])) else 0
    calls.push(Call {
      stop: "{stop}",
      arrives: max(departs - rng.below(2), 0),
      departs,
      can_board: not one_in(edit rng, 8),
      can_alight: not one_in(edit rng, 8),
    })
  }

  calls
}

fn draw_frequency(edit rng: Rng) -> Frequency {
  from = draw_start(edit rng)
  Frequency { from, until: from + 20 * rng.below(4), interval: one_of(edit rng, [15, 20]) }
}

fn draw_bus(edit rng: Rng) -> Bus {
  Bus {
    route: rng.below(route_names.size),
    calendar: rng.below(calendar_count),
    headsign: one_of(edit rng, ["", "Town", "Zoo"]),
    start: draw_start(edit rng),
    calls: draw_calls(edit rng),
    frequencies: List.filled_by(one_of(edit rng, [0, 0, 0, 1, 2]), _ => draw_frequency(edit rng)),
  }
}

fn draw_calendar(edit rng: Rng) -> Calendar {
  weekly = Weekly {
    weekdays: List.filled_by(7, _ => not one_in(edit rng, 5)),
    first: one_of(edit rng, [1, 1, 9]),
    last: one_of(edit rng, [10, 16, 16, 31, 31, 31]),
  }

  exceptions = List.filled_by(1 + rng.below(8), _ => (4 + rng.below(21), one_in(edit rng, 3)))
  Calendar {
    weekly: if one_in(edit rng, 6) { none } else { weekly },
    exceptions: Map.of_pairs(exceptions),
  }
}

// Makes a bus take a little longer to each of its stops.
fn Bus.slow_down(edit self, edit rng: Rng) {
  delay = 1 + rng.below(4)
  for edit call in @calls[1..] {
    call.arrives += delay
    call.departs += delay
  }
}

// Some of its buses leave together, and differ only in how long they take.
pub fn Feed.draw(edit rng: Rng) -> Feed {
  var buses = List.filled_by(rng.below(16), _ => draw_bus(edit rng))
  for _ in 0..rng.below(6) {
    var twin = buses.last() else break
    twin.slow_down(edit rng)
    buses.push(twin)
  }

  Feed { buses, calendars: List.filled_by(calendar_count, _ => draw_calendar(edit rng)) }
}

// Changes about half of the buses, and perhaps a calendar. Now and then, all of them move later
// too.
pub fn Feed.revise(edit self, edit rng: Rng) {
  @buses.retain(_ => not one_in(edit rng, 8))
  if rng.choice(@buses) is some(twin) { @buses.push(twin) }
  later = if one_in(edit rng, 5) { 1 } else { 0 }
  for edit bus in @buses {
    bus.start += later
    match rng.below(10) {
      0..=2 => bus.start = max(bus.start + one_of(edit rng, [-31, -30, -5, 1, 5, 10, 30, 31]), 0)
      3 => bus.calls = draw_calls(edit rng)
      4 => bus.route = rng.below(route_names.size)
      5 => for edit frequency in bus.frequencies { frequency.interval += 5 }
      6 => bus.slow_down(edit rng)
      else => {}
    }
  }

  @buses.push(draw_bus(edit rng))
  if one_in(edit rng, 2) {
    @calendars[rng.below(calendar_count)] = draw_calendar(edit rng)
  }
}

// Every export draws its IDs from the same few, so an ID comes to mean something else.
fn draw_ids(edit rng: Rng, count: Int) -> List<Int> {
  var ids = List.filled_by(count + 2, id => id)
  rng.shuffle(edit ids)
  ids
}

fn shuffled_file(edit rng: Rng, header: Str, take rows: List<Text>) -> List<u8> {
  rng.shuffle(edit rows)
  concat([header.trim(), "\n", rows.join("\n")])
}

fn gtfs_time(minute: Int) -> Text { "{minute / 60}:{(minute % 60).zero_pad(2)}:00" }

// Each export has its own trip, route and service IDs, stop sequence numbers and order of rows.
pub fn Feed.export(self, edit rng: Rng) -> Files {
  var files = town("", "")
  route_ids = add_routes(edit files, edit rng)
  service_ids = add_calendars(edit files, edit rng, @calendars)
  trip_ids = draw_ids(edit rng, @buses.size)

  var trips = List<Text>(), calls = List<Text>(), frequencies = List<Text>()
  for index, bus in @buses {
    id = trip_ids[index]
    trips.push("{id},{route_ids[bus.route]},{service_ids[bus.calendar]},{bus.headsign}")

    var sequence = rng.below(10)
    for call in bus.calls {
      clock = "{gtfs_time(bus.start + call.arrives)},{gtfs_time(bus.start + call.departs)}"
      rules = "{if call.can_board { 0 } else { 1 }},{if call.can_alight { 0 } else { 1 }}"
      calls.push("{id},{clock},{call.stop},{sequence},{rules}")
      sequence += 1 + rng.below(10)
    }

    for row in bus.frequencies {
      frequencies.push("{id},{gtfs_time(row.from)},{gtfs_time(row.until)},{row.interval * 60}")
    }
  }

  files["trips.txt"] = shuffled_file(edit rng, "trip_id,route_id,service_id,trip_headsign", trips)
  files["stop_times.txt"] = shuffled_file(
    edit rng,
    "trip_id,arrival_time,departure_time,stop_id,stop_sequence,pickup_type,drop_off_type",
    calls,
  )
  files["frequencies.txt"] =
    shuffled_file(edit rng, "trip_id,start_time,end_time,headway_secs", frequencies)
  files
}

// Returns the routes' IDs.
fn add_routes(edit files: Files, edit rng: Rng) -> List<Int> {
  ids = draw_ids(edit rng, route_names.size)
  rows: List<Text> = ["{ids[0]},1,Harbor Line", "{ids[1]},1,Hill Line", "{ids[2]},,Night Owl"]
  files["routes.txt"] = shuffled_file(edit rng, "route_id,route_short_name,route_long_name", rows)
  ids
}

// Returns the services' IDs.
fn add_calendars(edit files: Files, edit rng: Rng, calendars: [Calendar]) -> List<Int> {
  ids = draw_ids(edit rng, calendars.size)
  var weeks = List<Text>(), dates = List<Text>()
  for index, calendar in calendars {
    if calendar.weekly is some(weekly) {
      flags = weekly.weekdays.map(runs => if runs { "1" } else { "0" }).join(",")
      weeks.push("{ids[index]},{flags},{gtfs_date(weekly.first)},{gtfs_date(weekly.last)}")
    }

    for day, runs in calendar.exceptions {
      dates.push("{ids[index]},{gtfs_date(day)},{if runs { 1 } else { 2 }}")
    }
  }

  files["calendar.txt"] = shuffled_file(edit rng, calendar_header, weeks)
  files["calendar_dates.txt"] = shuffled_file(edit rng, "service_id,date,exception_type", dates)
  ids
}
