// Times of a service day, as seconds from its midnight. They go past 24:00 for a trip that runs
// into the next day.

pub const day = 24 * 3600

// GTFS gives the hour two digits.
pub const latest = 100 * 3600 - 1

// Reads H:MM:SS or HH:MM:SS.
pub fn parse(text: Str) -> Int? {
  claim if result is some(time) { 0 <= time <= latest }

  (hours, some(rest)) = text.cut(':') else return none
  (minutes, some(seconds)) = rest.cut(':') else return none
  if hours.size > 2 or minutes.size != 2 or seconds.size != 2 { return none }
  (try below(100, hours)) * 3600 + (try below(60, minutes)) * 60 + (try below(60, seconds))
}

fn below(limit: Int, digits: Str) -> Int? {
  number = try digits.parse_digits(10)
  if number < limit { number } else { none }
}

// Writes H:MM:SS, which is the end of either spelling that `parse` reads.
pub fn spell(time: Int) -> Text {
  "{time / 3600}:{(time / 60 % 60).zero_pad(2)}:{(time % 60).zero_pad(2)}"
}

// Writes a time as a clock shows it, and marks one that falls on another day, as in 00:05+1.
pub fn show(time: Int) -> Text {
  (days, seconds) = (time.floor_div(day), time.floor_mod(day))
  var text = "{(seconds / 3600).zero_pad(2)}:{(seconds / 60 % 60).zero_pad(2)}"
  if seconds % 60 != 0 { text.add(":{(seconds % 60).zero_pad(2)}") }
  if days != 0 {
    text.add(if days > 0 { "+{days}" } else { "{days}" })
  }

  text
}

expect [0, 3661, day + 300, -600].map(time => show(time))
  == ["00:00", "01:01:01", "00:05+1", "23:50-1"]

expect parse("08:05:09") == 8 * 3600 + 5 * 60 + 9
expect parse("99:59:59") == latest

expect parse(each("", "8:05", "8:5:00", "8:60:00", "8:00:60", "-1:00:00", "100:00:00", ":00:00"))
  is none

test "a time reads back" (seconds: u32) {
  time = Int(seconds) % (latest + 1)
  expect parse(spell(time)) == time
}

// A part of a day, which may run on into the next. Both ends are included.
pub data Window { first: Int, last: Int }

pub const whole_day = Window { first: 0, last: day - 1 }

pub fn Window.has(self, time: Int) -> Bool { @first <= time <= @last }

pub Window is Shown, FromText {
  misfit = "must be two times of day, as in 07:30-09:00"

  fn text(self) -> Text { "{show(@first)}-{show(@last % day / 60 * 60)}" }

  // The window takes in all of its last minute, and ends on the next day if that's before its
  // first.
  fn read(text: Str) -> Window? {
    (from, some(to)) = text.cut('-') else return none
    (first, last) = (try parse("{from}:00"), try parse("{to}:59"))
    if first >= day or last >= day { return none }
    Window { first, last: if last < first { last + day } else { last } }
  }
}

expect Window.read("7:30-09:00") == Window { first: 27_000, last: 32_459 }
expect Window.read("23:00-00:10") == Window { first: 82_800, last: day + 659 }
expect Window.read("00:00-23:59") == whole_day
expect Window.read(each("", "08:00", "8-9", "23:00-24:00", "08:00:00-09:00:00")) is none
