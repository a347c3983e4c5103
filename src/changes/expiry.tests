import /src/samples { calendar_header, exceptions_of, gtfs_date, january, timetable_of, town }

// Where A to C stands on Tuesday the 19th. Its weekday bus ends on a day of January, and "other"
// runs a night bus on these weekdays from the 25th. The bus back runs all month.
fn on_the_19th(last: Int, weekdays: Str, exceptions: [(Str, Int, Bool)] = []) -> Date? {
  var files = town(
    "1,r1,work,\n2,r2,other,\n3,r1,all,",
    "1,8:00:00,,A,1,\n1,8:20:00,,C,2,\n2,25:00:00,,A,1,\n2,25:20:00,,C,2,\n3,9:00:00,,C,1,\n3,9:20:00,,A,2,",
  )
  files["calendar.txt"] = concat([
    calendar_header,
    "work,1,1,1,1,1,0,0,20270104,{gtfs_date(last)}\n",
    "other,{weekdays},20270125,99991231\n",
    "all,1,1,1,1,1,1,1,20270104,20270131\n",
  ])
  files["calendar_dates.txt"] = exceptions_of(exceptions)
  day = ServiceDay { edition: 1, date: january(19), offset: 0 }
  ran_out_after(timetable_of(files), day, Sought { text: "A" }, Sought { text: "C" })
}

const sundays = "0,0,0,0,0,0,1"

test "a journey runs out after its last such weekday, whatever runs on the others" {
  expect [5, 11, 12, 18].map(last => on_the_19th(last, sundays))
    == [5, 5, 12, 12].map(day => some(january(day)))
}

test "a journey that never ran on that weekday, or will again, hasn't run out" {
  expect on_the_19th(4, sundays) is none
  expect on_the_19th(10, "0,1,0,0,0,0,0") is none
}

test "a holiday on a journey's last day isn't its running out" {
  expect on_the_19th(19, sundays, [("work", 19, false)]) is none
  expect on_the_19th(12, sundays, [("work", 12, false)]) == january(12)
}

test "an added ride counts at any hour, but only on its own date" {
  expect on_the_19th(10, sundays, [("other", 19, true)]) is none
  expect on_the_19th(10, sundays, [("other", each(12, 18, 26), true)]) == january(5)
}
