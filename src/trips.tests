import ./gtfs/listing
import ./gtfs/stop_times
import ./samples { town }

fn trips_in(labels: Str, rows: Str) -> List<Trip> {
  files = town(labels, rows)
  stop_times.load(files, listing.load(files)).trips
}

// The counts of additions, removals and shifts, when a weekday trip from A to B becomes this one.
fn counts(label: Str, rows: Str) -> (Int, Int, Int) {
  before = trips_in("1,r1,work,", "1,8:00:00,,A,1,\n1,8:10:00,,B,2,")
  found = compare(before, trips_in(label, rows))
  (found.added.size, found.removed.size, found.shifted.size)
}

test "trips are matched by their stops, running days and times" {
  expect counts("7,r1,work,", "7,08:10:00,,B,20,\n7,08:00:00,,A,10,") == (0, 0, 0)
  expect counts("7,r1,work,", "7,8:03:00,,A,1,\n7,8:13:00,,B,2,") == (0, 0, 1)
  expect counts("7,r1,work,", "7,8:00:00,,A,1,\n7,8:12:00,,B,2,") == (0, 0, 1)
  expect counts("1,r1,work,", "1,8:00:00,,A,1,\n1,8:10:00,,C,2,") == (1, 1, 0)
  expect counts("1,r1,all,", "1,8:00:00,,A,1,\n1,8:10:00,,B,2,") == (1, 1, 0)
}
