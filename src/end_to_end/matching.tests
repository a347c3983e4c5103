// Which old ride is shown as shifted to which new one.
import system { FakeDisk }
import server/scenarios
import /src/archive
import /src/gtfs/tables { Files }
import /src/main { ask_changes, on_new_machine, output_of, publish, seal, with_outlasting_weeks }
import /src/samples { january, town }
import ./exports { export_of, past_eight }

test "a cancelled local isn't reported as a cancelled express" with scenarios {
  on_new_machine(() => {
    local = "l,8:00:00,,A,1,\nl,8:20:00,,B,2,\nl,8:40:00,,C,3,"
    _ = publish(town("l,r1,all,\nx,r1,all,", "{local}\nx,8:00:00,,A,1,\nx,8:15:00,,C,2,"), 1)
    _ = publish(town("y,r1,all,", "y,8:02:00,,A,1,\ny,8:17:00,,C,2,"), 2)
    expect output_of("store changes A C 2027-01-11") == """
      Changes from A to C on Monday 2027-01-11, edition 2
      Compared with edition 1
      Change   Route  Was             Now
      removed  1      08:00 to 08:40
      shifted  1      08:00 to 08:15  08:02 to 08:17

      """
  })
}

// The stops of buses from Alder to Cedar, on one route. Each is ten minutes slower than the last.
const ways = ["AC", "ABC", "ADC", "ABDC"]

// When the bus on each way leaves, in minutes past 08:00, if it runs.
type Minute = Int where 0 <= it <= 30
type Starts = [Minute?; 4]

// When it leaves and arrives.
fn ride_on(way: Int, start: Minute) -> (Text, Text) {
  (past_eight(start), past_eight(start + 10 * (way + 1)))
}

fn bus_on_each_way(starts: Starts) -> Files {
  var buses = List<Text>()
  for way, start in starts {
    (leaves, arrives) = ride_on(way, start else continue)
    later = ways[way].bytes[1..].map(stop => "{Char(stop)} {arrives}")
    buses.push("1 all A {leaves} {later.join(" ")}")
  }

  export_of(buses, [("all", :daily, 4, 31)])
}

test "a bus that keeps its stops is never mistaken for one with others" (was: Starts, now: Starts)
    with Fs, Disk, FileInfo, FileControl = FakeDisk.new() {
  seal(bus_on_each_way(was), 1, 4, 31)
  seal(bus_on_each_way(now), 2, 4, 31)
  printed = ask_changes(archive.open("store"), "A", "C", january(11))
  for way in 0..ways.size {
    (some(first), some(second)) = (was[way], now[way]) else continue
    spans = [ride_on(way, first), ride_on(way, second)].map(
      ((leaves, arrives)) => "{leaves} to {arrives}"
    )
    expect printed.contains("shifted  1      {spans.join("  ")}\n") == (first != second)
  }
}

test "buses that leave together keep their own arrivals" with scenarios {
  with_outlasting_weeks(() => {
    expect output_of("store changes Cedar Alder 2027-01-12") == """
      Changes from Cedar to Alder on Tuesday 2027-01-12, edition 2
      Compared with edition 1
      Change   Route  Was             Now
      shifted  2      08:00 to 08:10  08:01 to 08:11
      shifted  2      08:00 to 08:30  08:01 to 08:31
      removed  2      17:00 to 17:30
      shifted  2      17:00 to 17:10  17:01 to 17:13

      """

    expect output_of(
      "store outlook Cedar Alder 2027-01-11 --weeks 1 --between 07:00-09:00 --tolerance 2"
    ).ends_with("17\n\nOnly small shifts: Mon 2027-01-11 to Sun 2027-01-17\n")
  })
}
