// Stops that are asked for by name, and renamed.
import system { FakeDisk }
import server/scenarios
import /src/archive
import /src/main {
  ask_changes, on_new_machine, output_of, publish, seal_week, with_outlasting_weeks,
}
import /src/samples { TownTrip, january, town_with }
import ./exports { rename_stop, three_departures, weekday_buses }

test "a renamed stop keeps its buses, under either name" with scenarios {
  on_new_machine(() => {
    var second = weekday_buses(11, 17)
    rename_stop(edit second, "Alder", "Alder Road")
    _ = publish(weekday_buses(4, 17), 1) + publish(second, 5)

    for name in ["Alder", "Alder Road"] {
      expect output_of("store changes '{name}' Cedar 2027-01-12") == """
        Changes from {name} to Cedar on Tuesday 2027-01-12, edition 2
        Compared with edition 1
        No changes.

        """
    }

    expect output_of("store departures Alder 2027-01-12") == """
      Departures from Alder on Tuesday 2027-01-12, edition 2
      Time   Route  To     From
      08:00  1      Cedar  Alder Road
      08:30  1      Cedar  Alder Road
      09:00  1      Cedar  Alder Road

      """

    expect output_of("store departures 'Alder Road' 2027-01-06")
      == "Departures from Alder Road on Wednesday 2027-01-06, edition 1\n{three_departures}"
  })
}

test "a future edition doesn't take a stop's name early" with scenarios {
  on_new_machine(() => {
    var second = weekday_buses(11, 17, [0, 60]), third = weekday_buses(18, 24)
    rename_stop(edit second, "Alder", "Alder Road")
    rename_stop(edit third, "Alder", "Alder Road")
    third["stops.txt"].extend("N,Alder,\n")
    _ = publish(weekday_buses(4, 10), 1) + publish(second, 2) + publish(third, 3)

    expect output_of("store departures Alder 2027-01-12") == """
      Departures from Alder on Tuesday 2027-01-12, edition 2
      Time   Route  To     From
      08:00  1      Cedar  Alder Road
      09:00  1      Cedar  Alder Road

      """

    expect output_of("store changes Alder Cedar 2027-01-12")
      .ends_with("Now\nremoved  1      08:30 to 08:50\n")
  })
}

table Role    | first_name: Str {
  origin      | "Alder"
  destination | "Cedar"
  platform    | "Birch 1"
  station     | "Birch"
}

test "new names never tell a rider that their buses changed" (
  trips: List<TownTrip>,
  renamed: [List<Role>; 2],
) with Fs, Disk, FileInfo, FileControl = FakeDisk.new() {
  var files = town_with(trips, 1), names = Role.all.map(role => ["{role.first_name}"].list())
  seal_week(files, 0, 1)
  for index, roles in renamed {
    for role in Role.all.filter(each => roles.has(each)) {
      edit had = names[Int(role)]
      had.push("{role.first_name} Road {index}")
      rename_stop(edit files, had[had.size - 2], had[had.size - 1])
    }

    seal_week(files, index + 1, index + 2)
  }

  sealed = archive.open("store")
  for role in [Role.origin, Role.platform, Role.station] {
    for origin in names[Int(role)] {
      for destination in names[Int(Role.destination)] {
        for (day, since) in [(12, 1), (19, 1), (19, 2)] {
          expect ask_changes(sealed, origin, destination, january(day), since)
            .ends_with("\nNo changes.\n")
        }
      }
    }
  }
}

test "a Turkish name's case doesn't matter" with scenarios {
  with_outlasting_weeks(() => {
    expect output_of("store departures Taksim 2027-01-05") == """
      Departures from Taksim on Tuesday 2027-01-05, edition 1
      Time   Route  To       From
      12:00  2      KADIKÖY  TAKSİM

      """

    expect output_of("store changes Taksim Kadıköy 2027-01-12").ends_with("\nNo changes.\n")
  })
}
