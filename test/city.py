#!/usr/bin/env python3
"""Runs every command on three weeks of a large city's timetable: 100,000 trips of 30 stops each."""
import filecmp
import os
import random
import subprocess
import time

TRIPS, STOPS_PER_TRIP, ROUTES, STOPS = 100_000, 30, 500, 8_000
CLOCK = [f"{m // 60:02}:{m % 60:02}:00" for m in range(30 * 60)]

rng = random.Random(1)
stops_of = [rng.sample(range(STOPS), STOPS_PER_TRIP) for _ in range(ROUTES)]


def export(folder, trips, first_id, stop_word):
    """Writes trips, each a route and a starting minute, with IDs that count up from first_id."""
    def write(name, header, rows):
        with open(f"{folder}/{name}", "w") as file:
            file.write(header + "\n")
            file.writelines(row + "\n" for row in rows)

    os.mkdir(folder)
    write("stops.txt", "stop_id,stop_name", (f"s{n},{stop_word} {n}" for n in range(STOPS)))
    write("routes.txt", "route_id,route_short_name", (f"r{n},{n}" for n in range(ROUTES)))
    write("calendar.txt",
          "service_id,monday,tuesday,wednesday,thursday,friday,saturday,sunday,start_date,end_date",
          ["all,1,1,1,1,1,1,1,20270104,20270131"])
    write("trips.txt", "route_id,service_id,trip_id",
          (f"r{route},all,{id}" for id, (route, _) in enumerate(trips, first_id)))
    write("stop_times.txt", "trip_id,arrival_time,departure_time,stop_id,stop_sequence",
          (f"{id},{CLOCK[start + 2 * at]},{CLOCK[start + 2 * at]},s{stop},{at}"
           for id, (route, start) in enumerate(trips, first_id)
           for at, stop in enumerate(stops_of[route])))


def run(*arguments):
    began = time.monotonic()
    output = subprocess.check_output([os.environ["PROGRAM"], "store", *arguments], text=True)
    print(f"{time.monotonic() - began:5.2f} s  {' '.join(arguments)}")
    return output


usual = [(n % ROUTES, 300 + n // ROUTES * 6) for n in range(TRIPS)]
changed = [(route, start + 1 if route < 10 else start) for route, start in usual[:-ROUTES]]
rng.shuffle(changed)

for week, trips, counts in [
    (1, usual, "100000 added, 0 removed, 0 shifted"),
    (2, usual, " 0 added, 0 removed, 0 shifted"),
    (3, changed, " 0 added, 500 removed, 1990 shifted"),
]:
    export(f"week{week}", trips, week * 1_000_000, "Halt" if week == 3 else "Stop")
    assert counts in run("import", f"week{week}", "--published", f"2027-01-0{week}")
    sealed = os.path.getsize(f"store/{week:06}.edition")
    print(f"         sealed in {sealed} bytes")
    assert sealed * 100 < os.path.getsize(f"week{week}/stop_times.txt")

for week in [1, 2, 3]:
    run("rebuild", str(week), "--out", f"rebuilt{week}")
    names = sorted(os.listdir(f"week{week}"))
    assert filecmp.cmpfiles(f"week{week}", f"rebuilt{week}", names, shallow=False)[0] == names

stop = stops_of[0][0]
leaving = [start + 2 * stops_of[route].index(stop) for route, start in changed
           if stop in stops_of[route][:-1]]
board = run("departures", f"s{stop}", "2027-01-12").splitlines()[2:]
assert [line[:5] for line in board] == sorted(CLOCK[minute % 1440][:5] for minute in leaving)

report = run("changes", f"s{stop}", f"s{stops_of[0][-1]}", "2027-01-12")
assert (report.count("shifted"), report.count("removed"), report.count("added")) == (199, 1, 0)

# Week 3 renamed every stop, and either name gives what the ID does.
for word in ["Stop", "Halt"]:
    origin, destination = f"{word} {stop}", f"{word} {stops_of[0][-1]}"
    assert run("departures", origin, "2027-01-12").splitlines()[2:] == board
    by_name = run("changes", origin, destination, "2027-01-12")
    assert by_name.splitlines()[1:] == report.splitlines()[1:]

# The first timetable comes back, which an outlook shows on each of the twenty days that it covers.
run("import", "week1", "--published", "2027-01-11", "--first-day", "2027-01-12")
question = (f"s{stop}", f"s{stops_of[0][-1]}", "2027-01-12", "--between", "05:00-23:59")
began = os.times().children_user
table = run("changes", *question).split("\n", 2)[2]
between = os.times().children_user
outlook = run("outlook", *question, "--weeks", "12")
ended = os.times().children_user
assert table.count("shifted") == 190
assert outlook.split("\n\n")[1:] == [
    "Tue 2027-01-12 to Sun 2027-01-31\n" + table.rstrip("\n"),
    "No edition covers: Mon 2027-02-01 to Mon 2027-04-05\n",
]

# It takes far less of the processor's time than asking about each of them would.
assert ended - between < 20 * (between - began) / 4

# A minute's tolerance leaves only the bus that's back, which leaves on the day after its service's.
assert run("outlook", *question[:3], "--weeks", "12", "--tolerance", "1").splitlines()[2:] == [
    "Wed 2027-01-13 to Mon 2027-02-01",
    "Change  Route  Was  Now",
    "added   0           00:54 to 01:52",
    "",
    "Only small shifts: Tue 2027-01-12",
    "No edition covers: Mon 2027-02-01 to Mon 2027-04-05",
]
