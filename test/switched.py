#!/usr/bin/env python3
"""Imports on a real disk while a link keeps switching between two exports, and back again."""
import os
import pathlib
import re
import subprocess

PROGRAM = os.environ["PROGRAM"]


def export(week):
    """Writes an export in which stops.txt is a link to another of its files."""
    files = {
        "calendar_dates.txt": f"service_id,date,exception_type\nonce,2027010{week},1\n",
        "places.txt": f"stop_id,stop_name\nA,Alder {week}\nC,Cedar\n",
        "routes.txt": f"route_id,route_short_name\nr,{week}\n",
        "stop_times.txt": "trip_id,arrival_time,departure_time,stop_id,stop_sequence\n"
                          f"t,8:0{week}:00,,A,1\nt,8:20:00,,C,2\n",
        "trips.txt": "route_id,service_id,trip_id\nr,once,t\n",
        f"notes{week}.txt": "",
    }
    os.mkdir(f"week{week}")
    for name, text in files.items():
        pathlib.Path(f"week{week}", name).write_text(text)
    os.symlink("places.txt", f"week{week}/stops.txt")
    return contents(f"week{week}")


def contents(folder):
    return {path.name: path.read_bytes() for path in pathlib.Path(folder).iterdir()}


exports = [export(1), export(2)]
os.symlink("week1", "feed")
for attempt in range(200):
    store, is_still = f"store{attempt}", attempt == 0
    running = subprocess.Popen([PROGRAM, store, "import", "feed", "--published", "2027-01-01"],
                               stdout=subprocess.DEVNULL, stderr=subprocess.PIPE, text=True)
    while not is_still and running.poll() is None:
        for folder in ["week2", "week1"]:
            os.symlink(folder, "next")
            os.replace("next", "feed")

    error = running.communicate()[1]
    if running.returncode == 0:
        subprocess.check_call([PROGRAM, store, "rebuild", "1", "--out", f"rebuilt{attempt}"])
        assert contents(f"rebuilt{attempt}") in exports, "a mix was sealed"
    else:
        assert not is_still and running.returncode == 1, error
        # Stet's own check of the limits refuses a link that switches just as it's being opened.
        unopened = re.match(r'Limits: denied a read of "feed\S*", since a symbolic link', error)
        assert unopened or "the export changed while it was read" in error, error
        assert not os.path.exists(f"{store}/000001.edition")
