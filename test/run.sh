#!/bin/sh
# Checks on a real disk that an export comes back exactly, however its files are named and spelled.
set -eu

mkdir export
cd export
printf '\357\273\277stop_id,stop_name\r\nA,Alder\r\nB,"Birch, North"\r\n' > stops.txt
printf 'route_id,route_short_name\nr,1\n' > routes.txt
printf 'service_id,date,exception_type\nonce,20270104,1\n' > calendar_dates.txt
printf 'route_id,service_id,trip_id\nr,once,t\n' > trips.txt
printf 'stop_id,trip_id,stop_sequence,arrival_time,departure_time\r\n' > stop_times.txt
printf '"B","t",2,24:05:00,\r\n\r\nA,t,1, 8:00:00,08:00:00' >> stop_times.txt
for name in .hidden .git 'read me' README readme 'a\b' 'c:' "$(printf 'tab\there')" 'é'; do
  printf '\377\000%s' "$name" > "$name"
done
cd ..

"$PROGRAM" store import export --published 2027-01-01
"$PROGRAM" store rebuild 1 --out rebuilt
diff -r export rebuilt
