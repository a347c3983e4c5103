route_id,service_id,trip_id,trip_headsign
day,weekdays,101,University
day,weekdays,102,University
day,weekdays,103,University
day,weekdays,104,University
night,daily,105,Harbor
