route_id,service_id,trip_id,trip_headsign
day,weekdays,871,University
day,weekdays,872,University
day,weekdays,873,University
day,weekdays,874,University
night,daily,875,Harbor
