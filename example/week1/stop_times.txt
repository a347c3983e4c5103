trip_id,arrival_time,departure_time,stop_id,stop_sequence
101,07:30:00,07:30:00,HAR,1
101,07:42:00,07:42:00,MKT,2
101,07:54:00,07:54:00,UNI,3
102,08:00:00,08:00:00,HAR,1
102,08:12:00,08:12:00,MKT,2
102,08:24:00,08:24:00,UNI,3
103,08:30:00,08:30:00,HAR,1
103,08:42:00,08:42:00,MKT,2
103,08:54:00,08:54:00,UNI,3
104,17:15:00,17:15:00,HAR,1
104,17:27:00,17:27:00,MKT,2
104,17:39:00,17:39:00,UNI,3
105,23:55:00,23:55:00,UNI,1
105,24:07:00,24:07:00,MKT,2
105,24:19:00,24:19:00,HAR,3
