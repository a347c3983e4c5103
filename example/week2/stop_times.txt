trip_id,arrival_time,departure_time,stop_id,stop_sequence
871,06:45:00,06:45:00,HAR,1
871,06:57:00,06:57:00,MKT,2
871,07:09:00,07:09:00,UNI,3
872,07:30:00,07:30:00,HAR,1
872,07:42:00,07:42:00,MKT,2
872,07:54:00,07:54:00,UNI,3
873,08:04:00,08:04:00,HAR,1
873,08:16:00,08:16:00,MKT,2
873,08:28:00,08:28:00,UNI,3
874,17:15:00,17:15:00,HAR,1
874,17:27:00,17:27:00,MKT,2
874,17:39:00,17:39:00,UNI,3
875,24:10:00,24:10:00,UNI,1
875,24:22:00,24:22:00,MKT,2
875,24:34:00,24:34:00,HAR,3
