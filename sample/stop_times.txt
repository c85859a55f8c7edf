trip_id,arrival_time,departure_time,stop_id,stop_sequence
7-north-0800,08:00:00,08:00:00,STATION,1
7-north-0800,08:05:00,08:05:00,MARKET,2
7-north-0800,08:10:00,08:10:00,HOSPITAL,3
7-north-0800,08:15:00,08:15:00,MARKET,4
7-north-0800,08:20:00,08:20:00,LIBRARY,5
7-north-0800,08:25:00,08:25:00,COLLEGE,6
7-north-0800,08:30:00,08:30:00,HARBOUR,7
7-south-0850,08:50:00,08:50:00,HARBOUR,1
7-south-0850,08:55:00,08:55:00,COLLEGE,2
7-south-0850,09:00:00,09:00:00,LIBRARY,3
7-south-0850,09:05:00,09:05:00,MARKET,4
7-south-0850,09:10:00,09:10:00,STATION,5
7-north-2350,23:50:00,23:50:00,STATION,1
7-north-2350,23:55:00,23:55:00,MARKET,2
7-north-2350,24:00:00,24:00:00,LIBRARY,3
7-north-2350,24:05:00,24:05:00,COLLEGE,4
7-north-2350,24:10:00,24:10:00,HARBOUR,5
