service_day,vehicle,trip_id
2027-01-07,8101,7-north-0800
2027-01-07,8101,7-south-0850
2027-01-07,8102,7-north-2350
