vehicle,checked_at,seconds_fast
8101,2027-01-07T04:00:00,90
