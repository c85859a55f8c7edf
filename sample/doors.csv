vehicle,opened,closed,lat,lon
8101,2027-01-07T08:09:00,2027-01-07T08:10:00,45.3999,-75.7000
8101,2027-01-07T08:15:10,2027-01-07T08:15:35,45.4090,-75.6999
8101,2027-01-07T08:20:30,2027-01-07T08:21:10,45.4091,-75.6870
8101,2027-01-07T08:26:00,2027-01-07T08:26:20,45.4089,-75.6999
8101,2027-01-07T08:35:40,2027-01-07T08:36:10,45.4270,-75.7000
8101,2027-01-07T08:41:00,2027-01-07T08:41:45,45.4361,-75.6999
8101,2027-01-07T08:48:30,2027-01-07T08:50:00,45.4359,-75.7000
8101,2027-01-07T08:55:20,2027-01-07T08:55:40,,
8101,2027-01-07T09:05:45,2027-01-07T09:06:10,45.4091,-75.7000
8101,2027-01-07T09:11:00,2027-01-07T09:11:40,45.3999,-75.6999
8102,2027-01-07T23:49:00,2027-01-07T23:50:15,45.4000,-75.7000
8102,2027-01-07T23:56:00,2027-01-07T23:56:20,45.4091,-75.6999
8102,2027-01-08T00:07:30,2027-01-08T00:08:00,45.4269,-75.7000
8102,2027-01-08T00:13:00,2027-01-08T00:13:30,45.4360,-75.6999
