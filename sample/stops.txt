stop_id,stop_name,stop_lat,stop_lon
STATION,Lakeview Station,45.4000,-75.7000
MARKET,Market Square,45.4090,-75.7000
LIBRARY,Central Library,45.4180,-75.7000
COLLEGE,Lakeview College,45.4270,-75.7000
HARBOUR,Harbour Terminal,45.4360,-75.7000
HOSPITAL,General Hospital,45.4090,-75.6870
