# Which Bus Trip Was That

A UDP server that assigns a fare tap, which is just a vehicle number and a time, to its service day, trip and stop. It corrects the reader's clock, and aligns the bus's door openings with its route, allowing for late running, skipped stops, loops and service past midnight.

## Run it

    stet build
    tmp/main --listen 127.0.0.1:7400 --data sample

Then, from another terminal:

```python
import socket

client = socket.socket(socket.AF_INET, socket.SOCK_DGRAM)
client.settimeout(2)  # If nothing comes, send it again.
client.sendto(b"""taps,thursday
8101,2027-01-07T08:27:40
8101,2027-01-07T08:46:00
8102,2027-01-08T00:07:40
8102,2027-01-08T03:00:00
""", ("127.0.0.1", 7400))
print(client.recv(65535).decode())
```

    results,thursday,4
    observed,2027-01-07,7-north-0800,MARKET,4
    inferred,2027-01-07,7-south-0850,HARBOUR,1
    observed,2027-01-07,7-north-2350,COLLEGE,4
    unmatched,not_in_service

Those are a late bus's second pass through the market, a boarding during its layover, a tap after midnight, and one on a parked bus. There's no sign-in, so listen only on a network that you trust.

## The protocol
A request is one datagram of CSV lines: `taps,ID`, and then up to 100 of `VEHICLE,TIME`. The ID is yours, and has 1 to 64 letters, digits or `-_.`. The time is the reader's own, and is local unless it ends with `Z` or an offset. Blank lines are ignored. A datagram without that first line gets no reply.

The reply is `results,ID,COUNT`, and then a line for each tap, in order:

| Line | Meaning |
|-|-|
| `observed,DAY,TRIP,STOP,STOP_SEQUENCE` | The log has the doors open at that stop, within 15 seconds of the tap |
| `inferred,DAY,TRIP,STOP,STOP_SEQUENCE` | It's an estimate, from the openings around the tap and the timetable |
| `unmatched,not_in_service` | The bus had no trip then |
| `unmatched,unknown_vehicle` | The vehicle has no assignments |
| `unmatched,ambiguous_time` or `unmatched,skipped_time` | The clocks changed then, so send the time with its offset |
| `unmatched,bad_tap` | The line isn't a vehicle and a time |

A whole batch can be refused in two ways. `error,ID,too_many_taps,100` asks you to split it. `error,ID,pad_to,N` asks you to add blank lines until it's N bytes long, which happens when the reply would be over three times the request's size. That keeps a forged sender from using the server to flood someone. On a network that drops IP fragments, send about 20 taps at a time.

## The data folder
All six files are CSV with a header, and sample/ has one of each. Other columns are ignored, and rows may come in any order.

| File | Columns |
|-|-|
| agency.txt (GTFS) | `agency_timezone` |
| stops.txt (GTFS) | `stop_id`, `stop_lat`, `stop_lon` |
| stop_times.txt (GTFS) | `trip_id`, `arrival_time`, `departure_time`, `stop_id`, `stop_sequence` |
| assignments.csv | `service_day`, `vehicle`, `trip_id` |
| doors.csv | `vehicle`, `opened`, `closed`, `lat`, `lon`. The place is blank if the bus had no fix |
| clocks.csv | `vehicle`, `checked_at`, `seconds_fast`, which is negative for a slow reader |

They're read at the start, so restart the server to take up new records. If one is wrong, it says where and exits with 2. A month of 1,000 buses (11.5 million openings) loads in about 30 seconds and takes 1.2 GB, and one script then gets over 200,000 results a second.

## What's proved, and what's tested
The server estimates when each bus was at each stop. These are proved, whatever those estimates are:
- On one vehicle's trip, a later tap never maps to an earlier stop, even after its time is corrected. Refusing to give a trip to two vehicles is only tested.
- A tap at any time while a trip is taken to be running gets that trip and its service day, so midnight changes nothing. Turning a service day's timetable into real times is only tested.
- In a layover, every tap from the bus's estimated arrival until the next trip's second stop takes over goes to the departing trip's first stop. Which gaps count as layovers is only tested.
- A match is observed exactly when an opening that was aligned with its stop is within 15 seconds.
- Clock correction is exact at each check, and never reverses two taps. The amount between checks is only tested.
- Each tap line gets one answer, in its place, which no other line affects. Splitting the request into lines and writing the reply are only tested.
- A reply is at most three times the size of its request, counting the IPv4 and UDP headers.

Reading the files, the alignment and the estimates are only tested, by examples, generated logs and a comparison with an exhaustive search. test/agency.py also runs the built server on a simulated agency, where over 99.9% of taps at logged openings get their true trip and stop. The misses are on loops and short circuits, where a hold-up can look just like going round without stopping. Where the log has lost the opening, about 89% get the right trip but only 20% the right stop, so treat an inferred stop with care.

## The code
In src/, main and protocol handle datagrams, and records loads the files, with timetable and data_file. For each vehicle, align puts door openings at stops, estimate fills in the rest, and timeline keeps the result in order and answers from it. reader_clock corrects a tap's time first. NOTES.md has the finer rules.
