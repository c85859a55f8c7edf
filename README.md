# Which Bus Trip Was That

A UDP server that assigns a fare tap, which is just a vehicle number and a time, to its service day, trip and stop. It corrects the reader's clock, and aligns the bus's door openings with its route, allowing for late running, skipped stops, loops and service past midnight.

## Run it

    stet build
    tmp/main --listen 127.0.0.1:7400 --data sample

Then, from another terminal:

```python
import socket

client = socket.socket(socket.AF_INET, socket.SOCK_DGRAM)
client.settimeout(2)  # If nothing comes, send it again.
client.sendto(b"""taps,thursday
8101,2027-01-07T08:27:40
8101,2027-01-07T08:46:00
8102,2027-01-08T00:07:40
8102,2027-01-08T03:00:00
""", ("127.0.0.1", 7400))
print(client.recv(65535).decode())
```

    results,thursday,4
    observed,2027-01-07,7-north-0800,MARKET,4
    inferred,2027-01-07,7-south-0850,HARBOUR,1
    observed,2027-01-07,7-north-2350,COLLEGE,4
    unmatched,not_in_service

Those are a late bus's second pass through the market, a boarding during its layover, a tap after midnight, and one on a parked bus. There's no sign-in, so listen only on a network that you trust.

## The protocol
A request is one datagram of CSV lines: `taps,ID`, and then up to 100 of `VEHICLE,TIME`. The ID is yours, and has 1 to 64 letters, digits or `-_.`. The time is the reader's own, and is local unless it ends with `Z` or an offset. Blank lines are ignored, even before `taps,ID`, and so is one UTF-8 byte order mark at the very start. Both count toward the request's size. A datagram that begins any other way gets no reply.

The reply is `results,ID,COUNT`, and then a line for each tap, in order:

| Line | Meaning |
|-|-|
| `observed,DAY,TRIP,STOP,STOP_SEQUENCE` | The log has the doors open at that stop, within 15 seconds of the tap |
| `inferred,DAY,TRIP,STOP,STOP_SEQUENCE` | It's an estimate, from the openings around the tap and the timetable |
| `unmatched,not_in_service` | The bus had no trip then |
| `unmatched,unknown_vehicle` | The vehicle has no assignments |
| `unmatched,ambiguous_time` or `unmatched,skipped_time` | The clocks changed then, so send the time with its offset |
| `unmatched,bad_tap` | The line isn't a vehicle and a time |

A whole batch can be refused in two ways. `error,ID,too_many_taps,100` asks you to split it. `error,ID,pad_to,N` asks you to add blank lines until it's N bytes long, which happens when the reply would be over three times the request's size. That keeps a forged sender from using the server to flood someone. On a network that drops IP fragments, send about 20 taps at a time.

## The data folder
All six files are CSV with a header, and sample/ has one of each. Other columns are ignored, and rows may come in any order.

| File | Columns |
|-|-|
| agency.txt (GTFS) | `agency_timezone` |
| stops.txt (GTFS) | `stop_id`, `stop_lat`, `stop_lon` |
| stop_times.txt (GTFS) | `trip_id`, `arrival_time`, `departure_time`, `stop_id`, `stop_sequence` |
| assignments.csv | `service_day`, `vehicle`, `trip_id` |
| doors.csv | `vehicle`, `opened`, `closed`, `lat`, `lon`. The place is blank if the bus had no fix |
| clocks.csv | `vehicle`, `checked_at`, `seconds_fast`, which is negative for a slow reader |

They're read at the start, so restart the server to take up new records. If one is wrong, it says where and exits with 2. A month of 1,000 buses (11.5 million openings) loads in about a minute and takes 1.2 GB, and one script then gets over 200,000 results a second.

## What's proved, and what's tested
These are proved of `Records.answer`, which answers each tap, for any records that load:
- **Order.** On one trip of one service day, a later tap never maps to an earlier stop. No trip has two vehicles, and a match is always on a trip that its vehicle was given that day.
- **Service day.** Once a trip has begun and until it reaches its last stop, a tap has that trip and its service day, so midnight changes nothing.
- **Layovers.** Where the timetable has up to two hours between trips, a tap goes to the departing trip's first stop once the bus is in and until it leaves. In a longer gap, that holds from 30 minutes before the departure.
- **Long waits at a terminal.** Where a layover follows, an opening is never put at a middle stop of the arriving trip if it's within 75 m of the last stop, lasts over two minutes and closes no earlier than the trip is due in, unless a later opening on that trip is over 75 m from there.
- **Observed.** A match is only observed if that vehicle's log has the doors open within 75 m of the stop and 15 seconds of the tap. A tap during an opening that was put at a stop always gets that stop, and is observed if the bus was within 75 m. That's unless it's a last stop where the layover rule applies, or the doors have since opened further on.
- **Clocks.** Those rules hold at the corrected time. Correction is exact at each check, stays between the errors of the checks on each side, is steady outside them, and never reverses two taps.

src/evidence.stet defines when a trip has begun or a bus is in, by the timetable and the stops that the openings were put at: either the doors opened there, or the timetable says so and the openings leave the bus time for it. For slow tappers' sake, that time is at least two minutes, or 30 seconds if the layover has no opening. With no door log and no overlapping trips, that's proved to cover every second of each trip and layover. If a bus is late or early and wasn't seen at the terminal, it leaves some minutes in doubt, and the taps in those are only tested.

These are proved of each datagram that the server handles:
- A request gets exactly one reply, addressed to its sender, and any other datagram gets none. Working out the reply never panics.
- The reply has one row for each tap line, in order, which no other line affects. A batch is only refused if it has over 100 taps or is too small for its reply.
- A reply is at most three times the size of its request, counting the IPv4 and UDP headers.

The proofs stop at these, which are only tested:
- **Which stop an opening is put at.** It's proved never to be behind an earlier opening's, and to be within 75 m if the opening was aligned by its place, unless a long wait at the terminal takes it into the layover. Any other opening, such as one with no fix, is put at a stop by an estimate. That either stop is the likeliest one, or that an opening gets a stop at all, isn't proved, and the rules above take those stops as given.
- **Which stop an inferred tap gets** in the middle of a trip, and when a bus enters or leaves service.
- **Reading and converting.** That's the files, a tap's line and time, a service day's real times, distances, the even drift between clock checks, and the cells of a result's row.
- **The loop that receives datagrams,** and that the largest reply fits in one.

Loading isn't proved free of panics. Its indexes and arithmetic are checked as it runs, before the server listens.

The tests are examples, generated logs, generated buses whose true trips are known (early, late, looping, parked or with no fix), and a comparison of the alignment's search with an exhaustive one. test/agency.py also runs the built server on a simulated agency, where over 99.9% of taps at logged openings get their true trip and stop. The misses are on loops and short circuits, where a hold-up can look just like going round without stopping. Where the log has lost the opening, about 92% get the right trip but only 23% the right stop, so treat an inferred stop with care. If the lost opening was at a terminal, about 45% get the right trip, since those buses often get there sooner than the timetable's running time.

### Where a layover can still get the wrong trip
If a middle stop is within 75 m of the terminal, or the route passes the terminal before ending there, the log can't always tell that stop from the layover. Layover boardings can still be `observed` at it, on the arriving trip, if their opening lasts two minutes or less or closes before the trip is due in. The same goes if one of the departing trip's openings is taken for the arriving trip's, as at a stop that both serve. On a circuit, an opening that's put at the arriving trip's first stop stays there.

The other way round, that stop's own riders can go to the departing trip. They always do if the bus is held there for over two minutes, until it's due in, and the log has it nowhere else on the rest of the trip.

## The code
In src/, main and protocol handle datagrams, and records loads the files, with timetable and data_file. For each vehicle, align puts door openings at stops by their places, estimate places the other openings and fills in the time between, layover moves long waits at a terminal to the departing trip, and timeline keeps the result in order and answers from it. reader_clock corrects a tap's time first. evidence states the rules, and src/proofs/ shows why the estimates keep them. NOTES.md has the finer rules.
