# Which Bus Trip Was That

A UDP server that assigns a fare tap, which is just a vehicle number and a time, to its service day, trip and stop. It corrects the reader's clock, and aligns the bus's door openings with its route, allowing for late running, skipped stops, loops and service past midnight.

## Run it

    stet build
    tmp/main --listen 127.0.0.1:7400 --data sample

Then, from another terminal:

```python
import socket

client = socket.socket(socket.AF_INET, socket.SOCK_DGRAM)
client.settimeout(2)  # If nothing comes, send it again.
client.sendto(b"""taps,thursday
8101,2027-01-07T08:27:40
8101,2027-01-07T08:46:00
8102,2027-01-08T00:07:40
8102,2027-01-08T03:00:00
""", ("127.0.0.1", 7400))
print(client.recv(65535).decode())
```

    results,thursday,4
    observed,2027-01-07,7-north-0800,MARKET,4
    inferred,2027-01-07,7-south-0850,HARBOUR,1
    observed,2027-01-07,7-north-2350,COLLEGE,4
    unmatched,not_in_service

Those are a late bus's second pass through the market, a boarding during its layover, a tap after midnight, and one on a parked bus. There's no sign-in, even for a reload, so listen only on a network that you trust.

## The protocol
A request is one datagram of CSV lines: `taps,ID`, and then up to 100 of `VEHICLE,TIME`. The ID is yours, and has 1 to 64 letters, digits or `-_.`. The time is the reader's own, and is local unless it ends with `Z` or an offset. Blank lines are ignored, even before `taps,ID`, and so is one UTF-8 byte order mark at the very start. Both count toward the request's size. The other two requests, `clock,ID` and `reload,ID`, are described below. A datagram that begins any other way gets no reply.

The reply is `results,ID,COUNT`, and then a line for each tap, in order:

| Line | Meaning |
|-|-|
| `observed,DAY,TRIP,STOP,STOP_SEQUENCE` | The log has the doors open at that stop, within 15 seconds of the tap |
| `inferred,DAY,TRIP,STOP,STOP_SEQUENCE` | It's an estimate, from the openings around the tap and the timetable |
| `unmatched,not_in_service` | The bus had no trip then |
| `unmatched,unknown_vehicle` | The vehicle has no assignments |
| `unmatched,ambiguous_time` or `unmatched,skipped_time` | The clocks changed then, so send the time with its offset |
| `unmatched,bad_tap` | The line isn't a vehicle and a time |

A whole batch can be refused in two ways. `error,ID,too_many_taps,100` asks you to split it. `error,ID,pad_to,N` asks you to add blank lines until it's N bytes long, which happens when the reply would be over three times the request's size. That keeps a forged sender from using the server to flood someone. On a network that drops IP fragments, send about 20 taps at a time.

## Correcting a reader that has drifted
Most riders tap while the doors are open, so the door log can show how far off a reader is. Say that bus 8102's is three minutes fast. Going on from the script above, send its taps in a `clock` request, which changes nothing:

```python
times = [f"2027-01-07T23:59:{s:02}" for s in range(0, 21, 2)]
times += [f"2027-01-08T00:10:{s}" for s in range(30, 60, 3)]
client.sendto("\n".join(["clock,night"] + [f"8102,{t}" for t in times]).encode(), ("127.0.0.1", 7400))
print(client.recv(65535).decode())
```

    clocks,night,1,0
    drifted,8102,21,21,180,2027-01-08T04:56:00Z,2027-01-08T05:07:57Z

All 21 taps fit an error of 180 seconds. The server never writes to the data folder, so add the two checks to clocks.csv yourself, and then have it read that file again:

```python
with open("sample/clocks.csv", "a") as file:
    file.write("8102,2027-01-08T04:56:00Z,180\n8102,2027-01-08T05:07:57Z,180\n")
client.sendto(b"reload,r", ("127.0.0.1", 7400))
print(client.recv(65535).decode())
```

    reloaded,r,3

`taps` requests now take 180 seconds off those taps, and the same `clock` request gets `ok,8102,21,21,180`. The tests use sample/, so take the two rows out again afterward.

### The clock request
Its form, limits and refusals are those of `taps,ID`. The reply is `clocks,ID,VEHICLES,SKIPPED`, and then a line for each vehicle, in order of its first line that isn't skipped. SKIPPED counts the lines that would be `bad_tap`, `ambiguous_time` or `skipped_time`.

Each vehicle is judged by its own N taps, and those at the same instant count once. A tap's known error is what the loaded checks take off its time. It fits an error if its time, less that error, is within any of the vehicle's door openings, ends included and with no allowance. The server tries every whole second within 7,200 of the earliest tap's known error. FIT is the most taps that fit one error, and ERROR is that error, in seconds fast. Of those that tie, it's the middle one, or the lower of the middle two. The vehicle's line is the first of these that applies:

| Line | Meaning |
|-|-|
| `unknown_vehicle,VEHICLE,N` | It has no assignments |
| `too_few,VEHICLE,N` | N is under 20 |
| `unclear,VEHICLE,N` | FIT doesn't beat some error that's over 30 seconds from ERROR by a fifth of N |
| `ok,VEHICLE,N,FIT,ERROR` | ERROR is within 10 seconds of every tap's known error |
| `conflict,VEHICLE,N,FIT,ERROR` | A loaded check has the reader showing a time within the taps' span, or the two new checks wouldn't load. Mend that check, or ask about the taps on each side of it separately |
| `drifted,VEHICLE,N,FIT,ERROR,FROM,TO` | Add the checks `VEHICLE,FROM,ERROR` and `VEHICLE,TO,ERROR`. FROM and TO are the earliest and latest taps' times less ERROR |

### The reload request
`reload,ID` reads clocks.csv again, and no other file, and replaces all the checks. Any further lines are ignored. The reply is `reloaded,ID,COUNT`, which counts a repeated check once, and any request sent after it uses the new checks. Other requests are answered meanwhile. If the file is missing, or would stop the server from starting, the reply is `error,ID,bad_clocks`. The server says why on standard error, and keeps all of its old checks.

### Limits
- **The error has to be steady across the taps.** A reader that gains or loses over about 15 seconds a day can be called `drifted` from a day's taps even though its checks are right, and the suggested ones would then be a little worse.
- **About 100 taps spread over one day work best.** Taps from just a few openings can fit many errors, and over several days the error moves.
- An error that's over two hours from the known one can't be found, and a door log with a wrong clock looks like a wrong reader.
- New checks also move that reader's other taps, as far as its nearest check on each side, or without end where it has none.
- A reload takes the file as it finds it. If others may reload while you write it, write a new file and rename it to clocks.csv.

## The data folder
All six files are CSV with a header, and sample/ has one of each. Other columns are ignored, and rows may come in any order.

| File | Columns |
|-|-|
| agency.txt (GTFS) | `agency_timezone` |
| stops.txt (GTFS) | `stop_id`, `stop_lat`, `stop_lon` |
| stop_times.txt (GTFS) | `trip_id`, `arrival_time`, `departure_time`, `stop_id`, `stop_sequence`, and optionally `pickup_type` |
| assignments.csv | `service_day`, `vehicle`, `trip_id` |
| doors.csv | `vehicle`, `opened`, `closed`, `lat`, `lon`. The place is blank if the bus had no fix. Each door may have its own row |
| clocks.csv | `vehicle`, `checked_at`, `seconds_fast`, which is negative for a slow reader |

They're read at the start, so restart the server to take up new records, other than clock checks. If one is wrong, it says where and exits with 2. A month of 1,000 buses (11.5 million openings) loads in under a minute and takes 1.4 GB, and one script then gets over 200,000 results a second. A `clock` request takes under a millisecond, and so does reloading 2,000 checks.

### Stops where nobody may board
In stop_times.txt, a `pickup_type` of `1` means that nobody may board. Blank, `0`, `2` and `3` mean that riders may, as they may everywhere if there's no such column. Any other value is a bad record. The value belongs to its row, so a stop can take riders on one trip, or one pass of a loop, and not on another.

A tap that would get such a stop is moved to the trip's last stop before it where riders may board, or the first one after it if there's none before. It gets that stop's own sequence number, and is `inferred` unless the doors were open at that stop within 15 seconds. If a trip takes no riders at all, the column is ignored for it. Door openings at these stops still show where the bus is and how late, and count in a `clock` request.

## What's proved, and what's tested
The server first puts each door opening at a stop, and then answers taps from that. **That it picks the right stop is only tested.** The rules about service days, layovers and open doors go by the stops that it picked, so a wrong pick can still give a tap the wrong stop or trip, even an `observed` one. REVIEWS.md has examples.

These are proved of each tap's answer, for any records that load:
- **Order.** On one trip of one service day, a later tap never maps to an earlier stop. No trip has two vehicles, and a match is always on a trip that its vehicle was given that day.
- **Service day.** A tap during a trip has that trip and its service day, so midnight changes nothing. That's proved for the times listed below.
- **Layovers.** Where the timetable has up to two hours between trips, a tap goes to the departing trip's first stop once the bus is in and until it leaves, and is moved on from there if nobody may board. In a longer gap, that holds from 30 minutes before the departure. This too is proved for the times listed below.
- **Long waits at a terminal.** Where a layover follows, an opening is never put at a middle stop of the arriving trip if it's within 75 m of the last stop, lasts over two minutes and closes no earlier than the trip is due in, unless a later opening on that trip is over 75 m from there.
- **Observed.** A match is only observed if that vehicle's log has the doors open within 75 m of the stop and 15 seconds of the tap.
- **Open doors.** If an opening was put at a stop, a tap during it gets that stop, and is observed if the bus was within 75 m. There are three exceptions: the layover rule gives the tap to the next trip, the doors have since opened further on, or nobody may board there.
- **Second doors.** The openings that these rules go by are all rows of the vehicle's log, and a row is only left out if it lies wholly within one of them.
- **Boarding.** No tap is put at a stop where nobody may board, if its trip has one where riders may. A tap is only moved off such a stop, to the one described above, and it stays matched, on the same trip and service day. Working out where the bus was never asks where riders may board.
- **Clocks.** Those rules hold at the corrected time. Correction is exact at each check, stays between the errors of the checks on each side, is steady outside them, and never reverses two taps.

The service day and layover rules are proved for these times, which src/evidence.stet defines exactly:
- **While the doors are open** at a stop of the trip, or at the terminal for a layover.
- **While the timetable and the openings agree** that the bus is on the trip or in the layover. A bus is in once its doors open at the terminal. Otherwise it has to be due in, and to have had time to drive there since its last opening. For slow tappers' sake, that time is at least two minutes, or 30 seconds if the layover has no opening.

With no door log and no overlapping trips, that's proved to cover every second of each trip and layover. For a late or early bus, other times are only tested, even if it's seen at the terminal. One example is a tap after a late bus's last opening on the way, once it's overdue at the terminal.

These are proved of a `clock` request's findings:
- **Own taps.** All of a vehicle's taps whose times can be read are gathered for its finding, and no other vehicle's taps affect it.
- **The fit.** FIT is how many taps fit ERROR by that vehicle's door log. No error that's tried fits more, and FIT leads each that's over 30 seconds away by a fifth of N. A known vehicle is `too_few` exactly when N is under 20. Once an ERROR is found, the reader is `ok` exactly when that's within 10 seconds of every tap's known error.
- **Suggested checks.** The rule that loads a reader's checks accepts the two beside those it has, in any order, and they then take exactly ERROR off each of the taps. FROM and TO read back as the times that were meant.

These are proved of each datagram that the server handles:
- The server sends exactly one reply to a request, addressed to its sender, and none to any other datagram. Working out a `taps` or `clock` reply never panics, and nor does reading the checks for a reload.
- A `taps` reply has one row for each tap line, in order, which no other line affects. A batch is only refused if it has over 100 taps or is too small for its reply, or if it's a `clock` request whose reply wouldn't fit in a datagram.
- A batch is answered wholly by one set of checks. Only a `reload` request replaces them, and it does so before it replies, or not at all if it fails. It changes nothing else in the records, and no file is ever written.
- A reply is at most three times the size of its request, counting the IPv4 and UDP headers.

The proofs stop at these, which are only tested:
- **Which stop an opening is put at.** It's proved never to be behind an earlier opening's, and to be within 75 m if the opening was aligned by its place, unless a long wait at the terminal takes it into the layover. Any other opening, such as one with no fix, is put at a stop by an estimate. It isn't proved that either stop is the likeliest one, or that an opening gets a stop at all. So the rules for a bus that leaves on time, a late bus's last pickup, a garage beside a stop and a parked bus are only tested, as is that a second door changes no answer.
- **Which stop an inferred tap gets** in the middle of a trip, and when a bus enters or leaves service.
- **The rest of a `clock` reply.** It isn't proved that the fit is handed all the gathered taps and the right vehicle's log and checks, or that `unknown_vehicle`, `unclear` and `conflict` are only given when they should be. Nor is it proved that each vehicle has one line, in order, or that the reply's N and SKIPPED are right.
- **That a reload gives the answers of a restart,** though both build their checks with the same code, and that the later of two overlapping reloads wins.
- **Reading and converting.** That's the files, a tap's line and time, a service day's real times, distances, the even drift between clock checks, and the cells of a result's row.
- **The loop that receives datagrams,** and that the largest reply fits in one.

Loading isn't proved free of panics. Its indexes and arithmetic are checked as it runs, before the server listens.

The tests are examples, generated logs, generated buses whose true trips are known (early, late, looping, parked, missing trips or with no fix), generated logs with and without a garage's or a second door's rows, and comparisons of the alignment's search and the clock error's with exhaustive ones. Generated buses and the simulated agency are also answered with and without `pickup_type`, and the answers compared. test/reload.py overlaps a long reload with other requests. test/agency.py also runs the built server on a simulated agency, where over 99.9% of taps at logged openings get their true trip and stop. The misses are on loops and short circuits, where a hold-up can look just like going round without stopping, or like missing a trip. A run with 1,000 buses for a week got just under 99.9%. Where the log has lost the opening, about 92% get the right trip but only 23% the right stop, so treat an inferred stop with care. If the lost opening was at a terminal, about 45% get the right trip, since those buses often get there sooner than the timetable's running time. The script then removes every check, and finds the errors again from 100 taps a bus. With the suggested checks, over 99.9% of those taps at logged openings are right where the reader drifts under 15 seconds a day, and about 99.7% over all readers, which drift up to 40.

### A late bus, or a missed trip
The log can't prove that a trip was missed. So a bus that leaves a trip's first stop within two minutes of its time, and is as punctual where its doors next open, is on that trip and not an earlier one. The exception is a bus that was already that late, or within ten minutes of it, where it was last seen before that stop. **A bus that's suddenly a whole trip late is taken to have missed one,** and its riders are `observed` on later trips than their own. That includes a bus that starts its day so late. If it goes on to drive all of its trips, the log has one too many, so one trip's riders are `inferred` at the wrong stop or are `not_in_service`.

### Where a layover can still get the wrong trip
If a middle stop is within 75 m of the terminal, or the route passes the terminal before ending there, the log can't always tell that stop from the layover. Layover boardings can still be `observed` at it, on the arriving trip, if their opening lasts two minutes or less or closes before the trip is due in. The same goes if one of the departing trip's openings is taken for the arriving trip's, as at a stop that both serve. On a circuit, an opening that's put at the arriving trip's first stop stays there.

The other way round, that stop's own riders can go to the departing trip. They always do if the bus is held there for over two minutes, until it's due in, and the log has it nowhere else on the rest of the trip.

An opening of two minutes or less, with no fix or near no stop, stays on the arriving trip if the doors next open at the terminal after half to twice the timetable's running time from the last stop but one. **Only that time tells a late bus's last pickup from the start of its layover.** So the pickup's riders can still go to the departing trip if it lasts longer, if the drive takes more or less than that, or if the terminal's opening is lost or has no fix. And if a layover begins with such an opening, and the doors open again after about that time, its first riders go to the arriving trip.

## The code
In src/, main and protocol handle datagrams, and records loads the files, with timetable and data_file. For each vehicle, second_door leaves out openings that lie within others, align puts door openings at stops by their places, departure keeps a bus that leaves on time off earlier trips, estimate places the other openings and fills in the time between, layover moves long waits at a terminal to the departing trip and keeps late pickups off it, and timeline keeps the result in order and answers from it, at the stop where timetable says that the rider could board. reader_clock corrects a tap's time first. drift judges a reader by how its taps fit door_times, and live holds the records in use and swaps them at a reload. evidence states the rules, and src/proofs/ shows why the estimates keep them. NOTES.md has the finer rules.
