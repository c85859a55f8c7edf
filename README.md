# Which Bus Trip Was That

A fare reader records only a vehicle number and a time. This UDP server tells an analyst's script which service day, trip and stop each of those taps belongs to. It corrects the reader's clock and lines up the bus's door openings with its route, so it copes with late buses, skipped stops, loops and service past midnight.

## Run it
Build the server, and start it on a copy of the sample records:

    stet build
    cp -r sample data
    tmp/main --listen 127.0.0.1:7400 --data data

Then send it four taps from Python:

```python
import socket

client = socket.socket(socket.AF_INET, socket.SOCK_DGRAM)
client.settimeout(2)  # If nothing comes, send it again.
client.connect(("127.0.0.1", 7400))
client.send(b"""taps,thursday
8101,2027-01-07T08:27:40
8101,2027-01-07T08:46:00
8102,2027-01-08T00:07:40
8102,2027-01-08T03:00:00
""")
print(client.recv(65535).decode())
```

    results,thursday,4
    observed,2027-01-07,7-north-0800,MARKET,4
    inferred,2027-01-07,7-south-0850,HARBOUR,1
    observed,2027-01-07,7-north-2350,COLLEGE,4
    unmatched,not_in_service

Those are a late bus's second pass through the market, a boarding during its layover, a tap after midnight, and one on a parked bus. An `observed` tap had the doors open at that stop, and an `inferred` one is an estimate.

## How far to trust it
The server puts each door opening at a stop, and answers taps from that. It's proved that every tap in a batch gets one result, that a later tap on a trip never gets an earlier stop, and that an `observed` tap had open doors near its stop. Where the log and the timetable are clear, it's also proved that a tap keeps its trip's service day past midnight, and that a layover's riders get the departing trip.

**That each opening is put at the right stop is only tested,** and a wrong pick can give a tap the wrong stop or trip, even an `observed` one. In a simulated agency, about 99.9% of taps at logged openings get their true trip and stop. Further down are the [limits](#limits) and [just what's proved](#whats-proved-and-whats-tested).

## The protocol
A request is one datagram of CSV lines, and its first line is `taps,ID`, `clock,ID` or `reload,ID`. A datagram that begins any other way gets no reply. You choose the ID, which has 1 to 64 letters, digits or `-_.`. Blank lines are ignored, even before the first line, and so is one UTF-8 byte order mark at the very start. Both count toward the request's size.

### Matching taps
After `taps,ID` come up to 100 lines of `VEHICLE,TIME`. The time is the reader's own, and is local unless it ends with `Z` or an offset. The reply is `results,ID,COUNT`, and then a line for each tap, in order:

| Line | Meaning |
|-|-|
| `observed,DAY,TRIP,STOP,STOP_SEQUENCE` | The log has the doors open at that stop, within 15 seconds of the tap |
| `inferred,DAY,TRIP,STOP,STOP_SEQUENCE` | It's an estimate, from the openings around the tap and the timetable |
| `unmatched,not_in_service` | The bus had no trip then |
| `unmatched,unknown_vehicle` | The vehicle has no assignments |
| `unmatched,ambiguous_time` or `unmatched,skipped_time` | The clocks changed then, so send the time with its offset |
| `unmatched,bad_tap` | The line isn't a vehicle and a time |

A whole batch can be refused in two ways. `error,ID,too_many_taps,100` asks you to split it. `error,ID,pad_to,N` asks you to add blank lines until it's N bytes long, because the reply would be over three times the request's size. That keeps a forged sender from flooding someone.

### Finding a reader's clock error
Most riders tap while the doors are open, so the door log can show how far off a reader is. A `clock` request has the same form and refusals as a `taps` request, and changes nothing. Going on from the script above, these taps are from a reader that's three minutes fast:

```python
times = [f"2027-01-07T23:59:{s:02}" for s in range(0, 21, 2)]
times += [f"2027-01-08T00:10:{s}" for s in range(30, 60, 3)]
client.send("\n".join(["clock,night"] + [f"8102,{t}" for t in times]).encode())
print(client.recv(65535).decode())
```

    clocks,night,1,0
    drifted,8102,21,21,180,2027-01-08T04:56:00Z,2027-01-08T05:07:57Z

The reply is `clocks,ID,VEHICLES,SKIPPED`, and then a line for each vehicle, in order of its first line that isn't skipped. SKIPPED counts the lines that would be `bad_tap`, `ambiguous_time` or `skipped_time`.

Each vehicle is judged by its own N taps, and those in the same second count once. A tap's known error is what the loaded checks take off its time. It fits an error if its time, less that error, is within any of the vehicle's door openings, ends included and with no allowance. The server tries every whole second within 7,200 of the earliest tap's known error. FIT is the most taps that fit one error, and ERROR is that error, in seconds fast. Of those that tie, it's the middle one, or the lower of the middle two. The vehicle's line is the first of these that applies:

| Line | Meaning |
|-|-|
| `unknown_vehicle,VEHICLE,N` | It has no assignments |
| `too_few,VEHICLE,N` | N is under 20 |
| `unclear,VEHICLE,N` | FIT doesn't beat some error that's over 30 seconds from ERROR by a fifth of N |
| `ok,VEHICLE,N,FIT,ERROR` | ERROR is within 10 seconds of every tap's known error |
| `conflict,VEHICLE,N,FIT,ERROR` | A loaded check has the reader showing a time within the taps' span, or the two new checks wouldn't load. Mend that check, or ask about the taps on each side of it separately |
| `drifted,VEHICLE,N,FIT,ERROR,FROM,TO` | Add the checks `VEHICLE,FROM,ERROR` and `VEHICLE,TO,ERROR`. FROM and TO are the earliest and latest taps' times less ERROR |

### Reloading the clock checks
The server never writes to the data folder, so add the suggested checks yourself, and then ask for a reload:

```python
with open("data/clocks.csv", "a") as file:
    file.write("8102,2027-01-08T04:56:00Z,180\n8102,2027-01-08T05:07:57Z,180\n")
client.send(b"reload,r")
print(client.recv(65535).decode())
```

    reloaded,r,3

`reload,ID` reads clocks.csv again, and no other file, and replaces all the checks. Any further lines are ignored. The reply is `reloaded,ID,COUNT`, which counts a repeated check once, and any request sent after it uses the new checks. Other requests are answered meanwhile. If the file is missing or has a bad record, the reply is `error,ID,bad_clocks`. The server says why on standard error, and keeps all of its old checks.

## The data folder
All six files are CSV with a header, and sample/ has one of each. Other columns are ignored, and rows may come in any order. If any record is bad, the server says where and exits with 2. NOTES.md has the finer rules.

| File | Columns |
|-|-|
| agency.txt (GTFS) | `agency_timezone` |
| stops.txt (GTFS) | `stop_id`, `stop_lat`, `stop_lon` |
| stop_times.txt (GTFS) | `trip_id`, `arrival_time`, `departure_time`, `stop_id`, `stop_sequence`, and optionally `pickup_type` |
| assignments.csv | `service_day`, `vehicle`, `trip_id` |
| doors.csv | `vehicle`, `opened`, `closed`, `lat`, `lon`. The place is blank if the bus had no fix. Each door may have its own row |
| clocks.csv | `vehicle`, `checked_at`, `seconds_fast`, which is negative for a slow reader |

A month of 1,000 buses (11.5 million openings) loads in up to about a minute and takes 1.4 GB. One script then gets over 200,000 results a second.

### Stops where nobody may board
A `pickup_type` of `1` means that nobody may board. Blank, `0`, `2` and `3` mean that riders may, as they may everywhere if there's no such column, and any other value is a bad record. The value belongs to its row, so it can differ between trips, or between passes of a loop. It's ignored for a trip that takes no riders at all.

A tap that would get such a stop is moved to the trip's last stop before it where riders may board, or the first one after it if there's none before. It gets that stop's sequence number, and is `inferred` unless the doors were open within 15 seconds on that pass of that stop. Openings where nobody may board still show where the bus is, and count in a `clock` request.

## Limits
Most of these give a wrong answer with no warning. After you mend any file but clocks.csv, restart the server.

### The server and its files
- **There's no sign-in,** even for a reload, so listen only on a network that you trust.
- **A network that drops IP fragments** loses large batches, so send about 20 taps at a time there.
- **Vehicle numbers are compared as written.** Door rows whose vehicle has no assignments, such as `01` for `1`, are dropped without a word. Check this if a bus's taps are all `inferred`.
- **A file that's cut in its last cell can still load,** as can one that's half written at a reload. Write a new file and rename it into place.
- **A file that links to outside the data folder is refused,** so copy it in.

### Trips that didn't run as assigned
- **A bus that's suddenly a whole trip late is taken to have missed one,** even at the start of its day, if it then seems to leave on time. Its riders are `observed` on later trips. If it drives all of its trips, one trip's riders are `inferred` at the wrong stop or are `not_in_service`.
- **After a missed trip,** a bus can be put on earlier trips for the rest of the day, unless its next departure and the opening after it are within two minutes of their times. Take the missed trip out of assignments.csv.
- **A run with no assignment** can be taken for an assigned trip, and spoil that trip's own taps. Add it to the timetable and to assignments.csv. Two buses can't share a trip, so list a trip whose bus was swapped as two.
- **After a short turn,** riders who board to go back can stay on the arriving trip. List the shortened trips in place of the planned ones.

### Gaps in the door log
- **A lost opening** gives about 92% of its taps the right trip in the simulation, but only 23% the right stop. At a terminal, about 45% get the right trip. So treat an `inferred` stop with care.
- **A frozen fix** keeps taps `observed` at that stop, even on later trips. Blank those rows' places.
- **A late bus with no fix at all** is placed by the timetable, so its riders can get later stops or its next trip.
- **As a bus enters service,** doors that opened at its first stop over an hour before departure aren't seen there. Its taps are `inferred`, and at later stops if it leaves late. Split that row 30 minutes before the departure.
- **A bus that isn't seen at its last stop** until hours later, as in a garage beside it, stays in service until then. Remove the garage's rows.

### Loops and terminals
- **On a loop or a short circuit,** a hold-up can look like going round without stopping. A bus that gets in very early can be kept on the circuit that it has finished, unless it leaves again on time.
- **A layover with no fix, or over 75 m from its stop,** is placed by time alone and `inferred`. If the bus got in very early, it can all go to the arriving trip. Put the stop at its bay in stops.txt.
- **A middle stop within 75 m of the terminal,** or an earlier pass of the terminal, can take a layover's riders. That happens if their opening isn't a [long wait](#proved-of-each-taps-answer) or is at a circuit's first stop, or if one of the next trip's openings is taken for the arriving trip's. If nobody may board there, they're moved further back. The other way round, that stop's own riders can go to the departing trip, and always do after a long wait there.
- **Only the time to the terminal tells a late bus's last pickup from its layover,** if the pickup has no fix or is near no stop. Its riders can go to the departing trip if it lasts over two minutes, if the drive in takes under half or over twice the timetable's time, or if the terminal's opening is lost or has no fix. A layover that begins like such a pickup loses its first riders to the arriving trip.

### Finding clock errors
- **The error has to be steady across the taps,** so send about 100 that are spread over one day. Taps from just a few openings can fit many errors. A reader that drifts over about 15 seconds a day can be called `drifted` though its checks are right, and the suggested ones are then a little worse.
- **An error that's over two hours from the known one can't be found,** and one just past that can get a wrong ERROR. Enter a rough check first.
- **The door log's times are taken to be right,** so a log with a wrong clock looks like a wrong reader.
- **New checks also move that reader's other taps,** as far as its nearest check on each side, or without end where it has none.

## What's proved, and what's tested

### Proved of each tap's answer
These hold for any records that load. Those about service days, layovers and open doors go by the stops that the openings were put at.
- **Order.** On one trip of one service day, a later tap never maps to an earlier stop. No trip has two vehicles, and a match is always on a trip that its vehicle was given that day.
- **Service day.** At the times listed below, a tap during a trip has that trip and its service day, so midnight changes nothing.
- **Layovers.** A layover is up to two hours between trips, by the timetable. At the times listed below, a tap goes to the departing trip's first stop once the bus is in and until it leaves, and is moved on from there if nobody may board. In a longer gap, that holds from 30 minutes before the departure.
- **Long waits.** Where a layover follows, a long wait is never put at a middle stop of the arriving trip. That's an opening that's within 75 m of the last stop, lasts over two minutes and closes no earlier than the trip is due in, with no later opening on that trip over 75 m from there.
- **Observed.** A match is only observed if that vehicle's log has the doors open within 75 m of the stop and 15 seconds of the tap.
- **Open doors.** If an opening was put at a stop, a tap during it gets that stop, and is observed if the bus was within 75 m. The exceptions are that the layover rule gives the tap to the next trip, that the doors have since opened further on, or that nobody may board there.
- **Second doors.** The openings that these rules go by are all rows of the vehicle's log. A row is only left out if it lies wholly within another at the same stop, which is kept or is left out for the same reason.
- **Boarding.** No tap is put at a stop where nobody may board, if its trip has one where riders may. A tap is only moved off such a stop, to the one described above, and it stays matched, on the same trip and service day. Working out where the bus was never asks where riders may board.
- **Clocks.** Those rules hold at the corrected time. Correction is exact at each check, stays between the errors of the checks on each side, is steady outside them, and never reverses two taps.

The service day and layover rules are proved for these times, which src/evidence.stet defines exactly:
- **While the doors are open** at a stop of the trip, or at the terminal for a layover.
- **While the timetable and the openings agree** that the bus is on the trip or in the layover. A bus is in once its doors open at the terminal. Otherwise it has to be due in, and to have had time to drive there since its last opening. That time is at least two minutes, or 30 seconds if the layover has no opening.

With no door log and no overlapping trips, that's proved to cover every second of each trip and layover. For a late or early bus, other times are only tested, even if it's seen at the terminal.

### Proved of a `clock` request's findings
- **Own taps.** All of a vehicle's taps whose times can be read are gathered for its finding, and no other vehicle's taps affect it.
- **The fit.** FIT is how many taps fit ERROR by that vehicle's door log. No error that's tried fits more, and FIT leads each that's over 30 seconds away by a fifth of N. A known vehicle is `too_few` exactly when N is under 20. Once an ERROR is found, the reader is `ok` exactly when that's within 10 seconds of every tap's known error.
- **Suggested checks.** The rule that loads a reader's checks accepts the two beside those it has, in any order, and they then take exactly ERROR off each of the taps. FROM and TO read back as the times that were meant.

### Proved of each datagram that's handled
- The server sends exactly one reply to a request, addressed to its sender, and none to any other datagram. A reply is at most three times the size of its request, counting the IPv4 and UDP headers.
- Working out a `taps` or `clock` reply never panics, and nor does reading the checks for a reload.
- A `taps` reply has one row for each tap line, in order, which no other line affects. A batch is only refused if it has over 100 taps or is too small for its reply, or if it's a `clock` request whose reply wouldn't fit in a datagram.
- A batch is answered wholly by one set of checks. Only a `reload` request replaces them, and it does so before it replies, or not at all if it fails. It changes nothing else in the records, and no file is ever written.

### Only tested
- **Which stop an opening is put at, or that it gets one.** It's only proved that it's never behind an earlier opening's, and that one that goes by its place is within 75 m, unless a long wait takes it into the layover. So the rules for leaving on time, last pickups, garages and parked buses are only tested, as is that a second door changes no answer.
- **Which stop an inferred tap gets** in the middle of a trip, and when a bus enters or leaves service.
- **The rest of a `clock` reply.** That's handing the fit all the gathered taps and the right vehicle's log and checks, when `unknown_vehicle`, `unclear` and `conflict` are given, each vehicle's having one line in order, and N and SKIPPED.
- **That a reload gives the answers of a restart,** and that the later of two overlapping reloads wins.
- **Reading and converting.** That's the files, a tap's line and time, a service day's real times, distances, the even drift between clock checks, and the cells of a result's row. Loading isn't proved free of panics, but its indexes and arithmetic are checked as it runs.
- **The loop that receives datagrams,** and that the largest reply fits in one.

`stet test --scripts` runs examples, generated logs and buses, comparisons with exhaustive searches, and scripts that try the built server. test/agency.py simulates the agency whose figures are given above. With 100 buses it gets 99.96% of taps at logged openings right, and with 1,000 for a week just under 99.9%. By the suggested checks alone, it gets about 99.7%.

## The code
In src/, main and protocol handle datagrams, and records loads the files. For each vehicle, second_door drops the openings within others, locate puts the rest at stops with align and layover, estimate fills in the time between, and timeline answers taps. reader_clock corrects a tap's time, and drift judges a reader. evidence states the rules, and src/proofs/ shows why they hold. Each module's header says more.
