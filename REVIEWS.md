# Reviews
Bugs 1 and 3 to 6 have since been mended. Bug 2 hasn't.

## 2027-01-08, at d54bf40
Two bugs, both seen on the built server.

In the cases below, stops A, B, C and D are 1,000 m apart, going north from 45° N, 75° W. Unless a case says otherwise, vehicle 1 has only trip n on 2027-01-07, in America/Toronto: A 8:00, B 8:05, C 8:10, D 8:15, numbered from 1. There are no clock checks, and the answers are written without their day.

### Bug 1: A garage beside a stop takes the taps of trips that ran on time
The doors are open at A 7:59:00–8:00:00, B 8:05:00–8:05:20, C 8:10:00–8:10:20 and D 8:15:00–8:15:20. The bus then goes to a garage beside B, where it's moved twice. Its doors open for a minute at 8:30 (40 m east of B), 8:32 (40 m west) and 8:34 (40 m east).

- **Right answer:** a tap at 8:10:10 is `observed,n,C,3`, as it is without the garage's rows. The log has the doors open at C, on time, and NOTES.md says that a garage beside a stop doesn't outweigh a trip. A tap at 8:30:30 is `unmatched,not_in_service`.
- **The program gave** `inferred,n,B,2` and `observed,n,B,2`.

It can change the trip too. Add trip m, D 8:16, E 8:20, with E 1,000 m east of D, and an opening at E 8:20:00–8:20:20. In the garage, have nine one-minute openings, every two minutes from 8:30, by turns 40 m and 120 m east of B. A layover boarding at 8:15:10 should be `observed,m,D,1`, by SPEC.md. It got `inferred,n,B,2`.

### Bug 2: A bus that has long had its doors open at its first stop isn't seen there
The only opening is at A, 6:59:00–8:09:00, so the bus leaves late.

- **Right answer:** taps at 7:59:00 and 8:08:00 are `observed,n,A,1`, as they are if the doors open a minute later. The log has the doors open at that stop at both times, which is what README.md says `observed` means. NOTES.md limits how early a bus may be, but this one is still there when it's due out.
- **The program gave** `inferred,n,A,1` and `inferred,n,C,3`, which is 2 km from the open doors.

A milder form needs no lost openings. Add trip m, D 10:20, C 10:25, B 10:30, A 10:35, with the doors open at A 7:59–8:00, D 8:15–10:20 and C 10:25:00–10:25:20. A tap at 10:19:00 should be `observed,m,D,1`, and got `inferred,m,D,1`.

### Known gaps, for the owner to decide
README.md or NOTES.md allows for each of these, but each gives a wrong answer with no warning.

1. **An early bus that lays over 100 m from its stop, or with no fix.** Trip n is A 8:00, B 8:20, C 8:40, D 9:00, and m is D 9:15, C 9:35, B 9:55, A 10:15. The doors are open at A 7:59–8:00, B 8:18:00–8:18:20, 100 m past D 8:47–9:15, C 9:35:00–9:35:20 and A 10:15–10:16. Taps at 9:05, 9:14 and even 9:30 get `inferred,n,C,3`, so the whole layover goes to the arriving trip.
2. **An early bus on a circuit.** Trip n is A 8:00, B 8:05, C 8:10, A 8:20, and m is the same 30 minutes later. The doors are open at A 7:59–8:00, A 8:14–8:30 and B 8:35:00–8:35:20. Taps at 8:29:00 and 8:35:10 get `observed,n,A,1` and `observed,n,B,2`, though they're on time for m. If the bus gets in at 8:16, both get m.
3. **A stop for getting off, beside the terminal.** Trip n is A 8:00, B 8:05, C 8:10, E 8:14, D 8:18, with E 40 m before D, and takes riders only at A. Trip m is D 8:20, C 8:25, B 8:30, A 8:35. The doors open on time at n's A, B and C and at m's C, and at D 8:14–8:16. A layover boarding at 8:15 gets `inferred,n,A,1`. Without `pickup_type` it's `observed,n,E,4`, so the column turns a miss of 40 m into one of 3 km.
4. **A run that has no assignment,** as when a bus takes over from another mid-trip. The doors open on time at A, C and D, and then at all four stops two hours later. A tap at C's open doors at 8:10:10 gets `inferred,n,A,1`, and one at 10:10:10 gets `observed,n,C,3`. So the assigned trip's taps are spoiled too.
5. **A lost opening.** With on-time openings only at A and C, a tap at 8:05:00 gets `inferred,n,A,1`. In the simulated agency, 23% of taps at lost openings got the right stop, and at a terminal 46% got the right trip, as README.md says.
6. **A file that's cut in its last cell.** If clocks.csv should end with `300` and is cut to `30`, the reply is `reloaded,r,1`, and a tap at 8:10 moves from B to C. A doors.csv that's cut in its last longitude loads too.
7. **A clock error just past two hours.** The doors are open 8:05:00–8:05:40, with a tap every two seconds, and the reader is 7,215 seconds fast. The finding is `drifted`, with an ERROR of 7199 and a FIT of 13 out of 21, and not `unclear`.

### What else was tried, with no bug found
- **Buses.** A separate simulation of 1,500 buses at a time, early and late, with stops across the street, separate bays, routes that double back, doors that reopen, rear doors, repeated rows and missing fixes. With every fix, all taps on out-and-back routes were right, as were over 99.9% on routes that double back. Also midnight, both clock changes, a layover that joins two service days, a gap of just two hours, overlapping trips and stuck doors.
- **Files.** Byte order marks, line endings, quotes, spaces, Latin-1, empty and doubled files, odd numbers and `pickup_type` values, and the years 0 and 9999. A file that's a link to somewhere outside the data folder is refused, with a message, which README.md doesn't mention.
- **Requests.** Odd times and vehicle names, bad bytes, the exact `pad_to` size, and a full batch with the longest ids. 150 random `clock` requests agreed with a model written from README.md, and all of their suggested checks loaded.
- **Reloads.** A missing or renamed file, a replaced or linked folder, a restart, a backlog of 3,000 reloads, and 4,700 reloads while four callers sent taps. No batch mixed two sets of checks.
- **Size.** test/agency.py passed with 1,000 buses for a week, which loaded in 10 seconds. Doors that open every other second all day loaded in under a second.

## 2027-01-08, second review, at 9120cde
Four more bugs, all seen on the built server. The stops, trip n and the form of the answers are as above, and the numbers go on from that review's.

### Bug 3: After a trip that's missed or has no fix, the rest of the day goes to the wrong trips
Trip t1 is A 8:00, B 8:05, C 8:10, A 8:25, and t2, t3 and t4 are the same at 8:30, 9:00 and 9:30. The bus misses t1. It drives the others on time, except that it gets in five minutes early. So its doors are open at A 8:29–8:30, 8:50–9:00, 9:20–9:30 and 9:50–10:00, and for 20 seconds at B and C from when each of those three trips is due there.

- **Right answer:** taps at 8:35:10, 8:59:00 and 9:35:10 are `observed,t2,B,2`, `observed,t3,A,1` and `observed,t4,B,2`, as they are if t1 is logged too. The bus left each of those stops on time for those trips.
- **The program gave** `observed,t1,B,2`, `observed,t2,A,1` and `observed,t3,B,2`, as if the bus were exactly 30 minutes late all morning.

The same happens if the bus did drive t1, and its openings at A, B and C have no fix. Nor does it need a circuit. Take 20 trips with those running times, by turns A, B, C, D and D, C, B, A, and a bus that misses the first two and gets in four minutes early. A tap on each of the other 18 was `observed` on the trip of an hour before. At three minutes early, all were right.

### Bug 4: A late bus's riders go to its next trip before it has reached the terminal
Add trip m, D 8:30, C 8:35, B 8:40, A 8:45. The bus loses three minutes after B, and picks up 100 m past C, as at a stop that's moved for roadworks. The doors are open at A 7:59–8:00, B 8:05:00–8:05:20, 100 m north of C 8:13:00–8:13:20, and D 8:18–8:30.

- **Right answer:** a tap at 8:13:10 is `inferred,n,C,3`, as it is without trip m. The log has the bus 900 m short of D then, and at D five minutes later, which is the timetable's running time from C. Trip n isn't even due in yet. NOTES.md puts such an opening "where the rest of the log has the bus".
- **The program gave** `inferred,m,D,1`, which is the trip going the other way. It does so too if that opening has no fix.

### Bug 5: A bus that sits out a round trip has its next trip split between two
Trip n is A 8:00, C 8:10, D 8:12, and m is D 8:12, C 8:14, A 8:24. Trips p and q are the same 24 minutes later. The bus drives n six minutes late, waits at D through m and p, and drives q on time. The doors are open at A 8:05–8:06, C 8:16:00–8:16:20, D 8:18:00–8:18:20, D 8:35–8:36, C 8:38:00–8:38:20 and A 8:48–8:49.

- **Right answer:** taps at 8:35:30 and 8:38:10 are `observed,q,D,1` and `observed,q,C,2`, as they are without the opening at 8:18. All three of q's openings are on time.
- **The program gave** `observed,m,D,1` and `observed,m,C,2`. A tap at 8:48:30 got `observed,q,A,3`, so it has the bus finish m and drive all of p and q in ten minutes.

### Bug 6: An opening within another sends slow tappers to a stop that was skipped
Trip n is A 8:00, B 8:01, C 8:02, D 8:03. The doors are open at A 7:45–8:00 and C 8:02:00–8:02:20. A second door is logged at A 7:45:05–7:45:20.

- **Right answer:** a tap at 8:00:40 is `inferred,n,A,1`, as it is without the second door's row. The doors next open two minutes after closing, so by NOTES.md B was skipped. Even with a silent log, A would keep its taps for two minutes.
- **The program gave** `inferred,n,B,2`.

### More gaps, for the owner to decide
The documents allow for these or are silent, but each gives a wrong answer with no warning. In 8 to 10, the vehicle also has bug 4's trip m.

8. **A late bus that's turned short.** The doors are open at A 8:14–8:15, B 8:20:00–8:20:20, C 8:25–8:35, B 8:40:00–8:40:20 and A 8:45–8:46. A boarding at 8:34, as it waits at C to go back on time, gets `observed,n,C,3`, on the arriving trip.
9. **A fix that freezes.** The doors open on time at every stop, but from B on, the log repeats B's place. Taps at 8:10:10, 8:29:00 and 8:35:10 all get `observed,n,B,2`, though the last two are on m.
10. **A late bus with no fix at all.** It opens at each of n's stops, ten minutes late. A tap at B's open doors at 8:15:10 gets `inferred,m,D,1`.
11. **One opening in a garage beside the last stop.** The doors open on time at A and B, and next at D 12:00–12:01. A tap at 11:00 gets `inferred,n,C,3`, so the bus stays in service all morning.
12. **A door log that matches no vehicle.** If doors.csv has `01` for vehicle `1`, its rows are dropped without a word. With the doors open at A 8:09–8:10, a tap at 8:09:30 gets `inferred,n,C,3`.

### What else was tried, with no bug found
- **Buses.** 24,000 simulated buses with one-way trips and empty returns, branches, short lines, through routes, terminal loops, separate bays, split shifts, timetables in whole minutes, and breakdowns. Apart from missed trips (bugs 3 and 5), the few misses were nearly all on buses over four hours late, or on routes with a second stop within 75 m of the first. On 9,000 buses with loops, an opening at the terminal the night before spoiled no answer.
- **Loading.** 120,000 vehicles with wild timetables and logs, such as trips that take no time or lie within others, caused no panic. A year of one bus's openings loaded in under two seconds, with good, missing, frozen or distant fixes.
- **Files and requests.** Stray quotes, short and long rows, repeated and blank column names, a header that spans lines, UTF-16, and one request inside another. Over IPv6, a request of over 65,507 bytes gets no reply, and the server goes on.
