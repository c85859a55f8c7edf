# Reviews

## 2027-01-08, at d54bf40
Two bugs, both seen on the built server.

In the cases below, stops A, B, C and D are 1,000 m apart, going north from 45° N, 75° W. Unless a case says otherwise, vehicle 1 has only trip n on 2027-01-07, in America/Toronto: A 8:00, B 8:05, C 8:10, D 8:15, numbered from 1. There are no clock checks, and the answers are written without their day.

### Bug 1: A garage beside a stop takes the taps of trips that ran on time
The doors are open at A 7:59:00–8:00:00, B 8:05:00–8:05:20, C 8:10:00–8:10:20 and D 8:15:00–8:15:20. The bus then goes to a garage beside B, where it's moved twice. Its doors open for a minute at 8:30 (40 m east of B), 8:32 (40 m west) and 8:34 (40 m east).

- **Right answer:** a tap at 8:10:10 is `observed,n,C,3`, as it is without the garage's rows. The log has the doors open at C, on time, and NOTES.md says that a garage beside a stop doesn't outweigh a trip. A tap at 8:30:30 is `unmatched,not_in_service`.
- **The program gave** `inferred,n,B,2` and `observed,n,B,2`.

It can change the trip too. Add trip m, D 8:16, E 8:20, with E 1,000 m east of D, and an opening at E 8:20:00–8:20:20. In the garage, have nine one-minute openings, every two minutes from 8:30, by turns 40 m and 120 m east of B. A layover boarding at 8:15:10 should be `observed,m,D,1`, by SPEC.md. It got `inferred,n,B,2`.

### Bug 2: A bus that has long had its doors open at its first stop isn't seen there
The only opening is at A, 6:59:00–8:09:00, so the bus leaves late.

- **Right answer:** taps at 7:59:00 and 8:08:00 are `observed,n,A,1`, as they are if the doors open a minute later. The log has the doors open at that stop at both times, which is what README.md says `observed` means. NOTES.md limits how early a bus may be, but this one is still there when it's due out.
- **The program gave** `inferred,n,A,1` and `inferred,n,C,3`, which is 2 km from the open doors.

A milder form needs no lost openings. Add trip m, D 10:20, C 10:25, B 10:30, A 10:35, with the doors open at A 7:59–8:00, D 8:15–10:20 and C 10:25:00–10:25:20. A tap at 10:19:00 should be `observed,m,D,1`, and got `inferred,m,D,1`.

### Known gaps, for the owner to decide
README.md or NOTES.md allows for each of these, but each gives a wrong answer with no warning.

1. **An early bus that lays over 100 m from its stop, or with no fix.** Trip n is A 8:00, B 8:20, C 8:40, D 9:00, and m is D 9:15, C 9:35, B 9:55, A 10:15. The doors are open at A 7:59–8:00, B 8:18:00–8:18:20, 100 m past D 8:47–9:15, C 9:35:00–9:35:20 and A 10:15–10:16. Taps at 9:05, 9:14 and even 9:30 get `inferred,n,C,3`, so the whole layover goes to the arriving trip.
2. **An early bus on a circuit.** Trip n is A 8:00, B 8:05, C 8:10, A 8:20, and m is the same 30 minutes later. The doors are open at A 7:59–8:00, A 8:14–8:30 and B 8:35:00–8:35:20. Taps at 8:29:00 and 8:35:10 get `observed,n,A,1` and `observed,n,B,2`, though they're on time for m. If the bus gets in at 8:16, both get m.
3. **A stop for getting off, beside the terminal.** Trip n is A 8:00, B 8:05, C 8:10, E 8:14, D 8:18, with E 40 m before D, and takes riders only at A. Trip m is D 8:20, C 8:25, B 8:30, A 8:35. The doors open on time at n's A, B and C and at m's C, and at D 8:14–8:16. A layover boarding at 8:15 gets `inferred,n,A,1`. Without `pickup_type` it's `observed,n,E,4`, so the column turns a miss of 40 m into one of 3 km.
4. **A run that has no assignment,** as when a bus takes over from another mid-trip. The doors open on time at A, C and D, and then at all four stops two hours later. A tap at C's open doors at 8:10:10 gets `inferred,n,A,1`, and one at 10:10:10 gets `observed,n,C,3`. So the assigned trip's taps are spoiled too.
5. **A lost opening.** With on-time openings only at A and C, a tap at 8:05:00 gets `inferred,n,A,1`. In the simulated agency, 23% of taps at lost openings got the right stop, and at a terminal 46% got the right trip, as README.md says.
6. **A file that's cut in its last cell.** If clocks.csv should end with `300` and is cut to `30`, the reply is `reloaded,r,1`, and a tap at 8:10 moves from B to C. A doors.csv that's cut in its last longitude loads too.
7. **A clock error just past two hours.** The doors are open 8:05:00–8:05:40, with a tap every two seconds, and the reader is 7,215 seconds fast. The finding is `drifted`, with an ERROR of 7199 and a FIT of 13 out of 21, and not `unclear`.

### What else was tried, with no bug found
- **Buses.** A separate simulation of 1,500 buses at a time, early and late, with stops across the street, separate bays, routes that double back, doors that reopen, rear doors, repeated rows and missing fixes. With every fix, all taps on out-and-back routes were right, as were over 99.9% on routes that double back. Also midnight, both clock changes, a layover that joins two service days, a gap of just two hours, overlapping trips and stuck doors.
- **Files.** Byte order marks, line endings, quotes, spaces, Latin-1, empty and doubled files, odd numbers and `pickup_type` values, and the years 0 and 9999. A file that's a link to somewhere outside the data folder is refused, with a message, which README.md doesn't mention.
- **Requests.** Odd times and vehicle names, bad bytes, the exact `pad_to` size, and a full batch with the longest ids. 150 random `clock` requests agreed with a model written from README.md, and all of their suggested checks loaded.
- **Reloads.** A missing or renamed file, a replaced or linked folder, a restart, a backlog of 3,000 reloads, and 4,700 reloads while four callers sent taps. No batch mixed two sets of checks.
- **Size.** test/agency.py passed with 1,000 buses for a week, which loaded in 10 seconds. Doors that open every other second all day loaded in under a second.
