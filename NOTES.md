# Notes

## Rules that must always hold
1. A later tap on one trip never maps to an earlier stop.
2. A tap after midnight stays with the service day of its trip.
3. Someone who boards during a layover is on the departing trip.
4. Every tap gets exactly one result, in the order that they were sent, whatever else is in the batch.
5. A match is only called observed if the log has the doors open at that stop at that time.
6. A reader's known clock error is taken out before matching, and that never puts two of its taps in the wrong order.
7. The checks that the server suggests always load beside those it has, and then take exactly ERROR off each of those taps.
8. Only a reload that succeeds changes an answer, and answers are then those of a server started with its checks. Each request is answered wholly by the old checks or wholly by the new.
9. The server never writes to the data folder.
10. No tap is put at a stop where nobody may board, if its trip has a stop where riders may. `pickup_type` changes no other tap's answer, and never a tap's service day or trip, or whether it's matched.

## Other rules

### Putting an opening at a stop
- **By its place.** An opening can be at a stop if it's within 75 m, and the bus is no more than 30 minutes early or four hours late. A bus outside that window may be put on another of its trips. Getting in early doesn't count against a bus in deciding which trips it drove.
- **Doors that open again** at the same stop count once in working out the bus's route, unless the bus has pulled up nearer to its trip's next stop. So a garage beside a stop doesn't outweigh a trip, however often the bus is moved there.
- **A second door.** An opening that lies wholly within another at the same stop changes no answer, but two that only partly overlap both count. It's at the same stop if it has no fix, or if it's near no stop and within 75 m of the other. Once the doors have opened elsewhere, the longer one is taken for a stuck door, and later ones count.
- **Leaving on time.** A bus leaves on time if its doors close at a trip's first stop within two minutes of the departure, and its next opening with a fix elsewhere is at a later stop of that trip and begins within two minutes of when it's due there. Then neither opening is put on an earlier trip, unless the bus was already as late as that would make it, or within ten minutes of that, when its doors last closed at a stop before that first stop. A delay that only appears by leaving openings out is no excuse.
- **By its time.** An opening that can't go by its place, such as one with no fix, is put at the stop where the rest of the log has the bus when the doors open. The bus stays there until they close, and its taps are inferred. It's at the end of the trip instead, and may begin the layover, if the doors are mostly open after the bus should be halfway from its last stop but one. That can make the bus early by up to ten minutes or half the trip, whichever is less.

### Layovers
A layover can join two service days, and a tap in it has the departing trip's day. Two rules say which openings are in it, and the first outranks the second (rule 3).
- **A long wait at the terminal,** as README.md defines it, takes the arriving trip's later openings into the layover with it. An opening at that trip's first stop stays there. In asking whether the bus drove on, an opening with no fix is neither near nor far. One that's near no stop is on the arriving trip if its time puts it at a middle stop, and either the next trip isn't due out yet or the bus is seen again on the arriving trip or at the terminal.
- **A late bus's last pickup** stays on the arriving trip, along with any such openings just before it. That's an opening of two minutes or less, with no fix or near none of the trip's stops, after which the doors next open at the arriving trip's last stop or the departing trip's first. From their closing until then has to take half to twice the timetable's running time from the last stop but one, ends included. It doesn't apply if an earlier opening has begun the layover, by being at the terminal or by lasting over two minutes.

### Taps between openings
- If the next opening is on the same trip and within ten minutes, the stops in between were skipped, and a tap on the way goes to the stop where the doors last opened.
- Otherwise that stop keeps taps for two minutes after its doors close. Before a layover that has no opening, it only keeps them for the timetable's running time to the last stop, which counts as 30 seconds to two minutes. A later opening cuts either time short.
- After that, a tap goes to the nearest stop, going by the timetable and the delay at the openings on each side. A bus with no openings runs to the timetable, apart from any delay that its previous trip's layover didn't take up.

### Entering and leaving service
- In a gap that's too long for a layover, such as between the peaks, the bus leaves service and enters it again.
- A bus that's entering service takes taps from 30 minutes before its departure, or from an earlier opening at its first stop.
- A bus that's leaving service takes taps at its last stop until two minutes after its doors close there, or for 30 minutes if they weren't seen to open. Either ends sooner if it's time to board its next trip, even with the doors still open.
- Such a bus is parked once its doors have opened at its last stop, and then all been shut for over 30 minutes. No later opening there counts for that trip, though one can begin its next. A bus hasn't finished its trip until its doors are seen to open at the last stop, so one that's held on the way, or first seen there hours later, is late and not parked.

### The records
- Assignments alone say what ran, and GTFS calendars and frequencies aren't read. A vehicle's trips are driven in order of departure, even if they overlap. A repeated assignment counts once.
- A trip that has two buses on one service day is a bad record, since a later tap on the rear one would map to an earlier stop.
- A stop without times in stop_times.txt is spaced evenly between its timed neighbours.
- Times in the data files are written as a tap's are, and need an offset in an hour that the clocks skip or repeat. Fractions of a second are dropped.
- A trip, stop or vehicle id in the data files is 1 to 128 bytes long.

### Clocks
- A reader's error drifts evenly between checks. A reader with no checks is taken to be right.
- Checks with the same vehicle, instant and error count once, however the time is written. Otherwise one reader's checks have to move forward by both the true clock and its own, or they're bad records. So enter a clock that was set back as two checks that are further apart than the jump.
- In a `clock` request, a tap that's within two overlapping openings fits once. Checks that clocks.csv can't hold are a `conflict`, which means a time outside the years 0 to 9999 in UTC, or an error of over about 68 years.
- A `clock` request whose reply won't fit in a datagram gets `error,ID,too_many_taps,100`. That takes a request of nearly 65,507 bytes that's almost all vehicle names, which the reply repeats.
- A reload's COUNT includes the checks of vehicles that have no assignments. Reloads that overlap take turns, and each reads the file in its turn, so a slow one never brings back older checks.
