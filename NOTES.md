# Notes

## Open questions
- Has a bus finished its trip if its doors weren't seen to open at the last stop? For now it hasn't, so a first opening there hours later makes it a very late bus, and not a parked one.

## Rules that must always hold
1. A later tap on one trip never maps to an earlier stop.
2. A tap after midnight stays with the service day of its trip.
3. Someone who boards during a layover is on the departing trip.
4. Every tap that I send gets exactly one result, in the order that I sent them, whatever else is in the batch.
5. A match is only called observed if the log has the doors open at that stop at that time.
6. A reader's known clock error is taken out before matching, and that never puts two of its taps in the wrong order.
7. The checks that the server suggests always load beside those it has, and then take exactly ERROR off each of those taps.
8. After a reload, answers are those of a server started with those checks. A failed reload changes no answer.
9. Each request is answered wholly by the old checks or wholly by the new.
10. Only a reload changes an answer, and the server never writes to the data folder.
11. No tap is put at a stop where nobody may board, if its trip has a stop where riders may.
12. `pickup_type` never changes a tap's service day or trip, or whether it's matched.
13. If a tap would get a stop where riders may board without `pickup_type`, it has the same answer with it.

## Other rules
- An opening can be at a stop if it's within 75 m, and the bus is no more than 30 minutes early or four hours late. A bus outside that window may be put on another of its trips.
- A bus leaves on time if its doors close at a trip's first stop within two minutes of the departure, and the next opening elsewhere is at a later stop of that trip and begins within two minutes of when it's due there. An opening with no fix doesn't count as elsewhere. Then neither opening is put on an earlier trip.
- That doesn't apply if the bus was already as late as the earlier trip would make it, or within ten minutes of that, when its doors last closed at a stop before that first stop. A delay that only appears by leaving openings out is no excuse, and getting in early doesn't count against a bus in deciding which trips it drove.
- The 75 m holds at a large terminal too. A bus that lays over further from its stop is placed by time alone, and its taps are inferred.
- Doors that open again at the same stop count once in working out the bus's route, unless the bus has pulled up nearer to its trip's next stop. So a garage beside a stop doesn't outweigh a trip, however often the bus is moved there.
- An opening that lies wholly within another at the same stop changes no answer. It counts as at the same stop if it has no fix, or if it's near no stop and within 75 m of the other. But once the doors have opened elsewhere, the longer one is taken for a stuck door, and later ones count.
- An opening that can't be aligned, such as one with no fix, is put at the stop where the rest of the log has the bus when the doors open. The bus stays there until they close, and its taps are inferred.
- Such an opening is at the end of the trip instead, and may begin the layover, if the doors are mostly open after the bus should be halfway from its last stop but one. That can make the bus early by up to ten minutes or half the trip, whichever is less.
- But one of two minutes or less, with no fix or near none of the trip's stops, stays on the arriving trip if the doors next open at the layover's terminal after half to twice the timetable's running time from the last stop but one. That's counted from when its doors close, with the ends included. The terminal is the arriving trip's last stop or the departing trip's first.
- Any such short openings just before it stay on the arriving trip too. None of them does if an earlier opening has begun the layover, by being at the terminal or by lasting over two minutes (rule 3).
- Where a layover follows, an opening belongs to it, and not to a middle stop of the arriving trip, if it's within 75 m of that trip's last stop, lasts over two minutes and closes no earlier than the trip is due in, and no later opening on that trip is over 75 m from its last stop. An opening with no fix doesn't count as near or far. The trip's later openings go to the layover too, and an opening at its first stop stays there.
- For that rule, an opening that's near no stop is on the arriving trip if its time puts it at a middle stop, and either the next trip isn't due out yet or the bus is seen again on the arriving trip or at the terminal.
- If the next opening is on the same trip and within ten minutes, the stops in between were skipped, and a tap on the way goes to the stop where the doors last opened.
- Where the log is silent, the last stop with open doors keeps taps for two minutes. After that a tap goes to the nearest stop, going by the timetable and the delay at the openings on each side.
- Where the log has no opening for a layover, the arriving trip's last opening keeps taps only for the timetable's running time from its stop to the last stop, counted from when its doors close. That's at least 30 seconds and at most two minutes. Either way, a later opening cuts the time short.
- A bus with no openings runs to the timetable, apart from any delay that its previous trip's layover didn't take up.
- A bus that's entering service takes taps from 30 minutes before its departure, or from an earlier opening at its first stop.
- A bus that's leaving service takes taps at its last stop until two minutes after its doors close there, or for 30 minutes if they weren't seen to open. Either ends sooner if it's time to board its next trip, even with the doors still open.
- Once such a bus's doors have opened at its last stop, and then all been shut for over 30 minutes, no later opening there counts for that trip. One can still begin its next trip.
- A layover is up to two hours long by the timetable. In a longer gap, such as between the peaks, the bus leaves service and enters it again.
- A layover can join two service days, and a tap in it has the departing trip's day.
- A vehicle's trips are driven in order of departure, even if they overlap. A repeated assignment counts once.
- Assignments alone say what ran. GTFS calendars and frequencies aren't read.
- A stop without times in stop_times.txt is spaced evenly between its timed neighbours.
- The rules above take no notice of `pickup_type`. A tap is moved off a stop where nobody may board only after they've given it one. So if a trip's first stop takes no riders, its layover's taps get the first that does.
- A tap that's moved is observed or inferred by its new stop alone (rule 5). Open doors at the stop that it was moved from don't count, even if that's another pass of the same stop.
- A reader's error drifts evenly between checks, and is steady before the first and after the last. A reader with no checks is taken to be right, and so are the door log's times.
- Checks with the same vehicle, instant and error count once, however the time is written. Two that disagree about one instant stop the server.
- Otherwise, one reader's checks have to move forward by both the true clock and its own. So enter a clock that was set back as two checks that are further apart than the jump.
- In a `clock` request, a vehicle's taps in the same second count once, however their times are written. A tap that's within two overlapping openings fits once.
- A `clock` request whose reply won't fit in a datagram gets `error,ID,too_many_taps,100`, which asks for a smaller batch. That takes a request of nearly 65,507 bytes that's almost all vehicle names, which the reply repeats.
- Checks that clocks.csv can't hold wouldn't load, so they're a `conflict`. That's a time outside the years 0 to 9999 in UTC, or an error of over about 68 years.
- A reload's COUNT includes the checks of vehicles that have no assignments.
- Reloads that overlap take turns, and each reads the file in its turn. So a slow one never brings back older checks.
- Times in the data files are written as a tap's are, and need an offset in an hour that the clocks skip or repeat. Fractions of a second are dropped.
- A tap with no offset in the hour that the clocks repeat is `ambiguous_time`, whatever the door log says.
- A trip, stop or vehicle id in the data files is 1 to 128 bytes long.
- One bad record stops the server from starting, so that no answer rests on partial records.
- So does a trip that has two buses on one service day, since a later tap on the rear one would map to an earlier stop. A bus that's swapped mid-trip can't be described.
- Anyone who can reach the port may ask, and may reload. A tap holds nothing about the rider.
