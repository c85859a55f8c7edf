# Notes

## Open questions
SPEC.md is a short brief, so these were decided here.

- **Can one trip have two buses?** If it could, a later tap on the rear bus would map to an earlier stop. So the server refuses to start on assignments that give one trip of one service day to two vehicles. A bus that's swapped mid-trip can't be described. The alternative is to keep the order for each bus alone.
- **How long can a layover be?** Up to two hours by the timetable. In a longer gap, such as between the peaks, the bus is out of service, and a tap there is unmatched.
- **Was a stop with no opening skipped, or is the log incomplete?** The log is believed if the next opening is on the same trip and within ten minutes, and a tap in between goes to the stop where the doors last opened. That's right for slow tappers, and wrong for a log that often loses single openings. `max_silence` in src/estimate.stet sets it.
- **Slow tapper, or layover boarding?** If the log has lost the opening at a terminal, a tap within two minutes of the last logged opening stays on the arriving trip, as a slow tap. It may really be the departing trip's. A shorter `tapping_time` in src/estimate.stet would trade one mistake for the other.
- **Which hour is meant, on the night that the clocks go back?** Readers record no offset, so a tap in the repeated hour is `ambiguous_time` unless the analyst adds one. The alternative is to pick the hour in which that bus had its doors open, where only one fits.
- **Is 75 m enough at a large terminal?** A bus that lays over further than that from its stop is placed by time alone, and its taps are inferred. A wider limit would confuse more neighbouring stops.
- **Should one bad record stop the server?** It does, so that no answer rests on partial records. That includes a repeated clock check. The alternative is to refuse only that vehicle's taps.
- **Who may ask?** Anyone who can reach the port. There's no sign-in, and a tap holds nothing about the rider.

## Rules that must always hold
1. A later tap on one trip never maps to an earlier stop.
2. A tap after midnight stays with the service day of its trip.
3. Someone who boards during a layover is on the departing trip.
4. Every tap that I send gets exactly one result, in the order that I sent them, whatever else is in the batch.
5. A match is only called observed if the log has the doors open at that stop at that time.
6. A reader's known clock error is taken out before matching, and that never puts two of its taps in the wrong order.

## Other rules
- An opening can be at a stop if it's within 75 m, and the bus is no more than 30 minutes early or four hours late. A bus outside that window may be put on another of its trips.
- Doors that open again within 75 m of where they last did count once in working out the bus's route. So a garage beside a stop doesn't outweigh a trip.
- An opening that can't be aligned, such as one with no fix, is put at the stop where the rest of the log has the bus when the doors open. The bus stays there until they close, and its taps are inferred.
- Such an opening is at the end of the trip instead, and may begin the layover, if the doors are mostly open after the bus should be halfway from its last stop but one. That can make the bus early by up to ten minutes or half the trip, whichever is less.
- Where the log is silent, the last stop with open doors keeps taps for two minutes. After that a tap goes to the nearest stop, going by the timetable and the delay at the openings on each side.
- A bus with no openings runs to the timetable, apart from any delay that its previous trip's layover didn't take up.
- A bus that's entering service takes taps from 30 minutes before its departure, or from an earlier opening at its first stop.
- A bus that's leaving service takes taps at its last stop until two minutes after its doors close there, or for 30 minutes if they weren't seen to open. Either ends sooner if it's time to board its next trip, even with the doors still open.
- A layover can join two service days, and a tap in it has the departing trip's day.
- A vehicle's trips are driven in order of departure, even if they overlap. A repeated assignment counts once.
- Assignments alone say what ran. GTFS calendars and frequencies aren't read.
- A stop without times in stop_times.txt is spaced evenly between its timed neighbours.
- A reader's error drifts evenly between checks, and is steady before the first and after the last. A reader with no checks is taken to be right, and so are the door log's times.
- One reader's checks have to move forward by both the true clock and its own. So enter a clock that was set back as two checks that are further apart than the jump.
- Times in the data files are written as a tap's are, and need an offset in an hour that the clocks skip or repeat. Fractions of a second are dropped.
- A trip, stop or vehicle id in the data files is 1 to 128 bytes long.
