# Notes

## Open questions
SPEC.md is a short brief, so these were decided here.

- **Can one trip have two buses?** If it could, a later tap on the rear bus would map to an earlier stop. So the server refuses to start on assignments that give one trip of one service day to two vehicles. A bus that's swapped mid-trip can't be described.
- **How long can a layover be?** Up to two hours by the timetable. In a longer gap, such as between the peaks, the bus is out of service, and a tap there is unmatched.
- **Who may ask?** Anyone who can reach the port. There's no sign-in, and a tap holds nothing about the rider.

## Rules that must always hold
1. A later tap on one trip never maps to an earlier stop.
2. A tap after midnight stays with the service day of its trip.
3. Someone who boards during a layover is on the departing trip.
4. Every tap that I send gets exactly one result, in the order that I sent them, whatever else is in the batch.
5. A match is only called observed if the log has the doors open at that stop at that time.
6. A reader's known clock error is taken out before matching, and that never puts two of its taps in the wrong order.
