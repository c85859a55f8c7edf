// What an analyst asks about a tap, and what they're told.
import time

// All that a fare reader records. The time is by the reader's own clock.
pub data Tap { vehicle: Text, time: Text }

// `observed` means that the door log has the doors open at that stop when the tap happened.
pub type Basis = observed | inferred

// `stop_sequence` is the timetable's, and tells apart the visits of a trip that loops.
pub data Match {
  basis: Basis,
  service_day: time.Date,
  trip_id: Text,
  stop_id: Text,
  stop_sequence: Int,
}

pub type Reason = bad_tap | skipped_time | ambiguous_time | unknown_vehicle | not_in_service

pub type Answer = matched(Match) | unmatched(Reason)
