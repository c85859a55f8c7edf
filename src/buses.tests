// Buses that the tests of several modules share. They drive in the town of town.tests.
import ./align { align }
import ./assignment { Assignment }
import ./estimate { build_timeline }
import ./instant { Instant, minute }
import ./locate { locate }
import ./opening { Opening }
import ./second_door
import ./timeline { Timeline }
import ./town { assigned, at, doors, place_along }

// What generated tests draw. A Street is a stop, counting from A, and Scatter is in meters. Times
// are in seconds, except for Minutes.
pub type Street = Int where 0 <= it <= 5  // The last is off the route.
pub type Pause = Int where 1 <= it <= 1500
pub type Dwell = Int where 0 <= it <= 200
pub type Minutes = Int where 0 <= it <= 120
pub type Offset = Int where -120 <= it <= 120
pub type Scatter = Int where -70 <= it <= 70

// Takes the same steps as loading a vehicle does.
pub fn timeline_of(assignments: [Assignment], log: [Opening]) -> Timeline {
  openings = second_door.leave_out(assignments, log)
  build_timeline(assignments, openings, locate(assignments, openings))
}

// Gives the trip and the stop's number for each opening in a log, or "-" if it's at none.
pub fn aligned(assignments: [Assignment], openings: [Opening]) -> Text {
  align(assignments, openings)
    .map(found => {
      call = found else return "-"
      "{assignments[call.run].trip.id}{call.stop + 1}"
    })
    .join(" ")
}

pub fn there_and_back() -> List<Assignment> {
  [
    assigned("north", "A 8:00, B 8:04, C 8:08, D 8:12"),
    assigned("south", "D 8:16, C 8:20, B 8:24, A 8:28"),
  ]
}

pub fn circuits() -> List<Assignment> {
  [
    assigned("x", "A 8:00, B 8:05, C 8:10, A 8:20"),
    assigned("y", "A 8:20, B 8:25, C 8:30, A 8:40"),
    assigned("z", "A 8:40, B 8:45, C 8:50, A 9:00"),
  ]
}

pub fn north() -> Assignment { assigned("north", "A 8:00, B 8:04, C 8:08, D 8:12, E 8:16") }

pub fn south() -> Assignment { assigned("south", "E 8:26, D 8:30, C 8:34, B 8:38, A 8:42") }

pub fn bus_with(log: Str) -> Timeline { timeline_of([north(), south()], doors(log)) }

pub const four_stops = "A 8:00, B 8:05, C 8:10, D 8:15"

// A bus that drives these stops to D, and leaves there again at 8:30.
pub fn bus_to_terminal(stops: Str, log: Str) -> Timeline {
  timeline_of([assigned("n", stops), assigned("s", "D 8:30, C 8:35, A 8:45")], doors(log))
}

pub table Route         | stops: Str {
  straight              | "A 7:00, B 7:05, C 7:10, D 7:15"
  with_loop             | "A 7:00, B 7:05, C 7:10, B 7:15, D 7:20"
  with_close_stops      | "A 7:00, B-80 7:05, B+80 7:10, D 7:15"
  ending_beside_a_stop  | "A 7:00, B 7:05, X 7:10, D 7:15"
  passing_its_last_stop | "A 7:00, B 7:05, D 7:10, C 7:15, D 7:20"
}

// A trip leaves every 30 minutes from 8:00, and is due at its stops after 0, 5, 10 and 25 minutes.
// They're all A, B, C, A on a circuit, and otherwise A, B, C, D and D, C, B, A by turns.
pub fn half_hourly(count: Size, is_circuit: Bool) -> List<Assignment> {
  List.filled_by(count, run => {
    stops = if is_circuit {
      "A 0:00, B 0:05, C 0:10, A 0:25"
    } else if run % 2 == 0 {
      "A 0:00, B 0:05, C 0:10, D 0:25"
    } else {
      "D 0:00, C 0:05, B 0:10, A 0:25"
    }

    Assignment { ..assigned("t{run + 1}", stops), origin: at("8:00") + run * 30 * minute }
  })
}

pub fn opening_at(given: Assignment, stop: Size, opened: Instant, closed: Instant) -> Opening {
  Opening { opened, closed, place: given.trip.stops[stop].place }
}

// It has a loop, trips that overlap, a long gap and a circuit.
pub fn varied_day() -> List<Assignment> {
  [
    assigned("1", "A 8:00, B 8:04, C 8:04, B 8:12, E 8:16"),
    assigned("2", "E 8:26, C 8:34, A 8:42"),
    assigned("3", "B 8:40, D 8:50"),
    assigned("4", "D 11:00, C 11:05, D 11:10"),
  ]
}

pub fn log_of(
  entries: [(Street, Pause, Dwell); 16],
  has_fix: [Bool; 16] = [true; 16],
) -> List<Opening> {
  var log = List<Opening>(), now = at("7:45")
  for index, (street, pause, dwell) in entries {
    log.push(Opening {
      opened: now + pause,
      closed: now + pause + dwell,
      place: if has_fix[index] { place_along(500 * street) } else { none },
    })

    now += pause + dwell
  }

  log
}
