import ./buses { Pause, Scatter, Street, bus_with, timeline_of, varied_day }
import ./instant { part_way }
import ./town { assigned, at, doors, place_along, tap }

test "a second door doesn't send slow tappers to a stop that was skipped" {
  log = doors("{each("A", "?")} 7:45-8:00, A 7:45:05-7:45:20, C 8:02")
  bus = timeline_of([assigned("n", "A 8:00, B 8:01, C 8:02, D 8:03")], log)
  expect tap(bus, "8:00:40") == "n A1 inferred"
}

test "an opening within another still counts if it shows more of where the bus was" {
  expect tap(bus_with("{each("?", "B+80", "A")} 8:03-8:06, B+70 8:04"), "8:04:10")
    == "north B2 observed"

  // The door is stuck, and the bus comes back to the stop where that happened.
  expect tap(bus_with("B 8:04-12:00, E 8:16, B 8:38"), "8:38:10") == "south B4 observed"
}

type Percent = Int where 0 <= it <= 100

// Its fix may be anywhere that's at the same stop. One that's none has no fix.
data SecondDoor { from: Percent, to: Percent, fix: Scatter? }

test "whatever the log says, an opening within another at the same stop changes no answer" (
  entries: [(Street, Pause, Pause); 8],
  fixes: [Scatter?; 8],
  second_doors: [[SecondDoor?; 2]; 8],
) {
  var log = List<Opening>(), more = List<Opening>(), now = at("7:40")
  for i, (street, pause, dwell) in entries {
    opened = now + pause / 2 + 1
    now = opened + dwell / 2
    place = fixes[i].map(meters => place_along(500 * street + meters))
    log.push(Opening { opened, closed: now, place })
    for found in second_doors[i] {
      door = found else continue
      more.push(Opening {
        opened: part_way(opened, now, min(door.from, door.to), 100),
        closed: part_way(opened, now, max(door.from, door.to), 100),
        place: if street == 5 or place is none {
          place
        } else {
          door.fix.map(meters => place_along(500 * street + meters))
        },
      })
    }
  }

  both = (log + more).sorted_by(each => (each.opened, each.closed))
  (alone, bus) = (timeline_of(varied_day(), log), timeline_of(varied_day(), both))
  for time in at("7:00")..at("12:00") by 13 { expect bus.match_at(time) == alone.match_at(time) }
}
