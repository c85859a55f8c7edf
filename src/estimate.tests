import ./town { assigned, at, describe }

fn north() -> Assignment { assigned("north", "A 8:00, B 8:04, C 8:08, D 8:12, E 8:16") }

fn south() -> Assignment { assigned("south", "E 8:26, D 8:30, C 8:34, B 8:38, A 8:42") }

fn Timeline.tap(self, time: Str) -> Text { describe(@match_at(at(time))) }

test "by the timetable alone, a tap goes to the nearest stop" {
  bus = timeline_of([north(), south()])
  expect bus.tap("7:29:59") == "out of service"
  expect bus.tap(each("7:30", "8:01:59")) == "north A1 inferred"
  expect bus.tap(each("8:02", "8:05:59")) == "north B2 inferred"
  expect bus.tap(each("8:10", "8:15:59")) == "north D4 inferred"
  expect bus.tap(each("8:16", "8:27:59")) == "south E1 inferred"
  expect bus.tap(each("8:42", "8:43:59")) == "south A5 inferred"
  expect bus.tap("8:44") == "out of service"
}

test "a trip that's due out before the bus is back runs late" {
  bus = timeline_of([north(), assigned("extra", "E 8:06, D 8:10, C 8:14")])
  expect bus.tap("8:15") == "north D4 inferred"
  expect bus.tap("8:17") == "extra E1 inferred"
  expect bus.tap("8:20") == "extra D2 inferred"
}
