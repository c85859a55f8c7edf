// Fits more openings in between those that already have calls, without making the bus go back.
import ./call { Call, moves_forward }

// Where an opening can go without putting those on each side out of order. None is no limit.
pub data Room { first: Call?, last: Call? }

pub fn Room.has(self, call: Call) -> Bool { (@first else call) <= call <= (@last else call) }

fn Room.nearest(self, call: Call) -> Call {
  if @last is some(last) and last < call { return last }
  if @first is some(first) and call < first { first } else { call }
}

pub fn rooms_in(calls: [Call?]) -> List<Room> {
  claim result.size == calls.size
  claim every i, room in result {
    if room.last is some(last) {
      any next in i + 1..calls.size {
        calls[next] == last and every j in i + 1..next { calls[j] is none }
      }
    } else {
      every j in i + 1..calls.size { calls[j] is none }
    }
  }

  var rooms = List.filled(calls.size, Room { first: none, last: none })
  for i in 1..rooms.size { rooms[i].first = calls[i - 1] else rooms[i - 1].first }
  for i in reverse 1..rooms.size { rooms[i - 1].last = calls[i] else rooms[i].last }
  rooms
}

// An opening keeps its own call. If it only has a guess, it gets one of the calls or the guesses.
spec fn is_filled_from(call: Call?, index: Size, calls: [Call?], guesses: [Call?]) -> Bool {
  index < calls.size == guesses.size
    and if calls[index] is none and guesses[index] is not none {
      call is not none and (calls.has(call) or guesses.has(call))
    } else {
      call == calls[index]
    }
}

// Puts each opening that has no call at its guess, or as near to that as keeps the bus in order.
pub fn fill_in(calls: [Call?], guesses: [Call?]) -> List<Call?> {
  require guesses.size == calls.size
  proved require moves_forward(calls)
  claim result.size == calls.size and moves_forward(result)
  claim every i, call in result { is_filled_from(call, i, calls, guesses) }

  var filled = List<Call?>(), reached: Call? = none
  for index, room in rooms_in(calls) {
    invariant if reached is some(last) {
      filled.has(last) and every j in index..calls.size {
        if calls[j] is some(later) { not later.is_before(last) }
      }
    }

    invariant every done in filled {
      if done is some(earlier) { reached is some(last) and not last.is_before(earlier) }
    }

    call =
      calls[index] else guesses[index].map(guess => Room { ..room, first: reached }.nearest(guess))
    filled.push(call)
    reached = call else reached
  }

  filled
}
