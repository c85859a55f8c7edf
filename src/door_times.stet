// When a vehicle's doors were open, wherever it was and whether or not it was in service.
import ./evidence
import ./instant { Instant, Reading }
import ./opening { Opening }
import ./reader_clock { ClockError }

// Both ends are included.
data Span { opened: Instant, closed: Instant }

// Openings that overlap are joined, so that no tap is counted twice.
pub type DoorTimes { spans: List<Span> }
  claim are_apart(@spans)

spec fn are_apart(spans: [Span]) -> Bool {
  every i in 0..spans.size {
    spans[i].opened <= spans[i].closed and every j in 0..i { spans[j].closed < spans[i].opened }
  }
}

spec fn cover(spans: [Span], at: Int) -> Bool {
  any span in spans { span.opened <= at <= span.closed }
}

pub spec fn DoorTimes.are_open(self, at: Int) -> Bool { cover(@spans, at) }

pub spec fn DoorTimes.are_those_of(self, openings: [Opening]) -> Bool {
  every at: Int {
    @are_open(at) == any each in openings { each.opened <= at <= each.closed }
  }
}

pub fn DoorTimes.new(openings: [Opening]) -> DoorTimes {
  proved require evidence.is_in_order(openings)
  claim result.are_those_of(openings)

  var spans = List<Span>()
  spans.reserve(openings.size)
  for done, opening in openings {
    invariant if spans.last() is some(last) {
      done > 0 and last.opened <= openings[done - 1].opened
    }

    // The spans cover just the seconds that the openings so far do.
    invariant every at: Int {
      cover(spans, at) == any i in 0..done { openings[i].opened <= at <= openings[i].closed }
    }

    if edit spans.last() is some(last) and opening.opened <= last.closed {
      last.closed = max(last.closed, opening.closed)
    } else {
      spans.push(Span { opened: opening.opened, closed: opening.closed })
    }
  }

  DoorTimes { spans }
}

// How many of the taps were made with the doors open, if the reader had that error.
pub spec fn DoorTimes.fit(self, taps: [Reading], error: Int) -> Int {
  taps.count(shown => @are_open(shown - error))
}

// `counts` has an item for each second, going back from `latest`. Adds 1 where the doors were open.
fn DoorTimes.tally(self, edit counts: [Int], latest: Instant) {
  claim every i in 0..counts.size {
    counts[i] == (old counts)[i] + if @are_open(latest - i) { 1 } else { 0 }
  }

  earliest = latest - counts.size + 1
  for next in @spans.partition_point(span => span.closed < earliest)..@spans.size {
    invariant every i in 0..counts.size {
      is_counted = any j in 0..next { @spans[j].opened <= latest - i <= @spans[j].closed }
      counts[i] == (old counts)[i] + if is_counted { 1 } else { 0 }
    }

    span = @spans[next]
    if span.opened > latest { break }
    first = latest - min(span.closed, latest)
    spec before = counts
    for back in first..latest - max(span.opened, earliest) + 1 {
      invariant every i in 0..counts.size {
        counts[i] == before[i] + if first <= i < back { 1 } else { 0 }
      }

      counts[back] += 1
    }
  }
}

// Returns the fit of each error from `lowest` to `highest`.
pub fn DoorTimes.fits(self, taps: [Reading], lowest: ClockError, highest: ClockError) -> List<Int> {
  require lowest <= highest
  claim result.size == highest - lowest + 1
  claim every i in 0..result.size { result[i] == @fit(taps, lowest + i) }

  var fits = List.filled(highest - lowest + 1, 0)
  for done, shown in taps {
    invariant every i in 0..fits.size { fits[i] == @fit(taps[..done], lowest + i) }

    @tally(edit fits, shown - lowest)
  }

  fits
}
