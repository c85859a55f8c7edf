// When a vehicle's doors were open, wherever it was and whether or not it was in service.
import ./align { Opening }
import ./evidence
import ./instant { Instant, Reading }
import ./reader_clock { ClockError }

// Both ends are included.
data Span { opened: Instant, closed: Instant }

// Openings that overlap are joined, so that no tap is counted twice.
pub type DoorTimes { spans: List<Span> }
  claim are_apart(@spans)

spec fn are_apart(spans: [Span]) -> Bool {
  every i in 0..spans.size {
    spans[i].opened <= spans[i].closed and every j in 0..i { spans[j].closed < spans[i].opened }
  }
}

spec fn cover(spans: [Span], at: Int) -> Bool {
  any span in spans { span.opened <= at <= span.closed }
}

pub spec fn DoorTimes.are_open(self, at: Int) -> Bool { cover(@spans, at) }

pub spec fn DoorTimes.are_those_of(self, openings: [Opening]) -> Bool {
  every at: Int {
    @are_open(at) == any each in openings { each.opened <= at <= each.closed }
  }
}

pub fn DoorTimes.new(openings: [Opening]) -> DoorTimes {
  proved require evidence.is_in_order(openings)
  claim result.are_those_of(openings)

  var spans = List<Span>()
  spans.reserve(openings.size)
  for opening in openings {
    if edit spans.last() is some(last) and opening.opened <= last.closed {
      last.closed = max(last.closed, opening.closed)
    } else {
      spans.push(Span { opened: opening.opened, closed: opening.closed })
    }
  }

  DoorTimes { spans }
}

// How many of the taps were made with the doors open, if the reader had that error.
pub spec fn DoorTimes.fit(self, taps: [Reading], error: Int) -> Int {
  taps.count(shown => @are_open(shown - error))
}

// Returns the fit of each error from `lowest` to `highest`.
pub fn DoorTimes.fits(self, taps: [Reading], lowest: ClockError, highest: ClockError) -> List<Int> {
  require lowest <= highest
  claim result.size == highest - lowest + 1
  claim every i in 0..result.size { result[i] == @fit(taps, lowest + i) }

  var fits = List.filled(highest - lowest + 1, 0)
  for shown in taps {
    (earliest, latest) = (shown - highest, shown - lowest)
    for span in @spans[@spans.partition_point(span => span.closed < earliest)..] {
      if span.opened > latest { break }
      for at in max(span.opened, earliest)..=min(span.closed, latest) { fits[latest - at] += 1 }
    }
  }

  fits
}
