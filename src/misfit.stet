// How badly a cell explains an event's arrivals.
//
// An arrival less the travel time from a cell is when the event would have had to begin there. Call
// that a start. At the true cell the starts agree, so the misfit measures their spread: it's the
// sum of their squared distances from their mean, times their count so that it's a whole number.
part proofs/misfit

// A station's arrival time, in ticks after the event's first arrival.
pub data Pick { station: Size, time: u32 }

// Some cells' travel times to one station are all in this range.
pub data Span { earliest: u32, latest: u32 }

// The definitions that claims use. `times` has one cell's travel time to each station.
pub spec fn start_of(pick: Pick, times: [u32]) -> Int {
  pick.time - (times.get(pick.station) else 0)
}

pub spec fn total_of(picks: [Pick], times: [u32]) -> Int {
  picks.sum(pick => start_of(pick, times))
}

pub spec fn squares_of(picks: [Pick], times: [u32]) -> Int {
  picks.sum(pick => start_of(pick, times) * start_of(pick, times))
}

pub spec fn misfit_of(picks: [Pick], times: [u32]) -> Int {
  picks.size * squares_of(picks, times) - total_of(picks, times) * total_of(picks, times)
}

pub spec fn is_within(times: [u32], spans: [Span]) -> Bool {
  times.size >= spans.size
    and every station, span in spans { span.earliest <= times[station] <= span.latest }
}

// The sums that a cell's misfit and origin time come from.
pub data Starts { count: Size = 0, total: Int = 0, squares: i128 = 0 }

pub fn Starts.misfit(self) -> i128 { @count * @squares - i128(@total) * @total }

// Returns the misfit that a cell would have if its times were in the middle of the spans.
pub fn at_middle(picks: [Pick], spans: [Span]) -> i128 {
  var total = 0, squares: i128 = 0
  for pick in picks {
    span = spans[pick.station]
    start = pick.time - (Int(span.earliest) + span.latest) / 2
    total += start
    squares += i128(start) * start
  }

  Starts { count: picks.size, total, squares }.misfit()
}

// Returns a number that's no more than the misfit of any cell whose times are within the spans.
//
// Each start is in a range. Take a pivot among them, and let each range's gap be how far it lies
// from the pivot. The misfit is convex, so it's never below its tangent at the gaps, and the least
// value of that tangent is easy to find. If every span is one time, this is the misfit itself.
pub fn lower_bound(picks: [Pick], spans: [Span]) -> i128 {
  require picks.size > 0
  claim every times: List<u32> {
    if is_within(times, spans) { result <= misfit_of(picks, times) }
  }

  var least_total = 0, greatest_total = 0
  for at, pick in picks {
    invariant every earlier in picks[..at] { earlier.station < spans.size }
    invariant least_total == picks[..at].sum(each => least_start(each, spans))
    invariant greatest_total == picks[..at].sum(each => greatest_start(each, spans))

    least_total += Int(pick.time) - spans[pick.station].latest
    greatest_total += Int(pick.time) - spans[pick.station].earliest
  }

  pivot = (least_total + greatest_total) / (2 * picks.size)
  var gaps = 0, squares: i128 = 0
  for at, pick in picks {
    invariant gaps == gaps_of(picks[..at], spans, pivot)
    invariant squares == gap_squares_of(picks[..at], spans, pivot)

    span = spans[pick.station]
    gap = max(pick.time - pivot - span.latest, min(pick.time - pivot - span.earliest, 0))
    gaps += gap
    squares += i128(gap) * gap
  }

  worst_total = (if gaps > 0 { greatest_total } else { least_total }) - picks.size * pivot
  prove every times: List<u32> {
    if is_within(times, spans) {
      picks.size * squares + gaps * (gaps - 2 * worst_total) <= misfit_of(picks, times)
    }
  } by {
    above_tangent(picks, spans, times, pivot, worst_total)
  }

  picks.size * squares + i128(gaps) * (gaps - 2 * worst_total)
}
