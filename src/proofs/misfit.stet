// Why `lower_bound` is one.
part of misfit

spec fn least_start(pick: Pick, spans: [Span]) -> Int {
  if spans.get(pick.station) is some(span) { pick.time - span.latest } else { 0 }
}

spec fn greatest_start(pick: Pick, spans: [Span]) -> Int {
  if spans.get(pick.station) is some(span) { pick.time - span.earliest } else { 0 }
}

spec fn gap_of(pick: Pick, spans: [Span], pivot: Int) -> Int {
  max(least_start(pick, spans) - pivot, min(greatest_start(pick, spans) - pivot, 0))
}

spec fn gaps_of(picks: [Pick], spans: [Span], pivot: Int) -> Int {
  picks.sum(pick => gap_of(pick, spans, pivot))
}

spec fn gap_squares_of(picks: [Pick], spans: [Span], pivot: Int) -> Int {
  picks.sum(pick => gap_of(pick, spans, pivot) * gap_of(pick, spans, pivot))
}

spec fn are_in_range(picks: [Pick], spans: [Span], times: [u32]) -> Bool {
  every pick in picks {
    least_start(pick, spans) <= start_of(pick, times) <= greatest_start(pick, spans)
  }
}

// A start is at least as far from the pivot as its gap is, and on the same side.
proof fn one_start(offset: Int, gap: Int, a: Int, b: Int) {
  require 0 <= gap <= offset or offset <= gap <= 0 or gap == 0
  claim a * a * (offset * offset - gap * gap) - 2 * a * b * (offset - gap) + b * b >= 0

  prove (a * (offset - gap) - b) * (a * (offset - gap) - b) >= 0
}

// The same, added up over the picks.
proof fn all_starts(picks: [Pick], spans: [Span], times: [u32], pivot: Int, a: Int, b: Int) {
  require are_in_range(picks, spans, times)
  claim a * a * (
    squares_of(picks, times) - 2 * pivot * total_of(picks, times) + picks.size * pivot * pivot
      - gap_squares_of(picks, spans, pivot)
  )
      - 2 * a * b * (total_of(picks, times) - picks.size * pivot - gaps_of(picks, spans, pivot))
      + picks.size * b * b
    >= 0

  if picks.last() is some(pick) {
    rest = picks[..picks.size - 1]
    start = start_of(pick, times)
    gap = gap_of(pick, spans, pivot)
    all_starts(rest, spans, times, pivot, a, b)
    one_start(start - pivot, gap, a, b)
  }
}

proof fn above_tangent(picks: [Pick], spans: [Span], times: [u32], pivot: Int, worst_total: Int) {
  require picks.size > 0, is_within(times, spans)
  require every pick in picks { pick.station < spans.size }
  require worst_total + picks.size * pivot
    == if gaps_of(picks, spans, pivot) > 0 {
      picks.sum(pick => greatest_start(pick, spans))
    } else {
      picks.sum(pick => least_start(pick, spans))
    }

  claim picks.size * gap_squares_of(picks, spans, pivot)
      + gaps_of(picks, spans, pivot) * (gaps_of(picks, spans, pivot) - 2 * worst_total)
    <= misfit_of(picks, times)

  n = picks.size
  gaps = gaps_of(picks, spans, pivot)
  offsets = total_of(picks, times) - n * pivot
  excess = squares_of(picks, times)
    - 2 * pivot * total_of(picks, times)
    + n * pivot * pivot
    - gap_squares_of(picks, spans, pivot)
  all_starts(picks, spans, times, pivot, n, offsets - gaps)

  // This is the Cauchy-Schwarz inequality, for how far each start lies beyond its gap.
  prove n * excess - (offsets - gaps) * (offsets - gaps) >= 0
  prove picks.sum(pick => least_start(pick, spans)) <= total_of(picks, times)
  prove total_of(picks, times) <= picks.sum(pick => greatest_start(pick, spans))
}
