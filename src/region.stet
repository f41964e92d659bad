// A tree of travel times, and the search through it for the cell that fits an event best.
//
// Each region knows the span of its times to each station. That bounds the misfit of all its cells,
// so the search passes over most regions without looking inside.
import ./grid { Cell }
import ./misfit { Pick, Span, Starts }

pub const tile_side = 4
pub const tile_size = tile_side * tile_side * tile_side

// A cube of cells. `times[station]` is in the grid's order.
pub data Tile { corner: Cell, times: List<[u32; tile_size]> }

pub type Region { spans: List<Span>, contents: Contents }

type Contents = tile(Tile) | parts(List<Region>)

pub data Fit { cell: Cell, misfit: i128, starts: Starts }

pub simd fn Region.of_tile(take tile: Tile) -> Region {
  spans = tile.times.map(times => {
    var earliest = times[0], latest = times[0]
    for time in times {
      (earliest, latest) = (min(earliest, time), max(latest, time))
    }

    Span { earliest, latest }
  })

  Region { spans, contents: :tile(tile) }
}

pub fn Region.of_parts(take parts: List<Region>) -> Region {
  require parts.size > 0

  var spans = copy parts[0].spans
  for part in parts {
    for station, edit span in spans {
      span.earliest = min(span.earliest, part.spans[station].earliest)
      span.latest = max(span.latest, part.spans[station].latest)
    }
  }

  Region { spans, contents: :parts(parts) }
}

// Returns the cell with the smallest misfit. Of equals, it's the first in the grid's order.
pub fn Region.best_fit(self, picks: [Pick]) -> Fit {
  require picks.size > 0

  var best: Fit? = none
  @search(picks, edit best)
  best else panic("a region has at least one cell")
}

fn Region.search(self, picks: [Pick], edit best: Fit?) {
  match @contents {
    :tile(tile) => tile.search(picks, edit best)
    :parts(parts) => for k in likeliest_first(parts, picks) {
      if best is some(fit) and fit.misfit < misfit.lower_bound(picks, parts[k].spans) { continue }
      parts[k].search(picks, edit best)
    }
  }
}

// The order doesn't change the answer, but the sooner a good fit is found, the more it rules out.
fn likeliest_first(parts: [Region], picks: [Pick]) -> List<Size> {
  for part in parts {
    for pick in picks { part.spans.prefetch(pick.station) }
  }

  guesses = parts.map(part => misfit.at_middle(picks, part.spans))
  List.filled_by(parts.size, k => Size(k)).sorted_by(k => guesses[k])
}

fn Tile.search(self, picks: [Pick], edit best: Fit?) {
  sums = @sums(picks)
  for i in 0..tile_size {
    starts = Starts {
      count: picks.size,
      total: sums.totals[i],
      squares: i128(sums.high_squares[i]) * (1 << 32) + sums.low_squares[i],
    }

    fit = Fit { cell: cell_in_tile(@corner, i), misfit: starts.misfit(), starts }
    if beats(fit, best) { best = fit }
  }
}

// Vector lanes have only 64 bits, so the two halves of each square are added up separately.
type Sums {
  totals: [Int; tile_size] = [0; tile_size],
  high_squares: [u64; tile_size] = [0; tile_size],
  low_squares: [u64; tile_size] = [0; tile_size],
}

simd fn Tile.sums(self, picks: [Pick]) -> Sums {
  require picks.size <= 1 << 30  // So none of the sums can wrap.

  for pick in picks {
    for i in 0..tile_size by 16 { @times[pick.station].prefetch(i) }
  }

  var sums = Sums {}
  for pick in picks {
    times = @times[pick.station]
    for i in 0..tile_size {
      distance = max(pick.time, times[i]) - min(pick.time, times[i])
      square = u64(distance) * u64(distance)
      sums.totals[i] = sums.totals[i] +% (Int(pick.time) - times[i])
      sums.high_squares[i] = sums.high_squares[i] +% (square >> 32)
      sums.low_squares[i] = sums.low_squares[i] +% (square & 0xffff_ffff)
    }
  }

  sums
}

pub inline fn cell_in_tile(corner: Cell, i: Size) -> Cell {
  Cell {
    x: corner.x + i % tile_side,
    y: corner.y + i / tile_side % tile_side,
    z: corner.z + i / (tile_side * tile_side),
  }
}

inline fn beats(fit: Fit, best: Fit?) -> Bool {
  other = best else return true
  if fit.misfit != other.misfit { return fit.misfit < other.misfit }
  (fit.cell.z, fit.cell.y, fit.cell.x) < (other.cell.z, other.cell.y, other.cell.x)
}
