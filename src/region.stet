// A tree of travel times, and the search through it for the cell that fits an event best.
//
// Each region knows the span of its times to each station. That bounds the misfit of all its cells,
// so the search passes over most regions without looking inside.
import ./grid { Cell }
import ./misfit { Pick, Span, Starts }

part proofs/region

pub const tile_side = 4
pub const tile_size = tile_side * tile_side * tile_side

// A cube of cells. `times[station]` is in the grid's order.
pub data Tile { corner: Cell, times: List<[u32; tile_size]> }

pub type Region { spans: List<Span>, contents: Contents }
  // The spans cover every cell that's in the region.
  claim every tile: Tile {
    if holds(@contents, tile) { covers(@spans, tile) }
  }

type Contents = tile(Tile) | parts(List<Region>)

pub data Fit { cell: Cell, misfit: i128, starts: Starts }

spec fn holds(contents: Contents, tile: Tile) -> Bool {
  match contents {
    :tile(own) => own == tile
    :parts(parts) => any part in parts { holds(part.contents, tile) }
  }
}

pub spec fn Region.has(self, tile: Tile) -> Bool { holds(@contents, tile) }

// The travel times of the tile's cell i.
pub spec fn Tile.times_at(self, i: Int) -> [u32] { @times.map(times => times.get(i) else 0) }

spec fn covers(spans: [Span], tile: Tile) -> Bool {
  tile.times.size >= spans.size and every station, span in spans {
    every time in tile.times[station] { span.earliest <= time <= span.latest }
  }
}

// The fit is that of one of the tile's cells.
pub spec fn Fit.is_from(self, tile: Tile, picks: [Pick]) -> Bool {
  any i in 0..tile_size {
    (@cell.x, @cell.y, @cell.z)
        == (tile.corner.x + i % 4, tile.corner.y + i / 4 % 4, tile.corner.z + i / 16)
      and @misfit == misfit.misfit_of(picks, tile.times_at(i))
  }
}

// None of the tile's cells has a smaller misfit.
pub spec fn Fit.is_unbeaten_in(self, tile: Tile, picks: [Pick]) -> Bool {
  every i in 0..tile_size { @misfit <= misfit.misfit_of(picks, tile.times_at(i)) }
}

pub simd fn Region.of_tile(take tile: Tile) -> Region {
  claim every other: Tile { result.has(other) == (other == old tile) }

  spans = tile.times.map(times => {
    var earliest = times[0], latest = times[0]
    for time in times {
      (earliest, latest) = (min(earliest, time), max(latest, time))
    }

    Span { earliest, latest }
  })

  Region { spans, contents: :tile(tile) }
}

inline fn span_of(times: [u32; tile_size]) -> Span {
  claim every time in times { result.earliest <= time <= result.latest }

  var earliest = times[0], latest = times[0]
  for time in times {
    (earliest, latest) = (min(earliest, time), max(latest, time))
  }

  Span { earliest, latest }
}

pub fn Region.of_parts(take parts: List<Region>) -> Region {
  require parts.size > 0
  claim every tile: Tile {
    result.has(tile) == any part in old parts { part.has(tile) }
  }

  spans = List.filled_by(parts[0].spans.size, station => joined_span(parts, station))
  Region { spans, contents: :parts(parts) }
}

fn joined_span(parts: [Region], station: Size) -> Span {
  claim every part in parts {
    station < part.spans.size
      and result.earliest <= part.spans[station].earliest
      and result.latest >= part.spans[station].latest
  }

  var span = parts[0].spans[station]
  for part in parts {
    span.earliest = min(span.earliest, part.spans[station].earliest)
    span.latest = max(span.latest, part.spans[station].latest)
  }

  span
}

// Returns the cell with the smallest misfit. Of equals, it's the first in the grid's order.
pub fn Region.best_fit(self, picks: [Pick]) -> Fit {
  require picks.size > 0
  claim any tile: Tile { @has(tile) and result.is_from(tile, picks) }
  claim every tile: Tile {
    if @has(tile) { result.is_unbeaten_in(tile, picks) }
  }

  var best: Fit? = none
  @search(picks, edit best)
  best else panic("a region has at least one cell")
}

fn Region.search(self, picks: [Pick], edit best: Fit?) {
  claim is_no_worse(best, old best) and has_searched(best, self, picks)
  claim best == old best or was_found_in(best, self, picks)

  match @contents {
    :tile(tile) => tile.search(picks, edit best)
    :parts(parts) => {
      order = likeliest_first(parts, picks)
      for at, k in order {
        invariant best == old best or was_found_in(best, self, picks)
        invariant every done in order[..at] { has_searched(best, parts[done], picks) }

        if best is some(fit) and fit.misfit < misfit.lower_bound(picks, parts[k].spans) {
          proof bound_rules_out(parts[k], picks, fit)
          continue
        }

        parts[k].search(picks, edit best)
      }
    }
  }
}

// The order doesn't change the answer, but the sooner a good fit is found, the more it rules out.
fn likeliest_first(parts: [Region], picks: [Pick]) -> List<Size> {
  claim every k in 0..parts.size { result.has(k) }
  claim every k in result { k < parts.size }

  for part in parts {
    for pick in picks { part.spans.prefetch(pick.station) }
  }

  guesses = parts.map(part => misfit.at_middle(picks, part.spans))
  List.filled_by(parts.size, k => Size(k)).sorted_by(k => guesses[k])
}

fn Tile.search(self, picks: [Pick], edit best: Fit?) {
  claim is_no_worse(best, old best)
  claim best is some(fit) and fit.is_unbeaten_in(self, picks)
  claim best == old best or (best is some(fit) and fit.is_from(self, picks))

  sums = @sums(picks)
  for i in 0..tile_size {
    invariant every j in 0..i {
      best is some(fit) and fit.misfit <= misfit.misfit_of(picks, @times_at(j))
    }

    starts = Starts {
      count: picks.size,
      total: sums.totals[i],
      squares: i128(sums.high_squares[i]) * (1 << 32) + sums.low_squares[i],
    }

    fit = Fit { cell: cell_in_tile(@corner, i), misfit: starts.misfit(), starts }
    if beats(fit, best) { best = fit }
  }
}

// Vector lanes have only 64 bits, so the two halves of each square are added up separately.
type Sums {
  totals: [Int; tile_size] = [0; tile_size],
  high_squares: [u64; tile_size] = [0; tile_size],
  low_squares: [u64; tile_size] = [0; tile_size],
}

simd fn Tile.sums(self, picks: [Pick]) -> Sums {
  require picks.size <= 1 << 30  // So none of the sums can wrap.
  claim every i in 0..tile_size { result.are_right(self, picks, i) }

  for pick in picks {
    for i in 0..tile_size by 16 { @times[pick.station].prefetch(i) }
  }

  var sums = Sums {}
  for at, pick in picks {
    invariant every i in 0..tile_size { sums.are_right(self, picks[..at], i) }

    times = @times[pick.station]
    for i in 0..tile_size {
      distance = max(pick.time, times[i]) - min(pick.time, times[i])
      square = u64(distance) * u64(distance)
      sums.totals[i] = sums.totals[i] +% (Int(pick.time) - times[i])
      sums.high_squares[i] = sums.high_squares[i] +% (square >> 32)
      sums.low_squares[i] = sums.low_squares[i] +% (square & 0xffff_ffff)
    }
  }

  sums
}

pub inline fn cell_in_tile(corner: Cell, i: Size) -> Cell {
  Cell {
    x: corner.x + i % tile_side,
    y: corner.y + i / tile_side % tile_side,
    z: corner.z + i / (tile_side * tile_side),
  }
}

inline fn beats(fit: Fit, best: Fit?) -> Bool {
  other = best else return true
  if fit.misfit != other.misfit { return fit.misfit < other.misfit }
  (fit.cell.z, fit.cell.y, fit.cell.x) < (other.cell.z, other.cell.y, other.cell.x)
}
