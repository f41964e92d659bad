// A tree of travel times, and the search through it for the cell that fits an event best.
//
// Each region knows the span of its times to each station. That bounds the misfit of all its cells,
// so the search passes over most regions without looking inside.
import ./grid { Cell }
import ./misfit { Pick, Span, Starts }

pub const tile_side = 4
pub const tile_size = tile_side * tile_side * tile_side

// A cube of cells. `times[station]` is in the grid's order.
pub data Tile { corner: Cell, times: List<[u32; tile_size]> }

pub type Region { spans: List<Span>, contents: Contents }

type Contents = tile(Tile) | parts(List<Region>)

pub data Fit { cell: Cell, misfit: i128, starts: Starts }

pub simd fn Region.of_tile(take tile: Tile) -> Region {
  spans = tile.times.map(times => {
    var earliest = times[0], latest = times[0]
    for time in times {
      (earliest, latest) = (min(earliest, time), max(latest, time))
    }

    Span { earliest, latest }
  })

  Region { spans, contents: :tile(tile) }
}

pub fn Region.of_parts(take parts: List<Region>) -> Region {
  require parts.size > 0

  var spans = copy parts[0].spans
  for part in parts {
    for station, edit span in spans {
      span.earliest = min(span.earliest, part.spans[station].earliest)
      span.latest = max(span.latest, part.spans[station].latest)
    }
  }

  Region { spans, contents: :parts(parts) }
}

// Returns the cell with the smallest misfit. Of equals, it's the first in the grid's order.
pub fn Region.best_fit(self, picks: [Pick]) -> Fit {
  require picks.size > 0

  var best: Fit? = none
  @search(picks, edit best)
  best else panic("a region has at least one cell")
}

fn Region.search(self, picks: [Pick], edit best: Fit?) {
  match @contents {
    :tile(tile) => for i in 0..tile_size {
      fit = tile.fit(picks, i)
      if beats(fit, best) { best = fit }
    }
    :parts(parts) => {
      // The likeliest part goes first, since a good fit rules more of the others out.
      bounds = parts.map(part => misfit.lower_bound(picks, part.spans))
      for k in List.filled_by(parts.size, k => k).sorted_by(k => bounds[k]) {
        if best is some(fit) and fit.misfit < bounds[k] { continue }
        parts[k].search(picks, edit best)
      }
    }
  }
}

inline fn Tile.fit(self, picks: [Pick], i: Size) -> Fit {
  starts = misfit.starts_of(picks, station => @times[station][i])
  Fit { cell: cell_in_tile(@corner, i), misfit: starts.misfit(), starts }
}

pub inline fn cell_in_tile(corner: Cell, i: Size) -> Cell {
  Cell {
    x: corner.x + i % tile_side,
    y: corner.y + i / tile_side % tile_side,
    z: corner.z + i / (tile_side * tile_side),
  }
}

inline fn beats(fit: Fit, best: Fit?) -> Bool {
  other = best else return true
  if fit.misfit != other.misfit { return fit.misfit < other.misfit }
  (fit.cell.z, fit.cell.y, fit.cell.x) < (other.cell.z, other.cell.y, other.cell.x)
}
