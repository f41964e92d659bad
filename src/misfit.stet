// How badly a cell explains an event's arrivals.
//
// An arrival less the travel time from a cell is when the event would have had to begin there. Call
// that a start. At the true cell the starts agree, so the misfit measures their spread: it's the
// sum of their squared distances from their mean, times their count so that it's a whole number.
//
// The search's bounds and limits are on a cell's norm, which is the root of the sum of its squared
// residuals. It's in ticks, and puts cells in the same order as their misfits do.

// A station's arrival time, in ticks after the event's first arrival.
pub data Pick { station: u32, time: u32 }

pub inline fn latest(picks: [Pick]) -> u32 {
  var time: u32 = 0
  for pick in picks { time = max(time, pick.time) }
  time
}

// Takes a cell's misfit for `count` picks.
pub inline fn norm(misfit: i128, count: Size) -> F64 {
  // An Int gives the same float, and is quicker to convert.
  float = if Int.of(misfit) is some(small) { F64(small) } else { F64(misfit) }
  (float / F64(count)).sqrt()
}

// `index` is the cell's place in the grid's order, and `total` is the sum of its starts.
pub data Fit { misfit: i128, index: Size, total: Int }

// Of cells that fit equally well, the first in the grid's order wins.
pub inline fn Fit.beats(self, best: Fit?) -> Bool {
  other = best else return true
  if @misfit != other.misfit { @misfit < other.misfit } else { @index < other.index }
}

// The terms that claims use. Grids have each station's travel time to each cell, in the grid's
// order.
pub type Grids = List<List<u32>>

pub spec fn time_at(grids: Grids, station: Int, index: Int) -> u32 {
  times = grids.get(station) else return 0
  times.get(index) else 0
}

pub spec fn starts_at(grids: Grids, picks: [Pick], index: Int) -> [Int] {
  picks.map(pick => Int(pick.time) - time_at(grids, pick.station, index))
}

pub spec fn misfit_of(starts: [Int]) -> Int {
  starts.size * starts.sum(start => start * start) - starts.sum() * starts.sum()
}

// The misfit is least squares. At any origin time, the squared residuals times their count come to
// the misfit plus a square, which is 0 at the mean start.
pub proof fn is_least_squares(starts: [Int], origin: Int) {
  spec off_mean = starts.sum() - starts.size * origin
  claim starts.size * starts.sum(start => (start - origin) * (start - origin))
    == misfit_of(starts) + off_mean * off_mean

  squares_expand(starts, origin)
}

proof fn squares_expand(starts: [Int], origin: Int) {
  claim starts.sum(start => (start - origin) * (start - origin))
    == starts.sum(start => start * start)
      - 2 * origin * starts.sum()
      + starts.size * origin * origin
}

// The sums that a cell's misfit and origin time come from.
pub data Starts { count: Size = 0, total: Int = 0, squares: i128 = 0 }

pub fn Starts.misfit(self) -> i128 { @count * @squares - i128(@total) * @total }

// The other's starts have to be among these.
pub inline fn Starts.minus(self, other: Starts) -> Starts {
  Starts {
    count: @count - other.count,
    total: @total - other.total,
    squares: @squares - other.squares,
  }
}

// Works out one cell's sums, from its travel time to each station.
pub inline fn Starts.of(picks: [Pick], travel_time: fn(Size) -> u32) -> Starts {
  spec starts = picks.map(pick => Int(pick.time) - travel_time(pick.station))
  claim result.count == starts.size and result.total == starts.sum()
  claim result.squares == starts.sum(start => start * start)

  var total = 0, squares: i128 = 0
  for pick in picks {
    start = Int(pick.time) - travel_time(pick.station)
    total += start
    squares += i128(start) * start
  }

  Starts { count: picks.size, total, squares }
}
