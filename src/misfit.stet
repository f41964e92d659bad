// How badly a cell explains an event's arrivals.
//
// An arrival less the travel time from a cell is when the event would have had to begin there. Call
// that a start. At the true cell the starts agree, so the misfit measures their spread: it's the
// sum of their squared distances from their mean, times their count so that it's a whole number.

// A station's arrival time, in ticks after the event's first arrival.
pub data Pick { station: u32, time: u32 }

// The sums that a cell's misfit and origin time come from.
pub data Starts { count: Size = 0, total: Int = 0, squares: i128 = 0 }

pub fn Starts.misfit(self) -> i128 { @count * @squares - i128(@total) * @total }

// Works out one cell's sums, from its travel time to each station.
pub inline fn Starts.of(picks: [Pick], travel_time: fn(Size) -> u32) -> Starts {
  var total = 0, squares: i128 = 0
  for pick in picks {
    start = Int(pick.time) - travel_time(pick.station)
    total += start
    squares += i128(start) * start
  }

  Starts { count: picks.size, total, squares }
}
