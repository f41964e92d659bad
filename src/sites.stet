// How many stations heard an event. Those in one cell have the same times, so together they say no
// more about where it was than one does, and they count as one.
import ./events { Arrival }
import ./zeros { Zeros }

// A station's cell is the one where its time is 0. One that has no such cell counts on its own.
pub fn count(arrivals: [Arrival], station_zeros: [Zeros]) -> Size {
  // An arrival counts unless an earlier one came from the same cell.
  claim result == range_list(0, arrivals.size).count(i => is_first(arrivals, station_zeros, i))

  // However many stations a few cells have, they never pass for more than those few.
  claim every few: List<Size> {
    if every arrival in arrivals {
      cell_of(arrival, station_zeros) is some(cell) and few.has(cell)
    } {
      result <= few.size
    }
  }

  var cells = Set<Size>(), total: Size = 0
  cells.reserve(arrivals.size)
  for done, arrival in arrivals {
    invariant every cell: Size {
      cells.has(cell) == any i in 0..done { cell_of(arrivals[i], station_zeros) == cell }
    }

    invariant total == range_list(0, done).count(i => is_first(arrivals, station_zeros, i))
    invariant total == cells.size
      or any i in 0..done { cell_of(arrivals[i], station_zeros) is none }

    if station_zeros[arrival.station] is :at(cell) and not cells.add(cell) { continue }
    total += 1
  }

  prove every few: List<Size> {
    if every cell in cells.keys() { few.has(cell) } { cells.size <= few.size }
  } by {
    if every cell in cells.keys() { few.has(cell) } { pigeonhole(cells.keys(), cell => cell, few) }
  }

  total
}

// Returns what the count would be if each arrival alone were left out.
pub fn counts_without_each(arrivals: [Arrival], station_zeros: [Zeros]) -> List<Size> {
  var in_cell = Map<Size, Int>()
  for arrival in arrivals {
    if station_zeros[arrival.station] is :at(cell) { in_cell.increment(cell) }
  }

  total = count(arrivals, station_zeros)
  arrivals.map(arrival => {
    if station_zeros[arrival.station] is :at(cell) and in_cell[cell] > 1 {
      total
    } else {
      total - 1
    }
  })
}

spec fn cell_of(arrival: Arrival, station_zeros: [Zeros]) -> Size? {
  if station_zeros.get(arrival.station) is some(:at(cell)) { cell } else { none }
}

spec fn is_first(arrivals: [Arrival], station_zeros: [Zeros], i: Int) -> Bool {
  arrival = arrivals.get(i) else return false
  cell = cell_of(arrival, station_zeros) else return true
  every earlier in 0..i { cell_of(arrivals[earlier], station_zeros) != cell }
}
