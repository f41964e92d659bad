// Slow and obvious versions, which the tests compare the real code with. They call none of it.
import ./grid { Cell, Rock, Shape }
import ./misfit { Pick }

// The least t for which the squares of its leads over the neighbors add up to the crossing's
// square.
pub fn arrival(neighbors: [Int], crossing: Int) -> Int {
  var too_early = neighbors.min() else panic("a cell has neighbors")
  var late_enough = too_early + crossing
  while late_enough - too_early > 1 {
    t = (too_early + late_enough) / 2
    if neighbors.sum(n => max(t - n, 0).pow(2)) >= crossing.pow(2) {
      late_enough = t
    } else {
      too_early = t
    }
  }

  late_enough
}

// Fast marching, which is another way to solve the same equations: it settles the cells one at a
// time, earliest first, and has no sweeps or blocks.
pub fn travel_times(rock: Rock, source: Cell) -> List<u32> {
  Shape { nx, ny, nz, spacing } = rock.shape
  var settled = Map<[Int; 3], Int>(), front = Heap<(Int, [Int; 3])>()
  front.push((0, [source.x, source.y, source.z]), (a, b) => a.0 < b.0)
  while front.pop((a, b) => a.0 < b.0) is some((time, cell)) {
    if settled.has(cell) { continue }
    settled[cell] = time
    for next in [0, 1, 2].flat_map(axis => [moved(cell, axis, -1), moved(cell, axis, 1)]) {
      [x, y, z] = next
      if not (0 <= x < nx and 0 <= y < ny and 0 <= z < nz) or settled.has(next) { continue }
      known = [0, 1, 2].filter_map(axis => {
        [-1, 1].filter_map(step => settled.get(moved(next, axis, step))).min()
      })

      ticks = F64(spacing * 100_000) / F64(rock.speeds[x + nx * y + nx * ny * z])
      crossing = ticks.round().to_int() else panic("a speed isn't 0")
      front.push((arrival(known, crossing), next), (a, b) => a.0 < b.0)
    }
  }

  List.filled_by(nx * ny * nz, i => u32(settled[[i % nx, i / nx % ny, i / nx / ny]]))
}

fn moved(cell: [Int; 3], axis: Int, step: Int) -> [Int; 3] {
  var next = cell
  next[axis] += step
  next
}

// Adds up how far each pair of stations disagrees about when the event began.
pub fn misfit(starts: [Int]) -> i128 {
  var sum: i128 = 0
  for i, a in starts {
    for b in starts[..i] { sum += i128(a - b) * (a - b) }
  }

  sum
}

// The same number, by the residuals from the mean. It's quick enough for hundreds of stations.
pub fn misfit_by_mean(starts: [Int]) -> i128 {
  var sum: i128 = 0
  total = starts.sum()
  for start in starts {
    sum += i128(starts.size * start - total) * (starts.size * start - total)
  }

  sum / starts.size
}

// Returns each cell's misfit, in the grid's order.
pub fn misfits(grids: [List<u32>], picks: [Pick]) -> List<i128> {
  List.filled_by(grids[0].size, index => {
    misfit_by_mean(picks.map(pick => Int(pick.time) - grids[pick.station][index]))
  })
}

// Tries every cell, and returns the index of the first with the smallest misfit, and that misfit.
pub fn best_fit(grids: [List<u32>], picks: [Pick]) -> (Int, i128) {
  all = misfits(grids, picks)
  index = all.find_min_by(each => each) else panic("a grid has a cell")
  (index, all[index])
}

// Returns how many cells have a misfit of at most `most`, and their least and greatest x, y and z.
pub fn region(shape: Shape, all: [i128], most: i128) -> (Int, [Int; 3], [Int; 3]) {
  var count = 0, low = [Int.max_value(); 3], high = [-1; 3]
  for i, each in all {
    if each > most { continue }
    count += 1
    for axis, at in [i % shape.nx, i / shape.nx % shape.ny, i / shape.nx / shape.ny] {
      (low[axis], high[axis]) = (min(low[axis], at), max(high[axis], at))
    }
  }

  (count, low, high)
}

// Locates the picks afresh without each of these stations. Returns the least of the best misfits,
// and the first station in the file that leaves it.
pub fn worst_pick(grids: [List<u32>], picks: [Pick], stations: [u32]) -> (i128, u32) {
  stations
      .map(station => (best_fit(grids, picks.filter(pick => pick.station != station)).1, station))
      .min()
    else panic("there's a station to try")
}

// The lines below are for cells that are 2 m wide, and stations that are called A, B, C and so on.
pub fn station_name(station: Size) -> Text { "{Char(u8('A' + station))}" }

// Works out an event's line from the rules. `count` is how many places heard it.
pub fn line(shape: Shape, grids: [List<u32>], picks: [Pick], count: Int, minimum: Int) -> Text {
  if count < minimum { return "unlocated {count}" }
  (index, _) = best_fit(grids, picks)
  starts = picks.map(pick => F64(Int(pick.time) - grids[pick.station][index]))
  origin = starts.sum() / F64(starts.size)
  rms = (starts.sum(start => (start - origin) * (start - origin)) / F64(starts.size)).sqrt()
  seconds = [origin, rms].map(ticks => ((ticks + 0.5).floor() / 100_000.0).to_fixed(5))
  (x, y, z) = (index % shape.nx, index / shape.nx % shape.ny, index / shape.nx / shape.ny)
  "{2 * x + 1} {2 * y + 1} {2 * z + 1} {seconds.join(" ")} {count}"
}

// Stations in one cell count once. A station's cell is the one where its time is 0.
fn places(grids: [List<u32>], picks: [Pick]) -> Int {
  Set.of(picks.map(pick => grids[pick.station].find(0) else (-1 - Int(pick.station)))).size
}

fn are_poor(grids: [List<u32>], picks: [Pick], e: Int) -> Bool {
  best_fit(grids, picks).1 > i128(2 * picks.size + 2) * e * e * picks.size
}

// Works out an event's line from the rules for a pick error of `e` ticks.
pub fn appraised_line(
  shape: Shape,
  grids: [List<u32>],
  picks: [Pick],
  e: Int,
  minimum: Int,
) -> Text {
  if places(grids, picks) < minimum { return "unlocated {places(grids, picks)}" }
  var kept = copy picks, aside = ""
  while are_poor(grids, kept, e) and picks.size - kept.size < 3 {
    choices = kept.map(pick => pick.station).filter(station => {
      places(grids, kept.filter(pick => pick.station != station)) >= max(5, minimum)
    })

    if choices.is_empty() { break }
    (_, worst) = worst_pick(grids, kept, choices)
    kept.retain(pick => pick.station != worst)
    aside.add(" {station_name(worst)}")
  }

  is_poor = are_poor(grids, kept, e)
  if is_poor { (kept, aside) = (copy picks, "") }
  most = best_fit(grids, kept).1 + i128(8) * e * e * kept.size
  (count, low, high) = region(shape, misfits(grids, kept), most)
  box = (low.map(at => 2 * at) + high.map(at => 2 * at + 2)).map(meters => "{meters}").join(" ")
  is_edge =
    low[..2].has(0) or high[0] + 1 == shape.nx or high[1] + 1 == shape.ny or high[2] + 1 == shape.nz
  flags = ["-", "edge", "poor", "edge,poor"][Int(is_edge) + 2 * Int(is_poor)]
  start = line(shape, grids, kept, places(grids, kept), minimum)
  "{start} {count} {box} {flags}{aside}"
}
