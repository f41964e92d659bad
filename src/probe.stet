// Estimates in floats how well each cell of a block fits an event's picks, one depth at a time.
//
// The estimates allow for their own rounding, so they only settle the cells that are clearly beyond
// a limit or within it. Each inquiry works out the rest exactly.
part proofs/probe

import masks
import ./blocks { side }
import ./grid { Cell, Shape }
import ./misfit { Pick }
import ./precision { allowance, rounding }
import ./proofs/answer { Answer }
import ./sheet { Sheet }
import ./trend { Row, lanes }

// No estimate so far put the answer's cell beyond a limit that it's really within. This is about
// floats, and is only tested.
pub spec fn estimates_hold(answer: Answer) -> Bool {
  every Probe.estimate(probe, sheet, picks) returned estimates {
    if picks == answer.picks and probe.has(answer.cell) and sheet.z == answer.cell.z {
      probe.is_fair(estimates, answer)
    }
  }
}

pub spec fn Probe.is_fair(self, estimates: Cells<F32>, answer: Answer) -> Bool {
  i = @bit_of(answer.cell)
  0 <= i < side * side and every limit: F64 {
    if answer.norm() <= limit {
      estimates[i / lanes][i % lanes] <= @gauge.greatest_estimate(limit)
    }
  }
}

// How a probe estimates squared norms. Whatever floats it adds up, it keeps the estimates in F32s,
// which are quicker to compare. Rounding never puts two numbers in the wrong order.
type Gauge {
  needs_f64: Bool,
  blur: F64,  // Rounding the starts moves a norm by no more than this.
  base: F64,  // Estimates count from here, so that those near a huge limit can be told apart.
}

inline fn Gauge.estimate_of<F: Float + Ordered>(self, square: F) -> F32 { F32(square - F(@base)) }

// A limit is off by up to two roundings from being worked out, and one more from adding the blur.
// Squaring doubles that, and its two products make eight. This is twice as many, to be safe.
const limit_roundings = 16.0

// A cell that's within the limit has no greater estimate.
inline fn Gauge.greatest_estimate(self, limit: F64) -> F32 {
  @estimate_of((limit + @blur) * (limit + @blur) * (1.0 + limit_roundings * rounding<F64>()))
}

// One block, set up for one event's picks.
pub type Probe {
  pub readonly x: Size,  // The block's first cell.
  pub readonly y: Size,
  pub readonly limit: F64,  // No cell with a greater norm is wanted.
  origin: F64,  // Starts count from here, which is near their mean, so that little cancels.
  gauge: Gauge,
}

pub spec fn Probe.has(self, cell: Cell) -> Bool {
  @x <= cell.x < @x + side and @y <= cell.y < @y + side
}

pub spec fn Probe.bit_of(self, cell: Cell) -> Int { cell.x - @x + side * (cell.y - @y) }

pub inline fn Probe.cell_at(self, bit: Size, z: Size) -> Cell {
  Cell { x: @x + bit % side, y: @y + bit / side, z }
}

// The block is in the grid, and in these rows of it.
pub inline fn Probe.is_on(self, shape: Shape, y: Int, rows: Int) -> Bool {
  @x < shape.nx and 0 <= y <= @y < shape.ny and min(@y + side, shape.ny) <= y + rows
}

// Nothing keeps the probe from finding the answer, once it gets to the right depth.
pub spec fn Probe.seeks(self, answer: Answer) -> Bool {
  @has(answer.cell) and answer.norm() <= @limit
}

// Since then, the probe has stayed on its block, and hasn't ruled out the answer.
pub spec fn Probe.follows(self, before: Probe, answer: Answer) -> Bool {
  @x == before.x and @y == before.y and if answer.norm() <= before.limit { answer.norm() <= @limit }
}

// A start is a pick, less the origin, less a travel time. Converting and subtracting those puts it
// off by three roundings of the latest pick plus the origin, and by some of its own size, which
// `allowance` covers. This is over twice as many, to be safe. A norm moves by no more than a
// start's error times the root of their number.
const start_roundings = 8.0

// The sheet has to have the block, at any of its depths.
pub fn Probe.new(sheet: Sheet, x: Size, y: Size, picks: [Pick], limit: F64) -> Probe {
  require picks.size > 0
  claim result.x == x and result.y == y and identical(result.limit, limit)

  at = sheet.offset(min(x + side / 2, sheet.shape.nx - 1), min(y + side / 2, sheet.shape.ny - 1))
  var total = 0, latest: u32 = 0, longest: u32 = 0
  for pick in picks {
    time = sheet.time(pick.station, at)
    total += Int(pick.time) - time
    (latest, longest) = (max(latest, pick.time), max(longest, time))
  }

  origin = F64(total) / F64(picks.size)
  needs_f64 = precision.needs_f64(picks.size, latest, F64(longest))
  share = if needs_f64 { rounding<F64>() } else { F64(rounding<F32>()) }
  blur = start_roundings * share * (F64(latest) + origin.abs()) * F64(picks.size).sqrt()
  base = if needs_f64 and limit < F64.infinity() { limit * limit } else { 0.0 }
  Probe { x, y, limit, origin, gauge: Gauge { needs_f64, blur, base } }
}

// A number for each of a block's cells at one depth.
pub type Cells<F> = [Row<F>; row_count]
const row_count = side * side / lanes

pub inline fn Probe.lower_limit(edit self, norm: F64) {
  if norm < @limit { @limit = norm }
}

// Returns a bit for each cell that may be within the limit.
pub inline fn Probe.within_limit(self, estimates: Cells<F32>) -> u64 {
  claim every i in 0..64 {
    if estimates[i / lanes][i % lanes] <= @gauge.greatest_estimate(@limit) { has_bit(result, i) }
  }

  most = @gauge.greatest_estimate(@limit)
  var cells: u64 = 0
  for i in 0..row_count {
    invariant every bit in 0..i * lanes {
      if estimates[bit / lanes][bit % lanes] <= most { has_bit(cells, bit) }
    }

    cells |= u64(masks.bitmask_x16(k => estimates[i][k] <= most)) << (i * lanes)
  }

  cells
}

// Takes the greater of the two `spreads`, and returns a bit for each cell that's surely within the
// limit.
pub inline fn Probe.surely_within_limit(self, highs: Cells<F32>) -> u64 {
  sure = @limit - @gauge.blur
  if sure <= 0.0 { return 0 }

  most = @gauge.estimate_of(sure * sure * (1.0 - limit_roundings * rounding<F64>()))
  var cells: u64 = 0
  for i in 0..row_count {
    cells |= u64(masks.bitmask_x16(k => highs[i][k] < most)) << (i * lanes)
  }

  cells
}

// Of these cells, returns the bit of the one with the least estimate.
pub inline fn likeliest_cell(cells: u64, estimates: Cells<F32>) -> Size {
  require cells != 0
  claim has_bit(cells, result)

  trend.least_of(cells, i => estimates[i / lanes][i % lanes])
}

// Returns a bit for each of the block's cells that's in the grid.
pub inline fn Probe.in_grid(self, shape: Shape) -> u64 {
  proved require @x < shape.nx and @y < shape.ny
  claim every i in 0..64 { has_bit(result, i) == @is_inside(shape, i) } by {
    corner_mask(min(shape.nx - @x, side), min(shape.ny - @y, side))
  }

  line = (u64(1) << min(shape.nx - @x, side)) - 1
  (line * 0x0101_0101_0101_0101) >> (side * (side - min(shape.ny - @y, side)))
}

// Returns each cell's squared norm, less what rounding may have added to the sums. For a cell
// that's outside the grid it means nothing.
pub inline fn Probe.estimate(self, sheet: Sheet, picks: [Pick]) -> Cells<F32> {
  @spreads(sheet, picks).0
}

// Returns each cell's squared norm, less and then plus what rounding may have changed it by.
pub inline fn Probe.spreads(self, sheet: Sheet, picks: [Pick]) -> (Cells<F32>, Cells<F32>) {
  if @gauge.needs_f64 {
    @sums<F64>(sheet, picks).spreads(picks.size, @gauge)
  } else {
    @sums<F32>(sheet, picks).spreads(picks.size, @gauge)
  }
}

// Of each cell's starts, which count from the probe's origin.
type Sums<F> { totals: Cells<F>, squares: Cells<F> }

inline fn no_sums<F: Float>() -> Sums<F> {
  zeros = [[F(0); lanes]; row_count]
  Sums { totals: zeros, squares: zeros }
}

inline fn Sums.add<F: Float>(edit self, i: Size, starts: Row<F>) {
  for k in 0..lanes {
    @totals[i][k] += starts[k]
    @squares[i][k] = starts[k].mul_add(starts[k], @squares[i][k])
  }
}

inline fn Probe.sums<F: Float>(self, sheet: Sheet, picks: [Pick]) -> Sums<F> {
  var sums = no_sums<F>()
  @each_row<F>(sheet, picks, (i, starts) => sums.add(i, starts))
  sums
}

// Visits each pick's starts, a Row of cells at a time.
inline fn Probe.each_row<F: Float>(self, sheet: Sheet, picks: [Pick], visit: fn(Size, Row<F>)) {
  (corner, pitch) = (sheet.offset(@x, @y), 4 * sheet.shape.nx)
  for pick in picks {
    bytes = sheet.slice(pick.station, corner, (side - 1) * pitch + 4 * side)
    time = F(pick.time) - F(@origin)
    for i in 0..row_count {
      var lines = [[u32(0); side]; 2], times = [u32(0); lanes], starts = [F(0); lanes]
      for y in 0..2 {
        for x in 0..side { lines[y][x] = bytes.load_le32((2 * i + y) * pitch + 4 * x) }
      }

      for k in 0..lanes { times[k] = lines[k / side][k % side] }
      for k in 0..lanes { starts[k] = time - F(i32.wrap(times[k])) }
      visit(i, starts)
    }
  }
}

inline fn Sums.spreads<F: Float + Ordered>(
  self,
  count: Size,
  gauge: Gauge,
) -> (Cells<F32>, Cells<F32>) {
  var lows = [[F32(0); lanes]; row_count], highs = lows
  (share, room) = (1.0 / F(count), allowance<F>(count))
  for i in 0..row_count {
    for k in 0..lanes {
      (total, squares) = (@totals[i][k], @squares[i][k])
      lows[i][k] = gauge.estimate_of((total * -share).mul_add(total, squares * (1.0 - room)))
      highs[i][k] = gauge.estimate_of((total * -share).mul_add(total, squares * (1.0 + room)))
    }
  }

  (lows, highs)
}

// Returns each cell's least squared norm without any one of the first `count` picks, less what
// rounding may have added.
pub inline fn Probe.estimate_without_one(
  self,
  sheet: Sheet,
  picks: [Pick],
  count: Size,
) -> Cells<F32> {
  if @gauge.needs_f64 {
    @estimate_without_one_in<F64>(sheet, picks, count)
  } else {
    @estimate_without_one_in<F32>(sheet, picks, count)
  }
}

// The farther a start is from the mean, the more its absence helps. So at each cell, only the
// earliest and the latest have to be tried.
inline fn Probe.estimate_without_one_in<F: Float + Ordered>(
  self,
  sheet: Sheet,
  picks: [Pick],
  count: Size,
) -> Cells<F32> {
  require 1 <= count <= picks.size, picks.size >= 2

  var sums = @sums<F>(sheet, picks[count..])
  var earliest = [[F.infinity(); lanes]; row_count], latest = [[-F.infinity(); lanes]; row_count]
  @each_row<F>(sheet, picks[..count], (i, starts) => {
    sums.add(i, starts)
    for k in 0..lanes {
      earliest[i][k] = if starts[k] < earliest[i][k] { starts[k] } else { earliest[i][k] }
      latest[i][k] = if starts[k] > latest[i][k] { starts[k] } else { latest[i][k] }
    }
  })

  var estimates = [[F32(0); lanes]; row_count]
  (share, room) = (1.0 / F(picks.size - 1), allowance<F>(picks.size))
  for i in 0..row_count {
    for k in 0..lanes {
      (total, first, last) = (sums.totals[i][k], earliest[i][k], latest[i][k])
      without_first = first * first + (total - first) * (total - first) * share
      without_last = last * last + (total - last) * (total - last) * share
      most = if without_first > without_last { without_first } else { without_last }
      estimates[i][k] = @gauge.estimate_of(sums.squares[i][k] * (1.0 - room) - most)
    }
  }

  estimates
}
