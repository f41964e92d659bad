// Looks at every cell of the blocks that the chart couldn't rule out.
//
// It takes one depth at a time, so that all the stations' times fit in the cache. Floats rule out
// nearly every cell, and the misfits of the rest are worked out exactly.
import masks
import ./blocks { side }
import ./grid { Cell, Shape }
import ./misfit { Pick, Starts }
import ./trend { Row, lanes }

// `index` is the cell's place in the grid's order, and `total` is the sum of its starts.
pub data Fit { misfit: i128, index: Size, total: Int }

// Of cells that fit equally well, the first in the grid's order wins.
pub inline fn Fit.beats(self, best: Fit?) -> Bool {
  other = best else return true
  if @misfit != other.misfit { @misfit < other.misfit } else { @index < other.index }
}

// Some whole rows along x at one depth, for each station, as they are in the file.
pub type Sheet {
  shape: Shape,
  y: Int = 0,
  z: Int = 0,
  stride: Size,  // The bytes for each station.
  bytes: List<u8>,
}

// It has room for `count` rows of blocks. A block may stick out past the last row's last cell.
pub fn Sheet.new(shape: Shape, station_count: Size, count: Size) -> Sheet {
  stride = (4 * (count * side * shape.nx + side)).round_up(64)
  Sheet { shape, stride, bytes: List.filled(station_count * stride, u8(0)) }
}

// Takes in these stations' times for the `rows` rows that start at the cell (0, y, z). `read` fills
// its buffer with a station's times, from the cell at that index on.
pub fn Sheet.load<E>(
  edit self,
  y: Size,
  rows: Size,
  z: Size,
  stations: [Size],
  read: fn(Size, Size, edit [u8]) fails E,
) {
  (@y, @z) = (y, z)
  for station in stations {
    read(
      station,
      @shape.index_of(Cell { x: 0, y, z }),
      edit @bytes[station * @stride..][..4 * rows * @shape.nx],
    )
  }
}

inline fn Sheet.offset(self, x: Int, y: Int) -> Int { 4 * (x + @shape.nx * (y - @y)) }

// The search of one block for one event.
pub type Probe {
  x: Size,  // The block's first cell.
  y: Size,
  limit: F32,   // No cell with a greater distance is wanted.
  origin: F32,  // Starts count from here, which is near their mean, so that little cancels.
  blur: F32,    // Rounding the starts moves a distance by no more than this.
  pub readonly best: Fit? = none,
}

// The sheet has to have the block, at any of its depths.
pub fn Probe.new(sheet: Sheet, x: Size, y: Size, picks: [Pick], limit: F32) -> Probe {
  require picks.size > 0

  at = sheet.offset(min(x + side / 2, sheet.shape.nx - 1), min(y + side / 2, sheet.shape.ny - 1))
  var total = 0, latest: u32 = 0
  for pick in picks {
    total += Int(pick.time) - sheet.bytes.load_le32(pick.station * sheet.stride + at)
    latest = max(latest, pick.time)
  }

  origin = F32(total) / F32(picks.size)
  blur = 8.0 * trend.rounding * (F32(latest) + origin.abs()) * F32(picks.size).sqrt()
  Probe { x, y, limit, origin, blur }
}

// A block's cells at one depth take this many Rows.
const row_count = side * side / lanes

// Tries the block's cells at the sheet's depth. If any is within the limit, the best of them is
// among those that `best` has been compared with.
pub inline fn Probe.look(edit self, sheet: Sheet, picks: [Pick]) {
  estimates = @estimate(sheet, picks)
  var open = @within_limit(estimates) & @in_grid(sheet.shape)
  if open == 0 { return }

  // The cell that looks best goes first, since it rules out nearly all the others.
  var next = trend.least_of(open, i => estimates[i / lanes][i % lanes])
  while open != 0 {
    @try_cell(sheet, picks, next)
    open &= @within_limit(estimates) & ~(u64(1) << next)
    next = masks.first_set_bit(open)
  }
}

// Returns a bit for each cell that may be within the limit.
inline fn Probe.within_limit(self, estimates: [Row; row_count]) -> u64 {
  most = (@limit + @blur) * (@limit + @blur) * (1.0 + 16.0 * trend.rounding)
  var cells: u64 = 0
  for i in 0..row_count {
    cells |= u64(masks.bitmask_x16(k => estimates[i][k] <= most)) << (i * lanes)
  }

  cells
}

inline fn Probe.in_grid(self, shape: Shape) -> u64 {
  line = (u64(1) << min(shape.nx - @x, side)) - 1
  (line * 0x0101_0101_0101_0101) >> (side * (side - min(shape.ny - @y, side)))
}

// Returns each cell's squared distance, less what rounding may have added to the sums. For a cell
// that's outside the grid it means nothing.
inline fn Probe.estimate(self, sheet: Sheet, picks: [Pick]) -> [Row; row_count] {
  var totals = [[F32(0); lanes]; row_count], squares = [[F32(0); lanes]; row_count]
  (corner, pitch) = (sheet.offset(@x, @y), 4 * sheet.shape.nx)
  for pick in picks {
    bytes = sheet.bytes[pick.station * sheet.stride + corner..][..(side - 1) * pitch + 4 * side]
    time = F32(pick.time) - @origin
    for i in 0..row_count {
      var lines = [[u32(0); side]; 2], times = [u32(0); lanes]
      for y in 0..2 {
        for x in 0..side { lines[y][x] = bytes.load_le32((2 * i + y) * pitch + 4 * x) }
      }

      for k in 0..lanes { times[k] = lines[k / side][k % side] }
      for k in 0..lanes {
        start = time - F32(i32.wrap(times[k]))
        totals[i][k] += start
        squares[i][k] = start.mul_add(start, squares[i][k])
      }
    }
  }

  (kept, share) = (1.0 - trend.allowance(picks.size), 1.0 / F32(picks.size))
  for i in 0..row_count {
    for k in 0..lanes {
      squares[i][k] = (totals[i][k] * -share).mul_add(totals[i][k], squares[i][k] * kept)
    }
  }

  squares
}

// Works out one cell's misfit exactly.
fn Probe.try_cell(edit self, sheet: Sheet, picks: [Pick], i: Size) {
  cell = Cell { x: @x + i % side, y: @y + i / side, z: sheet.z }
  at = sheet.offset(cell.x, cell.y)
  starts = Starts.of(picks, station => sheet.bytes.load_le32(station * sheet.stride + at))
  fit = Fit { misfit: starts.misfit(), index: sheet.shape.index_of(cell), total: starts.total }
  if fit.beats(@best) {
    @best = fit
    distance = F32((F64(fit.misfit) / F64(picks.size)).sqrt())
    if distance < @limit { @limit = distance }
  }
}
