// The cells that fit an event's arrivals nearly as well as its best one does.
import masks
import ./blocks { side }
import ./chart { Chart }
import ./grid { Cell, Shape }
import ./misfit { Pick }
import ./probe { Probe }
import ./sheet { Sheet }
import ./sifting { Inquiry, Scope }
import ./trend { Extent }

// Some cells, and the smallest box that holds them.
pub data Region { cell_count: Size, box: Extent }

// It counts just these cells, they're all in its box, and each face of the box touches one.
spec fn Region.describes(self, cells: [[Int; 3]]) -> Bool {
  @cell_count == cells.size and every axis in 0..3 {
    (every cell in cells { @box.low[axis] <= cell[axis] <= @box.high[axis] })
      and (any cell in cells { cell[axis] == @box.low[axis] })
      and any cell in cells { cell[axis] == @box.high[axis] }
  }
}

fn Region.filling(box: Extent) -> Region {
  var cell_count = 1
  for axis in 0..3 { cell_count *= box.high[axis] - box.low[axis] + 1 }
  Region { cell_count, box }
}

// Takes a bit for each cell of a block at one depth, of which `corner` is the first.
inline fn Region.of_cells(corner: Cell, cells: u64) -> Region {
  require cells != 0

  ((x0, x1), (y0, y1)) = (columns_of(cells), rows_of(cells))
  low = [corner.x + x0, corner.y + y0, corner.z]
  high = [corner.x + x1, corner.y + y1, corner.z]
  Region { cell_count: cells.count_ones(), box: Extent { low, high } }
}

// Returns the first and the last that have a cell.
inline fn columns_of(cells: u64) -> (Int, Int) {
  require cells != 0
  claim spans(result, cells, bit => bit % side) by bits

  var columns = cells | (cells >> 32)
  columns |= columns >> 16
  columns = (columns | (columns >> 8)) & 0xff
  (columns.trailing_zeros(), 63 - columns.leading_zeros())
}

inline fn rows_of(cells: u64) -> (Int, Int) {
  require cells != 0
  claim spans(result, cells, bit => bit / side) by bits

  (cells.trailing_zeros() / side, (63 - cells.leading_zeros()) / side)
}

spec fn spans(range: (Int, Int), cells: u64, place: fn(Int) -> Int) -> Bool {
  (every bit in 0..64 {
    if has_bit(cells, bit) { range.0 <= place(bit) <= range.1 }
  })
    and (any bit in 0..64 { has_bit(cells, bit) and place(bit) == range.0 })
    and any bit in 0..64 { has_bit(cells, bit) and place(bit) == range.1 }
}

// The two have no cell in common.
inline fn Region.joined(self, other: Region?) -> Region {
  claim other is not none or result == self
  claim every these: List<[Int; 3]>, those: List<[Int; 3]> {
    if @describes(these) and other is some(more) and more.describes(those) {
      result.describes(these + those)
    }
  }

  Region { cell_count, box } = other else return self
  var both = @box
  for axis in 0..3 {
    both.low[axis] = min(both.low[axis], box.low[axis])
    both.high[axis] = max(both.high[axis], box.high[axis])
  }

  Region { cell_count: @cell_count + cell_count, box: both }
}

// The top is the ground, and isn't an edge.
pub fn Region.is_on_edge(self, shape: Shape) -> Bool {
  claim every cells: List<[Int; 3]> {
    if @describes(cells) and every cell in cells { is_in_grid(cell, shape) } {
      result == any cell in cells {
        cell[0] == 0
          or cell[0] == shape.nx - 1
          or cell[1] == 0
          or cell[1] == shape.ny - 1
          or cell[2] == shape.nz - 1
      }
    }
  }

  @box.low[0] == 0
    or @box.low[1] == 0
    or @box.high[0] == shape.nx - 1
    or @box.high[1] == shape.ny - 1
    or @box.high[2] == shape.nz - 1
}

spec fn is_in_grid(cell: [Int; 3], shape: Shape) -> Bool {
  0 <= cell[0] < shape.nx and 0 <= cell[1] < shape.ny and 0 <= cell[2] < shape.nz
}

// Asks for the cells whose misfit is no greater than this.
pub data Tolerance { picks: List<Pick>, misfit: i128 }

pub Tolerance is Inquiry {
  Finding = Region

  inline fn picks(self) -> [Pick] { @picks }

  fn start(self, chart: Chart) -> (Region?, Scope) {
    limit = misfit.norm(@misfit, @picks.size)
    cover = chart.cover(@picks, limit)
    var found: Region? = none
    for box in cover.filled { found = Region.filling(box).joined(found) }
    (found, Scope { blocks: take cover.blocks, limit })
  }

  inline fn look(self, sheet: Sheet, edit probe: Probe, edit found: Region?) {
    (lows, highs) = probe.spreads(sheet, @picks)
    near = probe.within_limit(lows) & probe.in_grid(sheet.shape)
    if near == 0 { return }

    // Only the cells on the region's rim have to be worked out exactly.
    var cells = near & probe.surely_within_limit(highs), open = near & ~cells
    while open != 0 {
      bit = masks.first_set_bit(open)
      if sheet.starts(@picks, probe.cell_at(bit, sheet.z)).misfit() <= @misfit {
        cells |= u64(1) << bit
      }

      open = masks.clear_first_set_bit(open)
    }

    if cells != 0 {
      found = Region.of_cells(probe.cell_at(0, sheet.z), cells).joined(found)
    }
  }

  fn join(edit found: Region?, more: Region) { found = more.joined(found) }
}
