// The cells that fit an event's arrivals nearly as well as its best one does.
import masks
import ./blocks { side }
import ./chart { Chart }
import ./closeup { Probe, Sheet }
import ./grid { Cell, Shape }
import ./misfit { Pick }
import ./search { Inquiry }
import ./trend { Extent }

// Some cells, and the smallest box that holds them.
pub data Region { cell_count: Size, box: Extent }

fn Region.filling(box: Extent) -> Region {
  var cell_count = 1
  for axis in 0..3 { cell_count *= box.high[axis] - box.low[axis] + 1 }
  Region { cell_count, box }
}

// Takes a bit for each cell of a block at one depth, of which `corner` is the first.
inline fn Region.of_cells(corner: Cell, cells: u64) -> Region {
  require cells != 0

  var columns = cells | (cells >> 32)
  columns |= columns >> 16
  columns = (columns | (columns >> 8)) & 0xff
  low = [corner.x + columns.trailing_zeros(), corner.y + cells.trailing_zeros() / side, corner.z]
  high = [
    corner.x + 63 - columns.leading_zeros(),
    corner.y + (63 - cells.leading_zeros()) / side,
    corner.z,
  ]
  Region { cell_count: cells.count_ones(), box: Extent { low, high } }
}

// The two have no cell in common.
inline fn Region.joined(self, other: Region?) -> Region {
  Region { cell_count, box } = other else return self
  var both = @box
  for axis in 0..3 {
    both.low[axis] = min(both.low[axis], box.low[axis])
    both.high[axis] = max(both.high[axis], box.high[axis])
  }

  Region { cell_count: @cell_count + cell_count, box: both }
}

// The top is the ground, and isn't an edge.
pub fn Region.is_on_edge(self, shape: Shape) -> Bool {
  @box.low[0] == 0
    or @box.low[1] == 0
    or @box.high[0] == shape.nx - 1
    or @box.high[1] == shape.ny - 1
    or @box.high[2] == shape.nz - 1
}

// Asks for the cells whose misfit is no greater than this.
pub data Tolerance { picks: List<Pick>, misfit: i128 }

pub Tolerance is Inquiry {
  Finding = Region

  inline fn picks(self) -> [Pick] { @picks }
  fn limit(self) -> F32 { closeup.distance(@misfit, @picks.size) }
  inline fn other_picks(self) -> [Pick] { @picks[..0] }

  fn start(self, tree: Chart) -> (Region?, List<u32>) {
    cover = tree.cover(@picks, @limit(), may_fill: true)
    var found: Region? = none
    for box in cover.filled { found = Region.filling(box).joined(found) }
    (found, take cover.blocks)
  }

  inline fn look(self, sheet: Sheet, probe: Probe, edit found: Region?) {
    (sure, doubtful) = probe.sure_and_doubtful_cells(sheet, @picks)
    var cells = sure, open = doubtful
    while open != 0 {
      bit = masks.first_set_bit(open)
      if sheet.starts(@picks, probe.cell_at(bit, sheet.z)).misfit() <= @misfit {
        cells |= u64(1) << bit
      }

      open = masks.clear_first_set_bit(open)
    }

    if cells != 0 {
      found = Region.of_cells(probe.cell_at(0, sheet.z), cells).joined(found)
    }
  }

  fn join(edit found: Region?, more: Region) { found = more.joined(found) }
}
