// The time that a wave takes to cross each cell, in blocks. One Medium serves every station.
import ./blocks { Blocks, block_size, side }
import ./grid { Cell, Shape }
import ./stencil

pub type TooSlow =
  | to_cross(Cell)  // A wave needs more than `max_crossing` to cross this cell.
  | to_reach(Cell)  // It needs `unreached` or more to get here.

// `counts` is the grid's size in blocks.
pub type Medium {
  pub readonly shape: Shape,
  pub readonly counts: [Int; 3],
  pub readonly crossings: Blocks,
}

// One layer of blocks, and the index in the grid of its first cell that's too slow.
pub type Slab { crossings: Blocks, too_slow: Size? }

// `speeds` has the cells from depth `top`, down to the bottom of a block or of the grid. Most rock
// repeats itself, and blocks that have the same speeds share their pages.
pub simd fn Slab.new(shape: Shape, top: Size, speeds: [u16]) -> Slab {
  var crossings = Blocks.new(), seen = Map<[u16; block_size], Size>(), is_too_slow = false
  var last = [u16(0); block_size]
  for y in 0..shape.ny.ceil_div(side) {
    for x in 0..shape.nx.ceil_div(side) {
      // A wall's crossing time is never used, so it repeats a cell's.
      var block = [speeds[side * (x + shape.nx * y)]; block_size]
      each_line(shape, [x, y, top / side], (in_block, in_grid, length) => {
        from = in_grid - top * shape.nx * shape.ny
        if length == side {
          block[in_block..][..side].copy_from(speeds[from..][..side])
        } else {
          block[in_block..][..length].copy_from(speeds[from..][..length])
        }
      })

      count = crossings.places.size
      first = if count > 0 and block == last { count - 1 } else { seen.get_or_insert(block, count) }
      last = block
      if first < count {
        crossings.push_same_as(first)
        continue
      }

      var cells = [u32(0); block_size]
      for i, speed in block {
        ticks = crossing_time(shape.spacing, speed)
        is_too_slow = is_too_slow | (ticks > stencil.max_crossing)
        cells[i] = u32(min(ticks, stencil.max_crossing))
      }

      crossings.push_uniform(cells[0])
      if cells != [cells[0]; block_size] { crossings.set(count, cells) }
    }
  }

  if not is_too_slow { return Slab { crossings, too_slow: none } }
  at = speeds.find_where(speed => crossing_time(shape.spacing, speed) > stencil.max_crossing)
  Slab { crossings, too_slow: at.map(in_slab => top * shape.nx * shape.ny + in_slab) }
}

// Rounded to the nearest tick.
inline fn crossing_time(meters: Int, speed: Int) -> Int {
  (meters * stencil.ticks_per_second + speed / 2) / speed
}

// Takes the slabs from the top down.
pub fn Medium.new(shape: Shape, take slabs: List<Slab>) -> Medium {
  var crossings = Blocks.new()
  for slab in take slabs {
    if slab.too_slow is some(index) { fail TooSlow.to_cross(shape.cell_at(index)) }
    crossings.extend(slab.crossings)
  }

  Medium { shape, counts: shape.cube_counts(side), crossings }
}

// Passes where each line of a block's cells starts, in the block and in the grid, and its length.
// What's outside the grid is left out.
pub inline fn each_line(shape: Shape, position: [Int; 3], visit: fn(Int, Int, Int)) {
  corner = Cell { x: position[0] * side, y: position[1] * side, z: position[2] * side }
  for z in 0..min(side, shape.nz - corner.z) {
    for y in 0..min(side, shape.ny - corner.y) {
      in_grid = shape.index_of(Cell { x: corner.x, y: corner.y + y, z: corner.z + z })
      visit(blocks.cell_at(0, y, z), in_grid, min(side, shape.nx - corner.x))
    }
  }
}
