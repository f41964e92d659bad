// A part of one station's grid, as it is in the file: some whole rows along x, at up to eight
// depths.
import ./blocks { block_size, side }
import ./grid { Cell, Shape }
import ./trend { Extent }

// The cells of the block at this position that are in the grid.
pub inline fn extent_of(shape: Shape, position: [Int; 3]) -> Extent {
  low = [position[0] * side, position[1] * side, position[2] * side]
  high = [
    min(low[0] + side, shape.nx) - 1,
    min(low[1] + side, shape.ny) - 1,
    min(low[2] + side, shape.nz) - 1,
  ]
  Extent { low, high }
}

pub type Strip { shape: Shape, y: Int = 0, z: Int = 0, rows: Int = 0, bytes: List<u8> = [] }

pub fn Strip.new(shape: Shape) -> Strip { Strip { shape } }

// How many rows of blocks a strip should have, for a read to be worth its cost.
pub fn least_block_rows(shape: Shape) -> Int {
  min(512.ceil_div(shape.nx), shape.ny.ceil_div(side))
}

// Takes in `count` rows of blocks, starting at the block (0, y, z). `read` fills its buffer with
// the times from the cell at that index on.
pub fn Strip.load<E>(edit self, y: Int, count: Int, z: Int, read: fn(Size, edit [u8]) fails E) {
  (@y, @z) = (y * side, z * side)
  @rows = count * side
  (pitch, real_rows) = (4 * @shape.nx, min(@rows, @shape.ny - @y))
  depths = min(side, @shape.nz - @z)
  @bytes.grow_to(depths * @rows * pitch + 4 * side, 0)  // With room for a line from the last cell.
  for depth in 0..depths {
    edit plane = @bytes[depth * @rows * pitch..]
    read(@shape.index_of(Cell { x: 0, y: @y, z: @z + depth }), edit plane[..real_rows * pitch])
    for row in real_rows..real_rows.round_up(side) {
      plane.copy_items((row - 1) * pitch, row * pitch, pitch)
    }
  }
}

// Copies a block's times. Where it sticks out of the grid, it repeats the cells at the edge.
pub inline fn Strip.copy_block(self, box: Extent, edit times: [u32; block_size]) {
  (width, depth) = (box.high[0] - box.low[0], box.high[2] - box.low[2])
  pitch = 4 * @shape.nx
  var at = 4 * box.low[0] + pitch * (box.low[1] - @y)
  for z in 0..side {
    plane = @bytes[at..][..(side - 1) * pitch + 4 * side]
    for y in 0..side {
      for x in 0..side {
        times[blocks.cell_at(x, y, z)] = plane.load_le32(y * pitch + 4 * x)
      }
    }

    if z < depth { at += pitch * @rows }
  }

  if width < side - 1 {
    for line in 0..side * side {
      times[line * side + width..line * side + side].fill(times[line * side + width])
    }
  }
}
