// A box of rock that's cut into cubic cells. z is depth, so it grows downward.

pub const max_side = 65_535
pub const max_spacing = 100_000

pub type Side = Int where 1 <= it <= max_side        // In cells.
pub type Spacing = Int where 1 <= it <= max_spacing  // The length of a cell's edge, in meters.
pub type Speed = u16 where it >= 1                   // In meters a second.

pub data Shape { nx: Side, ny: Side, nz: Side, spacing: Spacing }
pub data Cell { x: Size, y: Size, z: Size }

pub fn Shape.cell_count(self) -> Size { @nx * @ny * @nz }

// How many cubes with this side it takes to cover the grid, along each axis.
pub fn Shape.cube_counts(self, side: Side) -> [Int; 3] {
  [@nx.ceil_div(side), @ny.ceil_div(side), @nz.ceil_div(side)]
}

// A grid's values are listed with x changing fastest, and z slowest.
pub fn Shape.index_of(self, cell: Cell) -> Int { cell.x + @nx * (cell.y + @ny * cell.z) }

pub fn Shape.cell_at(self, index: Size) -> Cell {
  Cell { x: index % @nx, y: index / @nx % @ny, z: index / (@nx * @ny) }
}

// The same order, for a grid of anything.
pub inline fn position_of(counts: [Int; 3], index: Int) -> [Int; 3] {
  [index % counts[0], index / counts[0] % counts[1], index / (counts[0] * counts[1])]
}

pub data Rock { shape: Shape, speeds: List<Speed> } where speeds.size == shape.cell_count()

test "cells are numbered along x first" {
  shape = Shape { nx: 4, ny: 3, nz: 2, spacing: 10 }
  expect shape.index_of(Cell { x: 1, y: 2, z: 1 }) == 21
  for index in 0..24 { expect shape.index_of(shape.cell_at(index)) == index }
}
