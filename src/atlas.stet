// Arranges the stations' grids as a tree of regions.
//
// It's made a slab at a time, so that the grids needn't be in memory beside the tree.
import ./grid { Cell, Shape }
import ./region { Region, Tile, tile_side, tile_size }

// Returns the depths at which the slabs start. Each is one tile thick.
pub fn slab_tops(shape: Shape) -> List<Size> {
  List.filled_by(shape.nz.ceil_div(tile_side), slab => slab * tile_side)
}

pub fn cells_in_slab(shape: Shape, top: Size) -> Int {
  min(tile_side, shape.nz - top) * shape.ny * shape.nx
}

// `slabs[station]` is the part of that station's grid that starts at depth `top`.
pub fn cut_slab(shape: Shape, top: Size, slabs: [List<u32>]) -> List<Region> {
  var tiles = List<Region>()
  for y in 0..shape.ny by tile_side {
    for x in 0..shape.nx by tile_side {
      corner = Cell { x, y, z: top }
      tiles.push(Region.of_tile(cut_tile(shape, corner, slabs)))
    }
  }

  tiles
}

fn cut_tile(shape: Shape, corner: Cell, slabs: [List<u32>]) -> Tile {
  var indexes = [0; tile_size]
  for i, edit index in indexes { index = index_in_slab(shape, corner, i) }
  times = slabs.map(slab => {
    var cube = [u32(0); tile_size]
    for i, index in indexes { cube[i] = slab[index] }
    cube
  })

  Tile { corner, times }
}

// Where a tile sticks out of the grid, it repeats the cells at the edge. Such a copy is never an
// event's answer, because it ties with the real cell and comes after it.
inline fn index_in_slab(shape: Shape, corner: Cell, i: Size) -> Int {
  cell = region.cell_in_tile(corner, i)
  shape.index_of(Cell {
    x: min(cell.x, shape.nx - 1),
    y: min(cell.y, shape.ny - 1),
    z: min(cell.z, shape.nz - 1) - corner.z,
  })
}

// Takes the tiles of all the slabs in order, and joins cubes of eight regions until one is left.
pub fn join_slabs(shape: Shape, take slabs: List<List<Region>>) -> Region {
  var regions = List<Region>()
  for slab in take slabs { regions.append(slab) }
  var counts = shape.cube_counts(tile_side)
  while regions.size > 1 {
    [nx, ny, _] = counts
    for edit count in counts { count = count.ceil_div(2) }
    var cubes = List.filled_by(counts[0] * counts[1] * counts[2], _ => List<Region>())
    for i, part in take regions {
      cubes[i % nx / 2 + counts[0] * (i / nx % ny / 2 + counts[1] * (i / nx / ny / 2))].push(part)
    }

    regions = []
    for parts in take cubes { regions.push(Region.of_parts(parts)) }
  }

  regions.pop() else panic("a grid has at least one tile")
}
