import random
import ./samples { Geology, any_rock, medium_of, rock_of }

test "each cell has its own crossing time" (seed: u32, geology: Geology) {
  var rng = random.new(seed)
  rock = any_rock(edit rng, geology)
  crust = medium_of(rock)
  for i, speed in rock.speeds {
    Cell { x, y, z } = rock.shape.cell_at(i)
    index = x / 8 + crust.counts[0] * (y / 8 + crust.counts[1] * (z / 8))
    expect F64(crust.crossings.line(index, y % 8, z % 8)[x % 8]) == (1e7 / F64(speed)).round()
  }
}

test "the blocks of a layer share a page" {
  rock = rock_of(Shape { nx: 24, ny: 24, nz: 16, spacing: 100 }, cell => 3000 + cell.z / 12)
  expect medium_of(rock).crossings.pages.size == 2
}

test "of the cells that are too slow, the first in the grid's order is named" {
  slow = [Cell { x: 1, y: 1, z: 10 }, Cell { x: 12, y: 9, z: 9 }, Cell { x: 0, y: 0, z: 16 }]
  rock = rock_of(Shape { nx: 13, ny: 10, nz: 17, spacing: 100 }, cell => if slow.has(cell) {
    9
  } else {
    10
  })

  expect medium_of(rock) fails :to_cross(Cell { x: 12, y: 9, z: 9 })
}
