import random
import ./plain
import ./samples { Noise, any_grids, any_picks, chart_of }

fn indexes_in(shape: Shape, box: Extent) -> List<Int> {
  var indexes = List<Int>()
  for z in box.low[2]..=box.high[2] {
    for y in box.low[1]..=box.high[1] {
      for x in box.low[0]..=box.high[0] { indexes.push(shape.index_of(Cell { x, y, z })) }
    }
  }

  indexes
}

// These have up to three levels.
const sides: List<[Int; 3]> = [[1, 1, 1], [17, 9, 9], [2100, 1, 1], [1, 2, 300], [45, 43, 1]]

test "a cover has each cell that's within the limit once, and fills in no others" (
  seed: u32,
  noise: Noise,
  may_fill: Bool,
) {
  set_time_limit(120s)
  var rng = random.new(seed)
  [nx, ny, nz] = sides[rng.below(sides.size)]
  shape = Shape { nx, ny, nz, spacing: 1 }
  grids = any_grids(edit rng, shape, 5)
  picks = any_picks(edit rng, grids, 5, noise.ticks)
  distances = plain.misfits(grids, picks).map(misfit => (F64(misfit) / 5.0).sqrt())
  limit = distances[rng.below(distances.size)]

  cover = chart_of(shape, grids).cover(picks, limit, may_fill)
  filled = cover.filled.flat_map(box => indexes_in(shape, box))
  others = cover.blocks.flat_map(block => {
    indexes_in(shape, strip.extent_of(shape, grid.position_of(shape.cube_counts(side), block)))
  })

  covered = Set.of(filled + others)
  expect covered.size == filled.size + others.size
  expect filled.all(index => may_fill and distances[index] < limit)
  for index, distance in distances { expect distance > limit or covered.has(index) }
}

test "a generous limit is covered by a few large boxes" {
  shape = Shape { nx: 2100, ny: 1, nz: 1, spacing: 1 }
  grids = [List.filled(2100, u32(5)), List.filled_by(2100, i => u32(i))]
  picks = [Pick { station: 0, time: 0 }, Pick { station: 1, time: 0 }]
  cover = chart_of(shape, grids).cover(picks, 10_000.0, may_fill: true)
  expect cover.filled.size == 2 and cover.blocks.is_empty()
}
