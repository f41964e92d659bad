import random
import ./plain
import ./samples { Noise, any_grids, any_picks, chart_of }

fn indexes_in(shape: Shape, box: Extent) -> List<Int> {
  var indexes = List<Int>()
  for z in box.low[2]..=box.high[2] {
    for y in box.low[1]..=box.high[1] {
      for x in box.low[0]..=box.high[0] { indexes.push(shape.index_of(Cell { x, y, z })) }
    }
  }

  indexes
}

fn indexes_of(shape: Shape, blocks: [u32]) -> List<Int> {
  blocks.flat_map(block => {
    indexes_in(shape, strip.extent_of(shape, grid.position_of(shape.cube_counts(side), block)))
  })
}

// These have up to three levels.
const sides: List<[Int; 3]> = [[1, 1, 1], [17, 9, 9], [2100, 1, 1], [1, 2, 300], [45, 43, 1]]

test "a cover has each cell that's within the limit once, and fills in no others" (
  seed: u32,
  noise: Noise,
) {
  set_time_limit(120s)
  var rng = random.new(seed)
  [nx, ny, nz] = sides[rng.below(sides.size)]
  shape = Shape { nx, ny, nz, spacing: 1 }
  grids = any_grids(edit rng, shape, 5)
  picks = any_picks(edit rng, grids, 5, noise.ticks)
  norms = plain.misfits(grids, picks).map(misfit => (F64(misfit) / 5.0).sqrt())
  limit = norms[rng.below(norms.size)]

  cover = chart_of(shape, grids).cover(picks, limit)
  filled = cover.filled.flat_map(box => indexes_in(shape, box))
  others = indexes_of(shape, cover.blocks)
  covered = Set.of(filled + others)
  expect covered.size == filled.size + others.size
  expect filled.all(index => norms[index] < limit)
  for index, norm in norms { expect norm > limit or covered.has(index) }
}

test "without one pick, no block is left out that has a cell within the limit" (
  seed: u32,
  noise: Noise,
) {
  set_time_limit(120s)
  var rng = random.new(seed)
  [nx, ny, nz] = sides[rng.below(sides.size)]
  shape = Shape { nx, ny, nz, spacing: 1 }
  grids = any_grids(edit rng, shape, 5)
  var picks = any_picks(edit rng, grids, 5, noise.ticks)
  picks[rng.below(5)].time += u32(rng.below([1, 20_000, 300_000_000][rng.below(3)]))
  count = 1 + rng.below(4)
  misfits = List.filled_by(count, i => plain.misfits(grids, picks[..i] + picks[i + 1..]))
  most = misfits[rng.below(count)].sorted()[rng.below(shape.cell_count()) >> rng.below(12)]

  blocks = chart_of(shape, grids).blocks_without_one(picks, count, (F64(most) / 4.0).sqrt())
  covered = Set.of(indexes_of(shape, blocks))
  for each in misfits {
    for index, misfit in each { expect misfit > most or covered.has(index) }
  }
}

test "a generous limit is covered by a few large boxes" {
  shape = Shape { nx: 2100, ny: 1, nz: 1, spacing: 1 }
  grids = [List.filled(2100, u32(5)), List.filled_by(2100, i => u32(i))]
  picks = [Pick { station: 0, time: 0 }, Pick { station: 1, time: 0 }]
  cover = chart_of(shape, grids).cover(picks, 10_000.0)
  expect cover.filled.size == 2 and cover.blocks.is_empty()
}
