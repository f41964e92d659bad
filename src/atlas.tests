import random
import ./misfit { Pick }
import ./plain
import ./samples { Geology, any_cell, any_rock, times_in }

fn atlas_of(shape: Shape, grids: [List<u32>]) -> Region {
  join_slabs(shape, slab_tops(shape).map(top => {
    slabs = grids.map(times => copy times[top * shape.nx * shape.ny..][..cells_in_slab(shape, top)])
    cut_slab(shape, top, slabs)
  }))
}

fn expect_plain_fit(shape: Shape, grids: [List<u32>], picks: [Pick]) {
  fit = atlas_of(shape, grids).best_fit(picks)
  (index, misfit) = plain.best_fit(grids, picks)
  expect fit.cell == shape.cell_at(index) and fit.misfit == misfit
}

table Noise | ticks: Int {
  exact     | 1
  slight    | 2000
  wild      | 2_000_000_000
}

test "the search finds the cell that trying them all does" (
  seed: u32,
  geology: Geology,
  noise: Noise,
) {
  var rng = random.new(seed)
  rock = any_rock(edit rng, geology)
  grids = List.filled_by(6, _ => times_in(rock, any_cell(edit rng, rock.shape)))
  source = rng.below(rock.speeds.size)
  picks = rng.sample([0, 1, 2, 3, 4, 5], 1 + rng.below(6)).map(station => {
    Pick { station, time: u32(grids[station][source] + rng.below(noise.ticks)) }
  })

  expect_plain_fit(rock.shape, grids, picks)
}

// With two values, most cells tie. With huge ones, the sums don't fit in 64 bits.
test "grids that no rock would give are searched as well" (seed: u32, is_huge: Bool) {
  var rng = random.new(seed)
  shape = Shape { nx: 1 + rng.below(18), ny: 1 + rng.below(10), nz: 1 + rng.below(10), spacing: 1 }
  step = if is_huge { 0xffff_ffff } else { 1 }
  grids = List.filled_by(9, _ => List.filled_by(shape.cell_count(), _ => u32(rng.below(2) * step)))
  picks = List.filled_by(9, station => Pick { station, time: u32(rng.below(2) * step) })
  expect_plain_fit(shape, grids, picks)
}

test "an event in the last cell isn't put beyond the edge" {
  shape = Shape { nx: 5, ny: 6, nz: 9, spacing: 1 }
  grids = [List.filled(270, u32(0)), List.filled_by(270, i => u32(i))]
  picks = [Pick { station: 0, time: 0 }, Pick { station: 1, time: 999 }]
  expect atlas_of(shape, grids).best_fit(picks).cell == Cell { x: 4, y: 5, z: 8 }
}
