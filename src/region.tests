import random
import ./plain
import ./samples {
  Geology, NetworkSize, Noise, any_cell, any_grids, any_picks, any_rock, sift_grids, times_in,
}
import ./stencil

// Each event is asked about with a tolerance that's just some cell's misfit, and just less.
fn expect_plain_regions(
  edit rng: random.Rng,
  shape: Shape,
  grids: [List<u32>],
  events: [List<Pick>],
  visits_per_share: Size = 1000,
) {
  var tolerances = List<Tolerance?>(), expected = List<Region?>()
  for picks in events {
    misfits = plain.misfits(grids, picks)
    rim = misfits.sorted()[rng.below(misfits.size) >> rng.below(6)]
    for most in [rim, max(rim - 1, 0)] {
      (cell_count, low, high) = plain.region(shape, misfits, most)
      tolerances.push(Tolerance { picks, misfit: most })
      expected.push(
        if cell_count == 0 { none } else { Region { cell_count, box: Extent { low, high } } }
      )
    }
  }

  expect expected == sift_grids(shape, grids, tolerances, visits_per_share)
}

test "a region is what trying every cell finds" (seed: u32, geology: Geology, noise: Noise) {
  set_time_limit(120s)
  var rng = random.new(seed)
  rock = any_rock(edit rng, geology)
  grids = List.filled_by(6, _ => times_in(rock, any_cell(edit rng, rock.shape)))
  picks = any_picks(edit rng, grids, 4 + rng.below(3), noise.ticks)
  expect_plain_regions(edit rng, rock.shape, grids, [picks])
}

test "a region has the right cells with dozens and hundreds of stations" {
  set_time_limit(120s)
  var rng = random.new(each(0..4))
  shape = Shape { nx: 9 + rng.below(12), ny: 1 + rng.below(12), nz: 1 + rng.below(4), spacing: 1 }
  grids = any_grids(edit rng, shape, each(NetworkSize.dozens, :hundreds).any_count(edit rng))
  events = Noise.all.map(noise => any_picks(edit rng, grids, grids.size, noise.ticks))
  expect_plain_regions(edit rng, shape, grids, events)
}

// These have three levels, and several stretches.
test "a region has the right cells in long, flat and deep grids" {
  set_time_limit(120s)
  [nx, ny, nz] = each([2100, 1, 1], [1, 2100, 1], [1, 1, 2100], [140, 131, 1], [260, 17, 2])
  shape = Shape { nx, ny, nz, spacing: 1 }
  var rng = random.new(nx + 2 * ny)
  grids = any_grids(edit rng, shape, 4)
  events = [1, 5000, 300_000].map(noise => any_picks(edit rng, grids, 4, noise))
  expect_plain_regions(edit rng, shape, grids, events)
}

// These regions are in many pieces. A float can't tell the late times apart, and with the huge
// steps the sums don't fit in 64 bits.
test "a region has the right cells in grids that no rock would give" (seed: u32) {
  var rng = random.new(seed)
  shape = Shape { nx: 1 + rng.below(18), ny: 1 + rng.below(10), nz: 1 + rng.below(10), spacing: 1 }
  (base, step) = [(0, 1), (1_900_000_000, 1), (0, stencil.unreached / 3)][rng.below(3)]
  grids = List.filled_by(9, _ => {
    List.filled_by(shape.cell_count(), _ => u32(base + rng.below(3) * step))
  })

  expect_plain_regions(edit rng, shape, grids, [any_picks(edit rng, grids, 9, step)])
}

test "a region that waits for a later round is counted once" {
  shape = Shape { nx: 41, ny: 2, nz: 1, spacing: 1 }
  var rng = random.new(1)
  grids = any_grids(edit rng, shape, 5)
  events = List.filled_by(100, _ => any_picks(edit rng, grids, 4, 3000))
  expect_plain_regions(edit rng, shape, grids, events, 1)
}

test "the four sides and the bottom are edges, and the top isn't" {
  shape = Shape { nx: 3, ny: 4, nz: 5, spacing: 1 }
  cells = List.filled_by(shape.cell_count(), index => shape.cell_at(index))
  expect cells.filter(cell => not Region.of_cells(cell, 1).is_on_edge(shape))
    == cells.filter(cell => cell.x == 1 and cell.y is 1 | 2 and cell.z < 4)
}
