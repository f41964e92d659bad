import random
import ./grid { Shape }
import ./plain
import ./samples { Geology, Noise, any_cell, any_grids, any_picks, any_rock, sift_grids, times_in }
import ./stencil

// It spoils up to three picks, and suspects either all of them or just some.
fn expect_plain_omission(edit rng: random.Rng, shape: Shape, grids: [List<u32>], noise: Int) {
  var picks = any_picks(edit rng, grids, grids.size, noise)
  for _ in 0..rng.below(4) {
    picks[rng.below(picks.size)].time += u32(rng.below([1, 20_000, 300_000_000][rng.below(3)]))
  }

  count = if rng.below(3) == 0 { 1 + rng.below(picks.size) } else { picks.size }
  expect_plain_worst(shape, grids, picks, count)
}

// The first `count` picks are the suspects.
fn expect_plain_worst(shape: Shape, grids: [List<u32>], picks: [Pick], count: Size) {
  found = sift_grids(shape, grids, [some(Trial { picks, suspect_count: count })], 1 << 16)
  expect found[0].map(omission => (omission.misfit, omission.station))
    == plain.worst_pick(grids, picks, picks[..count].map(pick => pick.station))
}

test "the worst pick is what locating afresh without each one finds" (
  seed: u32,
  geology: Geology,
  noise: Noise,
) {
  set_time_limit(120s)
  var rng = random.new(seed)
  rock = any_rock(edit rng, geology)
  grids = List.filled_by(6, _ => times_in(rock, any_cell(edit rng, rock.shape)))
  expect_plain_omission(edit rng, rock.shape, grids, noise.ticks)
}

// Most of these picks get no search of their own.
test "the worst pick is found with dozens and hundreds of stations" {
  set_time_limit(120s)
  var rng = random.new(each(0..6))
  (count, nx, ny) = each((16, 300, 1), (17, 20, 20), (40, 150, 1), (260, 9, 1))
  shape = Shape { nx, ny, nz: 1, spacing: 1 }
  expect_plain_omission(
    edit rng,
    shape,
    any_grids(edit rng, shape, count),
    each(Noise.all).ticks / 2 + 1,
  )
}

// Here many stations tie. A float can't tell the late times apart, and with the huge steps the sums
// don't fit in 64 bits.
test "the worst pick is found in grids that no rock would give" (seed: u32) {
  var rng = random.new(seed)
  shape = Shape { nx: 1 + rng.below(18), ny: 1 + rng.below(3), nz: 1 + rng.below(2), spacing: 1 }
  (base, step) = [(0, 1), (1_900_000_000, 1), (0, stencil.unreached - 1)][rng.below(3)]
  grids = List.filled_by(6 + rng.below(20), _ => {
    List.filled_by(shape.cell_count(), _ => u32(base + rng.below(2) * step))
  })

  expect_plain_omission(edit rng, shape, grids, 2)
}

// The chart's bounds alone can't tell which of these is worst, and there are too many to search
// for.
test "the worst pick is found when many clocks are off by the same amount" (seed: u32) {
  set_time_limit(120s)
  var rng = random.new(seed)
  shape = Shape { nx: 1 + rng.below(150), ny: 1, nz: 1, spacing: 1 }
  grids = any_grids(edit rng, shape, 3 * prime_count)
  var picks = any_picks(edit rng, grids, grids.size, 1 + rng.below(2000))
  offset = [5000, 1_800_000, 360_000_000, 1_500_000_000][rng.below(4)]
  for edit pick in picks[..1 + rng.below(picks.size - 1)] { pick.time += u32(offset) }
  expect_plain_worst(shape, grids, picks, picks.size)
}

// With all the picks, the first block fits best, and there the worst pick is the only good one. The
// second block fits exactly without it.
test "the worst pick is found when others look worse" {
  count = 3 * prime_count + 1
  (worst, step) = (each(0, prime_count, count - 1), each(10, 10_000_000))
  grids = List.filled_by(count, station => {
    (first, second) = if station == worst { (1, 6) } else { (2 * (station % 2), 0) }
    List.filled_by(16, x => u32(step * if x < 8 { first } else { second }))
  })

  picks = List.filled_by(count, station => Pick { station: u32(station), time: 0 })
  expect_plain_worst(Shape { nx: 16, ny: 1, nz: 1, spacing: 1 }, grids, picks, count)
}
