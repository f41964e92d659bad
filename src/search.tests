import random
import ./grid { Cell, Shape }
import ./plain
import ./probe { estimates_hold }
import ./records
import ./samples {
  Geology, NetworkSize, Noise, any_cell, any_grids, any_picks, any_rock, sift_grids, rock_of,
  times_in,
}
import ./sheet { readings_match }
import ./sifting { is_charted }
import ./stencil

fn fits_in(
  shape: Shape,
  grids: [List<u32>],
  events: [List<Pick>],
  visits_per_share: Size = 1000,
) -> List<Fit?> {
  searches: List<Search?> =
    events.map(picks => if picks.is_empty() { none } else { Search { picks } })
  sift_grids(shape, grids, searches, visits_per_share)
}

fn expect_plain_fits(
  shape: Shape,
  grids: [List<u32>],
  events: [List<Pick>],
  visits_per_share: Size = 1000,
) {
  for i, found in fits_in(shape, grids, events, visits_per_share) {
    picks = events[i]
    expect (found is none) == picks.is_empty()
    if found is some(fit) {
      expect (fit.index, fit.misfit) == plain.best_fit(grids, picks)
      expect fit.total == picks.sum(pick => Int(pick.time) - grids[pick.station][fit.index])
    }
  }
}

test "the search finds the cell that trying them all does" (
  seed: u32,
  geology: Geology,
  noise: Noise,
) {
  var rng = random.new(seed)
  rock = any_rock(edit rng, geology)
  grids = List.filled_by(6, _ => times_in(rock, any_cell(edit rng, rock.shape)))
  expect_plain_fits(rock.shape, grids, [any_picks(edit rng, grids, 1 + rng.below(6), noise.ticks)])
}

test "the search finds the same cell with dozens and hundreds of stations" {
  set_time_limit(120s)
  var rng = random.new(each(0..8))
  shape = Shape { nx: 9 + rng.below(12), ny: 1 + rng.below(12), nz: 1 + rng.below(10), spacing: 1 }
  count = each(NetworkSize.dozens, :hundreds).any_count(edit rng)
  grids = any_grids(edit rng, shape, count)
  events = Noise.all.flat_map(noise => {
    [count, count / 2].map(heard => any_picks(edit rng, grids, heard, noise.ticks))
  })

  expect_plain_fits(shape, grids, events)
}

// The search's claim would say nothing if real runs didn't meet its conditions.
fn search_for_any(seed: u32, network: NetworkSize, noise: Noise) -> (Answer, Fit?) {
  tested claim result.0.is_right() and readings_match(result.0.grids) and estimates_hold(result.0)
  tested claim any sifting.sift(chart, _, _, _) returned _ { is_charted(result.0, chart) }

  var rng = random.new(seed)
  shape = Shape { nx: 130, ny: 2, nz: 1, spacing: 1 }
  grids = any_grids(edit rng, shape, network.any_count(edit rng))
  picks = any_picks(edit rng, grids, grids.size, noise.ticks)
  (index, least) = plain.best_fit(grids, picks)
  total = picks.sum(pick => Int(pick.time) - grids[pick.station][index])
  fit = Fit { misfit: least, index, total }
  found = fits_in(shape, grids, [picks]) catch _ { panic("the times are in range") }
  (Answer { shape, grids, event: 0, picks, cell: shape.cell_at(index), fit }, found[0])
}

test "real searches meet the conditions of the proof" {
  set_time_limit(120s)
  (answer, found) = search_for_any(u32(each(0..2)), each(NetworkSize.all), each(Noise.all))
  expect found == answer.fit
}

// With two values, most cells tie. With huge ones, the sums don't fit in 64 bits.
test "grids that no rock would give are searched as well" (seed: u32, is_huge: Bool) {
  var rng = random.new(seed)
  shape = Shape { nx: 1 + rng.below(18), ny: 1 + rng.below(10), nz: 1 + rng.below(10), spacing: 1 }
  step = if is_huge { stencil.unreached - 1 } else { 1 }
  grids = List.filled_by(9, _ => List.filled_by(shape.cell_count(), _ => u32(rng.below(2) * step)))
  picks = List.filled_by(9, i => Pick { station: u32(i), time: u32(rng.below(2) * step) })
  expect_plain_fits(shape, grids, [picks])
}

test "an event in the last cell isn't put beyond the edge" {
  shape = Shape { nx: 5, ny: 6, nz: 9, spacing: 1 }
  grids = [List.filled(270, u32(0)), List.filled_by(270, i => u32(i))]
  picks = [Pick { station: 0, time: 0 }, Pick { station: 1, time: 999 }]
  expect fits_in(shape, grids, [picks])[0]?.index == shape.index_of(Cell { x: 4, y: 5, z: 8 })
}

// Up here a float can't tell 128 ticks apart.
test "cells that differ by less than a float can show are told apart" (seed: u32) {
  var rng = random.new(seed)
  shape = Shape { nx: 1 + rng.below(18), ny: 1 + rng.below(10), nz: 1 + rng.below(10), spacing: 1 }
  grids = List.filled_by(5, _ => {
    (base, slope) = (1_000_000_000 + rng.below(999_000_000), rng.below(3))
    List.filled_by(shape.cell_count(), i => u32(base + slope * i + rng.below(4)))
  })

  expect_plain_fits(shape, grids, [any_picks(edit rng, grids, 5, 1 + rng.below(50))])
}

// These have three levels, and several bands and stretches.
test "long, flat and deep grids are searched as well" {
  set_time_limit(120s)
  [nx, ny, nz] = each([2100, 1, 1], [1, 2100, 1], [1, 1, 2100], [140, 131, 1], [260, 17, 2])
  shape = Shape { nx, ny, nz, spacing: 100 }
  var rng = random.new(1)
  rock = rock_of(shape, cell => 3000 + (cell.x + cell.y + cell.z) % 300 * 10)
  grids = List.filled_by(4, _ => times_in(rock, any_cell(edit rng, shape)))
  expect_plain_fits(
    shape,
    grids,
    [1, 5000, 300_000].map(noise => any_picks(edit rng, grids, 4, noise)),
  )
}

test "events that don't fit in one round wait for the next" {
  shape = Shape { nx: 17, ny: 2, nz: 1, spacing: 100 }
  var rng = random.new(1)
  grids = List.filled_by(4, _ => times_in(rock_of(shape, _ => 5000), any_cell(edit rng, shape)))
  events = List.filled_by(200, _ => any_picks(edit rng, grids, rng.below(5), 3000))
  expect_plain_fits(shape, grids, events, 1)
}

test "a time that's out of range is refused wherever it is" (at: u16, is_negative: Bool) {
  shape = Shape { nx: 11, ny: 9, nz: 10, spacing: 1 }
  var grids = List.filled(2, List.filled(990, u32(stencil.unreached - 1)))
  grids[at % 2][at / 2 % 990] = if is_negative { 0xffff_ffff } else { stencil.unreached }
  expect fits_in(shape, grids, []) fails records.Invalid { .. }
}
