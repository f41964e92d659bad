import random
import ./batch { Direction }
import ./plain
import ./samples { Geology, any_cell, any_rock, flatten, medium_of, rock_of, times_in }

const corner = Cell { x: 0, y: 0, z: 0 }

test "the times are those of fast marching" (seed: u32, geology: Geology) {
  var rng = random.new(seed)
  rock = any_rock(edit rng, geology)
  source = any_cell(edit rng, rock.shape)
  expect times_in(rock, source) == plain.travel_times(rock, source)
}

test "no sweep increases a time, whatever its direction" (
  seed: u32,
  geology: Geology,
  order: List<Direction>,
) {
  var rng = random.new(seed)
  rock = any_rock(edit rng, geology)
  crust = medium_of(rock)
  var field = Field.new(crust, any_cell(edit rng, rock.shape), 1)
  for direction in order.first_items(16) {
    for index in 0..crust.crossings.places.size {
      for axis in 0..3 {
        field.agenda.wake(index, need(axis, (direction >> axis) & 1 == 1), 0, by: index)
      }
    }

    before = flatten(field, crust)
    _ = field.sweep(crust)
    for i, time in flatten(field, crust) { expect time <= before[i] }
  }
}

test "planes of more blocks than lanes give the same times" {
  set_time_limit(120s)
  var rng = random.new(1)
  rock = rock_of(
    Shape { nx: 41, ny: 42, nz: 34, spacing: 50 },
    cell => 900 + 200 * cell.z + rng.below(900),
  )
  source = Cell { x: 0, y: 7, z: 0 }
  expect times_in(rock, source, each(1, 3)) == plain.travel_times(rock, source)
}

test "a source that's alone in its block reaches the others" {
  rock = rock_of(Shape { nx: 9, ny: 1, nz: 1, spacing: 1 }, _ => 1000)
  times = times_in(rock, Cell { x: 8, y: 0, z: 0 })
  expect times == [800, 700, 600, 500, 400, 300, 200, 100, 0]
}

test "a grid can be one cell" {
  rock = rock_of(Shape { nx: 1, ny: 1, nz: 1, spacing: 1 }, _ => 1000)
  expect times_in(rock, corner) == [0]
}

test "blocks that the wave has left aren't swept again" {
  crust = medium_of(rock_of(Shape { nx: 32, ny: 32, nz: 32, spacing: 100 }, _ => 5000))
  var field = Field.new(crust, corner, 1)
  expect List.filled_by(99, _ => field.sweep(crust)).sum() == 64
  expect field.sweep(crust) == 0
}

// A first-order scheme can't follow the tight curve of the front near its source. That makes it
// late, by a number of cells that grows with the distance's logarithm: 0.58 ln d in space, 0.35 ln
// d in a plane.
test "in uniform rock a time is never early, and only as late as the scheme makes it" {
  shape = Shape { nx: 40, ny: 40, nz: 40, spacing: 100 }
  for i, time in times_in(rock_of(shape, _ => 5000), corner) {
    Cell { x, y, z } = shape.cell_at(i)
    distance = F64(x * x + y * y + z * z).sqrt()
    expect 0.0 <= F64(time) / 2000.0 - distance <= 0.58 * (1.0 + distance).ln()
  }
}

// The textbook time is x / v2 + 2 h sqrt(1 / v1² - 1 / v2²). The direct wave would take 10 s.
test "far from the source, the first wave is the one that ran along a faster layer" {
  shape = Shape { nx: 301, ny: 1, nz: 30, spacing: 100 }
  times = times_in(rock_of(shape, cell => if cell.z < 20 { 3000 } else { 5000 }), corner)
  expected = 30_000.0 / 5000.0 + 2.0 * 1950.0 * 4.0 / 15_000.0
  cells_late = (F64(times[300]) - expected * 100_000.0) / 3333.0

  // The wave meets the layer 25 cells from its source.
  expect 0.0 <= cells_late <= 0.35 * F64(26).ln()
  expect times[30] == 30 * 3333
}

test "rock that's too slow to count in ticks is refused" {
  shape = Shape { nx: 2001, ny: 1, nz: 1, spacing: 1000 }
  expect medium_of(rock_of(shape, cell => if cell.x == 7 { 99 } else { 100 })) fails :to_cross(
    Cell { x: 7, .. }
  )
  mud = rock_of(shape, _ => 100)
  expect times_in(mud, corner) fails :to_reach(Cell { x: 2000, .. })
  expect times_in(mud, Cell { ..corner, x: 1 })[2000] == 1_999_000_000
}
