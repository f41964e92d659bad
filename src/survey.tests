import random
import ./grid { Rock, Shape }
import ./plain
import ./samples { Geology, any_cell, any_rock, flatten, medium_of, rock_of }

type CoreCount = Int where 1 <= it <= 6

// Returns the grids that come out before any failure, and the cell that the failure names.
fn run_all(
  rock: Rock,
  sources: [Cell],
  core_count: Int,
  overlaps: Bool,
) -> (List<List<u32>>, Cell?) {
  crust = medium_of(rock)
  var queue = Queue.new(crust, sources, core_count), grids = List<List<u32>>()
  loop {
    next = queue.next(crust) catch :to_reach(cell) { return (grids, cell) }
    field = next else return (grids, none)
    grids.push(flatten(field, crust))
    if overlaps { queue.advance(crust) }
  }
}

test "the stations' grids come out in order, on any number of cores" (
  seed: u32,
  geology: Geology,
  core_count: CoreCount,
  overlaps: Bool,
) {
  set_time_limit(120s)
  var rng = random.new(seed)
  rock = any_rock(edit rng, geology)
  sources = List.filled_by(1 + rng.below(6), _ => any_cell(edit rng, rock.shape))
  expect run_all(rock, sources, core_count, overlaps)
    == (sources.map(source => plain.travel_times(rock, source)), none)
}

test "the first station that fails is reported, at any thread count" {
  mud = rock_of(Shape { nx: 2003, ny: 1, nz: 1, spacing: 1000 }, _ => 100)
  sources = [1000, 1, 2002].map(x => Cell { x, y: 0, z: 0 })
  (grids, cell) = run_all(mud, sources, each(1, 2, 4), true)
  expect grids.size == 1 and cell == Cell { x: 2001, y: 0, z: 0 }
}
