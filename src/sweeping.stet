// Finds the travel time from one cell to all the others, by fast sweeping.
//
// The grid is cut into blocks. A sweep crosses it in one of eight diagonal directions, a plane of
// blocks at a time. No two blocks of a plane share a face, so they run together, and none can see
// what another is writing. Only the blocks that are awake get swept, and it's over when none is.
import ./agenda { Agenda, need }
import ./batch { Batch, Job, lanes, unchanged, wall }
import ./blocks { Blocks, block_size, side }
import ./grid { Cell, Rock, Shape, Speed }
import ./stencil

pub type TooSlow =
  | to_cross(Cell)  // A wave needs more than `max_crossing` to cross this cell.
  | to_reach(Cell)  // It needs `unreached` or more to get here.

// The rock's crossing times, in blocks. One Medium serves every station.
pub type Medium { shape: Shape, counts: [Int; 3], crossings: Blocks }

pub fn Medium.new(rock: Rock) -> Medium {
  shape = rock.shape
  crossing_by_speed = List.filled_by(1 << 16, speed => crossing_time(shape.spacing, max(speed, 1)))
  if rock.speeds.find_where(speed => crossing_by_speed[speed] > stencil.max_crossing)
      is some(index) {
    fail TooSlow.to_cross(shape.cell_at(index))
  }

  counts = shape.cube_counts(side)
  var crossings = Blocks.new()
  crossings.reset(counts[0] * counts[1] * counts[2], 1)
  for index in 0..crossings.places.size {
    var block = [u32(1); block_size]  // A wall's crossing time is never used.
    each_line(shape, position_of(counts, index), (in_block, in_grid, length) => {
      for x in 0..length {
        block[in_block + x] = u32(crossing_by_speed[rock.speeds[in_grid + x]])
      }
    })

    crossings.set(index, block)
  }

  Medium { shape, counts, crossings }
}

// Rounded to the nearest tick.
fn crossing_time(meters: Int, speed: Int) -> Int {
  (meters * stencil.ticks_per_second + speed / 2) / speed
}

// Returns each cell's time in ticks, in the grid's order.
pub fn Medium.travel_times(self, source: Cell, threads: Size = 1) -> List<u32> {
  var field = Field.new(self, source, threads)
  while field.agenda.start_sweep() { _ = field.sweep(self) }
  times = field.flatten(self)
  if times.find(stencil.unreached) is some(index) { fail TooSlow.to_reach(@shape.cell_at(index)) }
  times
}

// The times so far. After the grid's own blocks comes one of walls, which surrounds them all.
type Field { times: Blocks, agenda: Agenda, batches: List<Batch> }

fn Field.new(medium: Medium, source: Cell, threads: Size = 1) -> Field {
  require source.x < medium.shape.nx, source.y < medium.shape.ny, source.z < medium.shape.nz

  count = medium.crossings.places.size
  var times = Blocks.new()
  times.reset(count, stencil.unreached)
  times.push_uniform(wall)
  for index in 0..count {
    position = position_of(medium.counts, index)
    if medium.sticks_out(position) { times.set(index, medium.unreached_block(position)) }
  }

  position = [source.x / side, source.y / side, source.z / side]
  home = medium.block_at(position)
  var cells = medium.unreached_block(position)
  cells[blocks.cell_at(source.x % side, source.y % side, source.z % side)] = 0
  times.set(home, cells)

  // The source may be on a face of its block.
  var plan = Agenda.new(medium.counts, position)
  job = plan.job(home)
  for indexes in [job.behind, job.ahead, [home; 3]] {
    for index in indexes { plan.wake(index, agenda.any_sweep, 0, by: index) }
  }

  Field { times, agenda: plan, batches: List.filled_by(threads, _ => Batch.new()) }
}

fn Medium.sticks_out(self, position: [Int; 3]) -> Bool {
  [x, y, z] = position
  (x + 1) * side > @shape.nx or (y + 1) * side > @shape.ny or (z + 1) * side > @shape.nz
}

fn Medium.unreached_block(self, position: [Int; 3]) -> [u32; block_size] {
  var cells = [wall; block_size]
  each_line(@shape, position, (in_block, _, length) => {
    cells[in_block..in_block + length].fill(stencil.unreached)
  })

  cells
}

spec fn are_no_later(times: Blocks, before: Blocks) -> Bool {
  every index in 0..before.places.size {
    every i in 0..block_size {
      times.get(index, i % 8, i / 8 % 8, i / 64) <= before.get(index, i % 8, i / 8 % 8, i / 64)
    }
  }
}

// Returns how many blocks it swept.
fn Field.sweep(edit self, medium: Medium) -> Int {
  // A sweep never increases a cell's time.
  tested claim are_no_later(@times, old @times)

  var swept = 0
  loop {
    jobs = @agenda.next_jobs(lanes * @batches.size)
    if jobs.is_empty() { return swept }
    swept += jobs.size
    count = jobs.size.ceil_div(lanes)
    @batches[..count].parallel_each((i, edit batch) => {
      batch.sweep(jobs.chunk_up_to(i, lanes), @times, medium.crossings)
    })

    for i, batch in @batches[..count] {
      batch.save(jobs.chunk_up_to(i, lanes), edit @times)
      wake_after(batch, jobs.chunk_up_to(i, lanes), edit @agenda)
    }
  }
}

fn wake_after(batch: Batch, jobs: [Job], edit plan: Agenda) {
  for k, job in jobs {
    for axis in 0..3 {
      (onward, back) = (need(axis, job.is_backward(axis)), need(axis, not job.is_backward(axis)))
      (behind, ahead) = (batch.wakes_behind[axis][k], batch.wakes_ahead[axis][k])
      if batch.is_unsettled[axis][k] != 0 { plan.wake_again(job.index, back) }
      if behind != unchanged { plan.wake(job.behind[axis], back, behind, by: job.index) }
      if ahead != unchanged { plan.wake(job.ahead[axis], onward, ahead, by: job.index) }
    }
  }
}

fn Field.flatten(self, medium: Medium) -> List<u32> {
  var flat = List.filled(medium.shape.cell_count(), u32(0))
  for index in 0..medium.crossings.places.size {
    each_line(medium.shape, position_of(medium.counts, index), (in_block, in_grid, length) => {
      line = @times.line(index, in_block / side % side, in_block / (side * side))
      flat[in_grid..][..length].copy_from(line[..length])
    })
  }

  flat
}

// Passes where each line of a block's cells starts, in the block and in the grid, and its length.
// What's outside the grid is left out.
inline fn each_line(shape: Shape, position: [Int; 3], visit: fn(Int, Int, Int)) {
  corner = Cell { x: position[0] * side, y: position[1] * side, z: position[2] * side }
  for z in 0..min(side, shape.nz - corner.z) {
    for y in 0..min(side, shape.ny - corner.y) {
      in_grid = shape.index_of(Cell { x: corner.x, y: corner.y + y, z: corner.z + z })
      visit(blocks.cell_at(0, y, z), in_grid, min(side, shape.nx - corner.x))
    }
  }
}

fn position_of(counts: [Int; 3], index: Int) -> [Int; 3] {
  [index % counts[0], index / counts[0] % counts[1], index / (counts[0] * counts[1])]
}

// Any position outside the grid gets the block of walls.
fn Medium.block_at(self, position: [Int; 3]) -> Size {
  [x, y, z] = position
  is_inside = 0 <= x < @counts[0] and 0 <= y < @counts[1] and 0 <= z < @counts[2]
  if is_inside { x + @counts[0] * (y + @counts[1] * z) } else { @crossings.places.size }
}
