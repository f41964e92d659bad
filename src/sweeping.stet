// Finds the travel time from one cell to all the others, by fast sweeping.
//
// The grid is cut into blocks. A sweep crosses it in one of eight diagonal directions, a plane of
// blocks at a time. No two blocks of a plane share a face, so they run together, and none can see
// what another is writing. Only the blocks that are awake get swept, and it's over when none is.
import parallel
import ./batch { Batch, Block, Direction, Job, block_size, lanes, side, wall }
import ./grid { Cell, Rock, Shape, Speed }
import ./stencil

pub type TooSlow =
  | to_cross(Cell)  // A wave needs more than `max_crossing` to cross this cell.
  | to_reach(Cell)  // It needs `unreached` or more to get here.

// The rock's crossing times, in blocks. One Medium serves every station.
pub type Medium { shape: Shape, counts: [Int; 3], crossings: List<Block> }

pub fn Medium.new(rock: Rock) -> Medium {
  shape = rock.shape
  crossing_by_speed = List.filled_by(1 << 16, speed => crossing_time(shape.spacing, max(speed, 1)))
  if rock.speeds.find_where(speed => crossing_by_speed[speed] > stencil.max_crossing)
      is some(index) {
    fail TooSlow.to_cross(shape.cell_at(index))
  }

  counts = shape.cube_counts(side)
  crossings = parallel.filled_by(counts[0] * counts[1] * counts[2], index => {
    var block = List.filled(block_size, u32(1))  // A wall's crossing time is never used.
    each_line(shape, position_of(counts, index), (in_block, in_grid, length) => {
      for x in 0..length {
        block[in_block + x] = u32(crossing_by_speed[rock.speeds[in_grid + x]])
      }
    })

    block
  })

  Medium { shape, counts, crossings }
}

// Rounded to the nearest tick.
fn crossing_time(meters: Int, speed: Int) -> Int {
  (meters * stencil.ticks_per_second + speed / 2) / speed
}

// Returns each cell's time in ticks, in the grid's order.
pub fn Medium.travel_times(self, source: Cell) -> List<u32> {
  var field = Field.new(self, source), sweeps = 0
  while not field.awake.is_empty() {
    field.sweep(self, directions[sweeps % 8])
    sweeps += 1
  }

  times = field.flatten(self)
  if times.find(stencil.unreached) is some(index) { fail TooSlow.to_reach(@shape.cell_at(index)) }
  times
}

// Waves from the surface dive and then come back up, so the four downward sweeps come first.
const directions: [Direction; 8] = [0, 1, 3, 2, 6, 7, 5, 4]

// The times so far. After the grid's own blocks comes one of walls, which surrounds them all.
type Field { times: List<Block>, awake: List<Size>, is_awake: List<Bool> }

fn Field.new(medium: Medium, source: Cell) -> Field {
  require source.x < medium.shape.nx, source.y < medium.shape.ny, source.z < medium.shape.nz

  count = medium.crossings.size
  var times = parallel.filled_by(count, index => {
    var block = List.filled(block_size, wall)
    each_line(medium.shape, position_of(medium.counts, index), (in_block, _, length) => {
      block[in_block..in_block + length].fill(stencil.unreached)
    })

    block
  })

  times.push(List.filled(block_size, wall))
  home = medium.block_at([source.x / side, source.y / side, source.z / side])
  times[home][batch.cell_at(source.x % side, source.y % side, source.z % side)] = 0

  // The source may be on a face of its block.
  var awake: List<Size> = [home], is_awake = List.filled(count, false)
  awake.extend(medium.neighbors(home).filter(index => index < count))
  for index in awake { is_awake[index] = true }
  Field { times, awake, is_awake }
}

spec fn are_no_later(blocks: [Block], before: [Block]) -> Bool {
  blocks.size == before.size and every i, block in blocks { batch.is_no_later(block, before[i]) }
}

spec fn came_from(jobs: [Job], before: [Block]) -> Bool {
  every job in jobs {
    job.index < before.size and batch.is_no_later(job.times, before[job.index])
  }
}

// A block that's woken ahead of the sweep joins it, and any other waits for the next one.
fn Field.sweep(edit self, medium: Medium, direction: Direction) {
  // A sweep never increases a cell's time.
  claim are_no_later(@times, old @times)

  var planes = List.filled_by(medium.counts.sum(), _ => List<Size>())
  for index in replace(edit @awake, []) { planes[medium.plane_of(index, direction)].push(index) }
  for plane in 0..planes.size {
    for index in planes[plane] { @is_awake[index] = false }
    for index in @sweep_plane(medium, planes[plane], direction) {
      if replace(edit @is_awake[index], true) { continue }
      ahead = medium.plane_of(index, direction)
      if ahead > plane { planes[ahead].push(index) } else { @awake.push(index) }
    }
  }
}

// Sweeps the blocks on all cores, and returns those that need another sweep because of it.
fn Field.sweep_plane(
  edit self,
  medium: Medium,
  blocks: [Size],
  direction: Direction,
) -> List<Size> {
  claim are_no_later(@times, old @times)

  // The blocks are moved out, so that the threads can edit them while they read the rest.
  var jobs = List<Job>()
  for index in blocks {
    invariant are_no_later(@times, old @times) and came_from(jobs, old @times)

    jobs.push(Job {
      index,
      times: replace(edit @times[index], []),
      neighbors: medium.neighbors(index),
    })
  }

  jobs.parallel_chunks(lanes, (_, edit group) => {
    invariant came_from(jobs, old @times)

    var scratch = Batch.new()
    scratch.sweep(edit group, @times, medium.crossings, direction)
  })

  var woken = List<Size>()
  for job in take jobs {
    if job.is_unsettled { woken.push(job.index) }
    for face in 0..6 {
      if job.wakes[face] { woken.push(job.neighbors[face]) }
    }

    @times[job.index] = take job.times
  }

  woken
}

fn Field.flatten(self, medium: Medium) -> List<u32> {
  shape = medium.shape
  var flat = List.filled(shape.cell_count(), u32(0))
  flat.parallel_chunks(side * shape.nx * shape.ny, (start, edit slab) => {
    z = start / (side * shape.nx * shape.ny)
    for y in 0..medium.counts[1] {
      for x in 0..medium.counts[0] {
        block = @times[medium.block_at([x, y, z])]
        each_line(shape, [x, y, z], (in_block, in_grid, length) => {
          slab[in_grid - start..][..length].copy_from(block[in_block..][..length])
        })
      }
    }
  })

  flat
}

// Passes where each line of a block's cells starts, in the block and in the grid, and its length.
// What's outside the grid is left out.
inline fn each_line(shape: Shape, position: [Int; 3], visit: fn(Int, Int, Int)) {
  corner = Cell { x: position[0] * side, y: position[1] * side, z: position[2] * side }
  for z in 0..min(side, shape.nz - corner.z) {
    for y in 0..min(side, shape.ny - corner.y) {
      in_grid = shape.index_of(Cell { x: corner.x, y: corner.y + y, z: corner.z + z })
      visit(batch.cell_at(0, y, z), in_grid, min(side, shape.nx - corner.x))
    }
  }
}

fn position_of(counts: [Int; 3], index: Int) -> [Int; 3] {
  [index % counts[0], index / counts[0] % counts[1], index / (counts[0] * counts[1])]
}

// Any position outside the grid gets the block of walls.
fn Medium.block_at(self, position: [Int; 3]) -> Size {
  [x, y, z] = position
  is_inside = 0 <= x < @counts[0] and 0 <= y < @counts[1] and 0 <= z < @counts[2]
  if is_inside { x + @counts[0] * (y + @counts[1] * z) } else { @crossings.size }
}

fn Medium.neighbors(self, index: Size) -> [Size; 6] {
  [x, y, z] = position_of(@counts, index)
  [
    @block_at([x - 1, y, z]),
    @block_at([x + 1, y, z]),
    @block_at([x, y - 1, z]),
    @block_at([x, y + 1, z]),
    @block_at([x, y, z - 1]),
    @block_at([x, y, z + 1]),
  ]
}

// Counts the steps from the corner where the sweep starts.
fn Medium.plane_of(self, index: Size, direction: Direction) -> Int {
  var plane = 0
  for axis, at in position_of(@counts, index) {
    plane += if (direction >> axis) & 1 == 0 { at } else { @counts[axis] - 1 - at }
  }

  plane
}
