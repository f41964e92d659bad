// Sweeps up to eight blocks side by side, one in each vector lane.
//
// Each cell of a block waits for the ones before it, so vectors can't help within a block. But the
// blocks of a diagonal plane don't touch, so they can all take the same step at once.
import ./stencil

pub const side = 8
pub const block_size = side * side * side
pub const lanes = 8

// A number for each cell of a block. The cell (x, y, z) is at x + side * (y + side * z).
pub type Block = List<u32>

// The time of a cell that's outside the grid, which never changes. Unsigned, it's later than any
// time, so no cell takes its time from a wall. Signed, it's earlier than any, so it never calls for
// another sweep.
pub const wall: u32 = 0xffff_ffff

// Bits 0, 1 and 2 are set if the sweep goes backward along x, y and z.
pub type Direction = Int where 0 <= it < 8

// A block that's been taken out of its grid to be swept. The faces are in the order low x, high x,
// low y, high y, low z, high z.
pub data Job {
  index: Size,
  times: Block,
  neighbors: [Size; 6],           // The index of the block beyond each face.
  wakes: [Bool; 6] = [false; 6],  // The sweep may have opened a quicker path into that neighbor.
  is_unsettled: Bool = false,     // Another sweep may lower more of this block's times.
}

pub spec fn is_no_later(times: [u32], before: [u32]) -> Bool {
  times.size <= before.size and every cell, time in times { time <= before[cell] }
}

// One number from each of the blocks.
type Row = [u32; lanes]

// The blocks' times are held inside a layer of their neighbors' cells, which is called the halo.
const padded_side = side + 2
const padded_size = padded_side * padded_side * padded_side

// Scratch space, which carries nothing from one sweep to the next.
pub type Batch {
  times: [Row; padded_size],
  crossings: [Row; block_size],
  lowered: [Row; block_size],  // A cell's new time, or a wall if the sweep didn't change it.
}

pub inline fn Batch.new() -> Batch {
  Batch {
    times: [[0; lanes]; padded_size],
    crossings: [[0; lanes]; block_size],
    lowered: [[0; lanes]; block_size],
  }
}

// Updates each cell of each job once. `times` has the neighbors, and `crossings` has the jobs' own
// crossing times.
pub simd fn Batch.sweep(
  edit self,
  edit jobs: [Job],
  times: [Block],
  crossings: [Block],
  direction: Direction,
) {
  require 1 <= jobs.size <= lanes
  claim every k, job in jobs {
    job.index == (old jobs)[k].index and is_no_later(job.times, (old jobs)[k].times)
  }

  @load(jobs, times, crossings)
  unsettled = @update(direction)
  wakes = @find_wakes()
  @store(edit jobs)
  for lane, edit job in jobs {
    job.is_unsettled = unsettled[lane] != 0
    for face in 0..6 { job.wakes[face] = wakes[face][lane] != 0 }
  }
}

simd fn Batch.load(edit self, jobs: [Job], times: [Block], crossings: [Block]) {
  claim every k in 0..min(jobs.size, lanes) {
    every cell in 0..block_size {
      cell < jobs[k].times.size and @times[padded(cell)][k] == jobs[k].times[cell]
    }
  }

  own = in_lanes(jobs, job => job.times[..block_size])
  prove every k in 0..min(jobs.size, lanes) {
    jobs[k].times.size >= block_size and own[k] == jobs[k].times[..block_size]
  }

  own_crossings = in_lanes(jobs, job => crossings[job.index][..block_size])
  for line in 0..side * side {
    invariant @is_loaded(own, line * side)

    transpose(own, line * side, edit @times, padded_at(0, line % side, line / side))
    transpose(own_crossings, line * side, edit @crossings, line * side)
  }

  for high in 0..2 {
    invariant @is_loaded(own, block_size)

    halo = if high == 1 { side } else { -1 }
    facing = if high == 1 { 0 } else { side - 1 }
    along_x = in_lanes(jobs, job => times[job.neighbors[high]][..block_size])
    along_y = in_lanes(jobs, job => times[job.neighbors[2 + high]][..block_size])
    along_z = in_lanes(jobs, job => times[job.neighbors[4 + high]][..block_size])
    for i in 0..side {
      invariant @is_loaded(own, block_size)

      transpose(along_y, cell_at(0, facing, i), edit @times, padded_at(0, halo, i))
      transpose(along_z, cell_at(0, i, facing), edit @times, padded_at(0, i, halo))
      for y in 0..side {
        invariant @is_loaded(own, block_size)

        for k in 0..lanes {
          @times[padded_at(halo, y, i)][k] = along_x[k][cell_at(facing, y, i)]
        }
      }
    }
  }
}

// Returns a nonzero number in each lane where a cell fell below one that was already swept.
simd fn Batch.update(edit self, direction: Direction) -> Row {
  claim every at in 0..padded_size {
    every k in 0..lanes { @times[at][k] <= (old @times)[at][k] }
  }

  step_x = if direction & 1 == 0 { 1 } else { -1 }
  step_y = if direction & 2 == 0 { padded_side } else { -padded_side }
  step_z = if direction & 4 == 0 { padded_side * padded_side } else { -padded_side * padded_side }
  var unsettled = [u32(0); lanes]
  for visit in visits[direction] {
    at = Int(visit.padded)
    cell = Int(visit.cell)
    behind = [@times[at - step_x], @times[at - step_y], @times[at - step_z]]
    ahead = [@times[at + step_x], @times[at + step_y], @times[at + step_z]]
    var updated = @times[at], lowered = [wall; lanes]
    for k in 0..lanes {
      time = stencil.arrival(
        min(behind[0][k], ahead[0][k]),
        min(behind[1][k], ahead[1][k]),
        min(behind[2][k], ahead[2][k]),
        @crossings[cell][k],
      )

      before = updated[k]
      updated[k] = if before == wall { wall } else { min(before, time) }
      is_lower = updated[k] != before
      latest_behind =
        max(max(i32.wrap(behind[0][k]), i32.wrap(behind[1][k])), i32.wrap(behind[2][k]))
      lowered[k] = if is_lower { time } else { wall }
      unsettled[k] |= if is_lower & (i32.wrap(time) < latest_behind) { wall } else { 0 }
    }

    @lowered[cell] = lowered
    @times[at] = updated
  }

  unsettled
}

// A cell only takes its time from earlier ones. So a neighbor needs another sweep only if a cell on
// the face between them was lowered, and is now earlier than the cell across from it.
simd fn Batch.find_wakes(self) -> [Row; 6] {
  var wakes = [[u32(0); lanes]; 6]
  for i in 0..side {
    for j in 0..side {
      @compare(cell_at(0, j, i), padded_at(-1, j, i), edit wakes[0])
      @compare(cell_at(side - 1, j, i), padded_at(side, j, i), edit wakes[1])
      @compare(cell_at(j, 0, i), padded_at(j, -1, i), edit wakes[2])
      @compare(cell_at(j, side - 1, i), padded_at(j, side, i), edit wakes[3])
      @compare(cell_at(j, i, 0), padded_at(j, i, -1), edit wakes[4])
      @compare(cell_at(j, i, side - 1), padded_at(j, i, side), edit wakes[5])
    }
  }

  wakes
}

inline fn Batch.compare(self, cell: Int, across: Int, edit wakes: Row) {
  for k in 0..lanes {
    time = @lowered[cell][k]
    wakes[k] |= if (time != wall) & (i32.wrap(time) < i32.wrap(@times[across][k])) {
      wall
    } else {
      0
    }
  }
}

simd fn Batch.store(self, edit jobs: [Job]) {
  claim every k in 0..min(jobs.size, lanes) { @is_stored(jobs[k], (old jobs)[k], k, block_size) }

  for line in 0..side * side {
    invariant every k in 0..min(jobs.size, lanes) {
      @is_stored(jobs[k], (old jobs)[k], k, line * side)
    }

    from = padded_at(0, line % side, line / side)
    var lines = [[u32(0); side]; lanes]
    for k in 0..lanes {
      for x in 0..side { lines[k][x] = @times[from + x][k] }
    }

    for k in 0..lanes {
      if k < jobs.size {
        jobs[k].times[line * side..line * side + side].copy_from(lines[k])
      }
    }
  }
}

// Each lane has the first `count` cells of its block.
spec fn Batch.is_loaded(self, blocks: [[u32]; lanes], count: Int) -> Bool {
  every k, block in blocks {
    every cell in 0..min(count, block_size) {
      cell < block.size and @times[padded(cell)][k] == block[cell]
    }
  }
}

// The job has the first `count` cells of its lane, and is otherwise as it was.
spec fn Batch.is_stored(self, job: Job, before: Job, lane: Int, count: Int) -> Bool {
  0 <= lane < lanes
    and job.index == before.index
    and job.times.size == before.times.size
    and every cell, time in job.times {
      time
        == if cell < min(count, block_size) {
          @times[padded(cell)][lane]
        } else {
          before.times[cell]
        }
    }
}

// Where a block's cell is held.
spec fn padded(cell: Int) -> Int { 111 + cell % 8 + cell / 8 % 8 * 10 + cell / 64 * 100 }

// Lanes that have no job of their own repeat the last one, and their results are dropped.
inline fn in_lanes(jobs: [Job], block: fn(Job) -> [u32]) -> [[u32]; lanes] {
  var blocks = [block(jobs[0]); lanes]
  for lane in 1..lanes { blocks[lane] = block(jobs[min(lane, jobs.size - 1)]) }
  blocks
}

// Copies a line of cells from each block into that block's lane.
inline fn transpose<n>(blocks: [[u32]; lanes], from: Int, edit rows: [Row; n], to: Int) {
  // The ranges are checked ahead of the loops, which couldn't be vectorized with a guard in them.
  require 0 <= from <= block_size - side, 0 <= to <= n - side
  claim every at in 0..n {
    every k in 0..lanes {
      rows[at][k]
        == if to <= at < to + side { blocks[k][from + at - to] } else { (old rows)[at][k] }
    }
  }

  var lines = [[u32(0); side]; lanes]
  for k in 0..lanes { lines[k].copy_from(blocks[k][from..][..side]) }
  var turned = [[u32(0); lanes]; side]
  for x in 0..side {
    for k in 0..lanes { turned[x][k] = lines[k][x] }
  }

  for x in 0..side { rows[to + x] = turned[x] }
}

pub inline fn cell_at(x: Int, y: Int, z: Int) -> Int { x + side * (y + side * z) }

inline fn padded_at(x: Int, y: Int, z: Int) -> Int {
  x + 1 + padded_side * (y + 1 + padded_side * (z + 1))
}

type Visit { cell: u16 where it < block_size, padded: u16 where 111 <= it <= 888 }

// The cells in the order that each direction visits them. That's by diagonals, which gives the same
// times as three nested loops, but lets the processor work on the next cell before this one is
// done.
const visits = List.filled_by(8, direction => visits_for(direction))

fn visits_for(direction: Int) -> List<Visit> {
  forward = List.filled_by(block_size, i => [i % side, i / side % side, i / (side * side)])
  forward.sorted_by(steps => steps.sum()).map(steps => {
    x = if direction & 1 == 0 { steps[0] } else { side - 1 - steps[0] }
    y = if direction & 2 == 0 { steps[1] } else { side - 1 - steps[1] }
    z = if direction & 4 == 0 { steps[2] } else { side - 1 - steps[2] }
    Visit { cell: u16(cell_at(x, y, z)), padded: u16(padded_at(x, y, z)) }
  })
}
