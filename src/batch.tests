import random
import ./plain

type JobCount = Int where 1 <= it <= lanes

type Cells = [u32; block_size]

// Jobs with random times, each with six random neighbors of its own. Job k's neighbors start at
// index `count + 6 * k`, in the order low x, high x, low y, high y, low z, high z.
type Scene { times: List<Cells>, crossings: List<Cells> }

fn cells_by(cell: fn() -> u32) -> Cells {
  var cells = [u32(0); block_size]
  for edit each in cells { each = cell() }
  cells
}

// From blocks where every cell is lowered to ones where hardly any is, both narrow and wide.
fn any_times(edit rng: random.Rng) -> Cells {
  spread = [1, 104, 1000, 100_000][rng.below(4)]
  cells_by(() => match rng.below(if spread < 1000 { 2000 } else { 10 }) {
    0 => wall
    1 => stencil.unreached
    else => u32(5000 + rng.below(spread))
  })
}

fn any_scene(seed: u32, count: JobCount) -> Scene {
  var rng = random.new(seed)
  times = List.filled_by(7 * count, _ => any_times(edit rng))
  crossings = List.filled_by(count, _ => {
    is_wide = rng.below(8) == 0
    cells_by(() => u32(100 + rng.below(if is_wide and rng.below(9) == 0 { 90_000 } else { 200 })))
  })

  Scene { times, crossings }
}

// A block that has only one number gets no page.
fn packed(all: [Cells]) -> Blocks {
  var grid = Blocks.new()
  for index, cells in all {
    grid.push_uniform(cells[0])
    if cells.any(cell => cell != cells[0]) { grid.set(index, cells) }
  }

  grid
}

fn Scene.neighbor(self, lane: Int, face: Int) -> Size { @crossings.size + 6 * lane + face }

fn Scene.sweep(edit self, directions: [Direction]) -> Batch {
  jobs = List.filled_by(directions.size, lane => {
    var job = Job { index: lane, direction: directions[lane], behind: [0; 3], ahead: [0; 3] }
    for axis in 0..3 {
      back = (job.direction >> axis) & 1
      job.behind[axis] = @neighbor(lane, 2 * axis + back)
      job.ahead[axis] = @neighbor(lane, 2 * axis + 1 - back)
    }

    job
  })

  var batch = Batch.new(), times = packed(@times)
  batch.sweep(jobs, times, packed(@crossings))
  batch.save(jobs, edit times)
  for lane in 0..jobs.size {
    for i, edit time in @times[lane] { time = times.line(lane, i / 8 % 8, i / 64)[i % 8] }
  }

  batch
}

// A coordinate of -1 or 8 is in a neighbor.
fn Scene.time(self, lane: Int, x: Int, y: Int, z: Int) -> u32 {
  cell = (x + 8) % 8 + (y + 8) % 8 * 8 + (z + 8) % 8 * 64
  face = [x < 0, x > 7, y < 0, y > 7, z < 0, z > 7].find(true) else return @times[lane][cell]
  @times[@neighbor(lane, face)][cell]
}

fn Scene.sweep_plainly(edit self, lane: Int, direction: Direction) {
  for i in 0..512 {
    x = if direction & 1 == 0 { i % 8 } else { 7 - i % 8 }
    y = if direction & 2 == 0 { i / 8 % 8 } else { 7 - i / 8 % 8 }
    z = if direction & 4 == 0 { i / 64 } else { 7 - i / 64 }
    neighbors = [(1, 0, 0), (0, 1, 0), (0, 0, 1)].map(((dx, dy, dz)) => {
      Int(min(@time(lane, x - dx, y - dy, z - dz), @time(lane, x + dx, y + dy, z + dz)))
    })

    cell = x + 8 * y + 64 * z
    time = plain.arrival(neighbors, @crossings[lane][cell])
    edit own = @times[lane][cell]
    if own != wall and time < own { own = u32(time) }
  }
}

test "every lane gets the times of three nested loops" (
  seed: u32,
  count: JobCount,
  first: Direction,
) {
  var scene = any_scene(seed, count), expected = any_scene(seed, count), rng = random.new(seed)
  directions = List.filled_by(count, _ => Direction(first ^ rng.below(4)))
  _ = scene.sweep(directions)
  for lane, direction in directions {
    expected.sweep_plainly(lane, direction)
    expect scene.times[lane] == expected.times[lane]
  }
}

test "a cell with walls all around it keeps its time" {
  var scene = Scene { times: List.filled(7, [wall; block_size]), crossings: [[100; block_size]] }
  scene.times[0][cell_at(3, 3, 3)] = 5000
  _ = scene.sweep([0])
  expect scene.times[0][cell_at(3, 3, 3)] == 5000
}

fn Batch.is_settled(self) -> Bool { @is_unsettled.all(row => row[0] == 0) }

test "a block that's called settled has nothing left to lower" (seed: u32, first: Direction) {
  var scene = any_scene(seed, 1), direction = first
  while not scene.sweep([direction]).is_settled() { direction = (direction + 1) % 8 }
  settled = scene.times[0]
  scene.sweep_plainly(0, 7 - direction)
  expect scene.times[0] == settled
}

test "a wave wakes the blocks ahead of it, and only once" {
  unreached = [u32(stencil.unreached); block_size]
  walls = [wall; block_size]
  var scene = Scene {
    times: [unreached, [0; block_size], unreached, walls, walls, walls, unreached],
    crossings: [[100; block_size]],
  }

  first = scene.sweep([0])
  expect scene.times[0][cell_at(7, 3, 3)] == 800
  expect first.wakes_ahead.map(row => row[0]) == [800, unchanged, 100]
  expect first.wakes_behind.all(row => row[0] == unchanged)
  second = scene.sweep([0])
  expect second.is_settled()
  expect [second.wakes_behind, second.wakes_ahead].all(rows => rows.all(row => row[0] == unchanged))
}

// The earliest of the cells on this face that were lowered to before the cell across from them.
fn Scene.wake_time(self, before: Scene, lane: Int, axis: Int, is_high: Bool) -> u32 {
  var earliest = unchanged
  for i, time in @times[lane] {
    var at = [i % 8, i / 8 % 8, i / 64]
    if at[axis] != (if is_high { 7 } else { 0 }) or time == before.times[lane][i] { continue }
    at[axis] = if is_high { 8 } else { -1 }
    across = @time(lane, at[0], at[1], at[2])
    if across != wall and time < across { earliest = min(earliest, time) }
  }

  earliest
}

test "every lane wakes just the neighbors that it may have lowered" (
  seed: u32,
  count: JobCount,
  first: Direction,
) {
  before = any_scene(seed, count)
  var scene = copy before, rng = random.new(seed)
  directions = List.filled_by(count, _ => Direction(first ^ rng.below(4)))
  batch = scene.sweep(directions)
  for lane, direction in directions {
    for axis in 0..3 {
      is_backward = (direction >> axis) & 1 == 1
      expect batch.wakes_behind[axis][lane] == scene.wake_time(before, lane, axis, is_backward)
      expect batch.wakes_ahead[axis][lane] == scene.wake_time(before, lane, axis, not is_backward)
    }
  }
}
