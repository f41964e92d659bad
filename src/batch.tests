import random
import ./plain

type JobCount = Int where 1 <= it <= lanes

// Jobs with random times, each with six random neighbors of its own.
type Scene { jobs: List<Job>, times: List<Block>, crossings: List<Block> }

fn any_times(edit rng: random.Rng) -> Block {
  // From blocks where every cell is lowered to ones where hardly any is.
  spread = [1, 104, 1000, 100_000][rng.below(4)]
  List.filled_by(block_size, _ => match rng.below(if spread < 1000 { 2000 } else { 10 }) {
    0 => wall
    1 => stencil.unreached
    else => u32(5000 + rng.below(spread))
  })
}

fn any_scene(seed: u32, count: JobCount) -> Scene {
  var rng = random.new(seed), scene = Scene { jobs: [], times: [], crossings: [] }
  for index in 0..count {
    var neighbors = [Size(0); 6]
    for face in 0..6 { neighbors[face] = 6 * index + face }
    scene.jobs.push(Job { index, times: any_times(edit rng), neighbors })
    scene.crossings.push(List.filled_by(block_size, _ => u32(100 + rng.below(200))))
    for _ in 0..6 { scene.times.push(any_times(edit rng)) }
  }

  scene
}

fn Scene.sweep(edit self, direction: Direction) {
  var batch = Batch.new()
  batch.sweep(edit @jobs, @times, @crossings, direction)
}

// A coordinate of -1 or 8 is in a neighbor.
fn Scene.time(self, lane: Int, x: Int, y: Int, z: Int) -> u32 {
  job = @jobs[lane]
  cell = (x + 8) % 8 + (y + 8) % 8 * 8 + (z + 8) % 8 * 64
  face = [x < 0, x > 7, y < 0, y > 7, z < 0, z > 7].find(true) else return job.times[cell]
  @times[job.neighbors[face]][cell]
}

fn Scene.sweep_plainly(edit self, lane: Int, direction: Direction) {
  for i in 0..512 {
    x = if direction & 1 == 0 { i % 8 } else { 7 - i % 8 }
    y = if direction & 2 == 0 { i / 8 % 8 } else { 7 - i / 8 % 8 }
    z = if direction & 4 == 0 { i / 64 } else { 7 - i / 64 }
    neighbors = [(1, 0, 0), (0, 1, 0), (0, 0, 1)].map(((dx, dy, dz)) => {
      Int(min(@time(lane, x - dx, y - dy, z - dz), @time(lane, x + dx, y + dy, z + dz)))
    })

    cell = x + 8 * y + 64 * z
    time = plain.arrival(neighbors, @crossings[lane][cell])
    edit own = @jobs[lane].times[cell]
    if own != wall and time < own { own = u32(time) }
  }
}

test "every lane gets the times of three nested loops" (
  seed: u32,
  count: JobCount,
  direction: Direction,
) {
  var scene = any_scene(seed, count), expected = any_scene(seed, count)
  scene.sweep(direction)
  for lane in 0..count {
    expected.sweep_plainly(lane, direction)
    expect scene.jobs[lane].times == expected.jobs[lane].times
  }
}

test "a block that's called settled has nothing left to lower" (seed: u32, first: Direction) {
  var scene = any_scene(seed, 1), direction = first
  loop {
    scene.sweep(direction)
    if not scene.jobs[0].is_unsettled { break }
    direction = (direction + 1) % 8
  }

  settled = scene.jobs[0].times
  scene.sweep_plainly(0, 7 - direction)
  expect scene.jobs[0].times == settled
}

test "a wave wakes the blocks ahead of it, and only once" {
  unreached = List.filled(block_size, u32(stencil.unreached))
  var scene = Scene {
    jobs: [Job { index: 0, times: unreached, neighbors: [0, 1, 2, 2, 2, 1] }],
    times: [List.filled(block_size, u32(0)), unreached, List.filled(block_size, wall)],
    crossings: [List.filled(block_size, u32(100))],
  }

  scene.sweep(0)
  expect scene.jobs[0].times[cell_at(7, 3, 3)] == 800
  expect scene.jobs[0].wakes == [false, true, false, false, false, true]
  scene.sweep(0)
  expect scene.jobs[0].wakes == [false; 6] and not scene.jobs[0].is_unsettled
}
