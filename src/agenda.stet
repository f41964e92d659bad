// Decides which blocks to sweep next, and in which direction. That never changes the final times,
// but it decides how often a block is swept before it has them.
//
// Waves go outward, so a sweep starts at the source, and crosses the four quarters of the grid
// together, a diagonal plane of each at a time. Sweeps go down and up in turn. A block skips a
// sweep if nothing has changed around it, or if the change came from the other way. It also waits
// until a rising horizon gets to the time of that change, since a quicker wave might still overtake
// it.
import ./batch { Direction, Job }

// What a block needs: bit `2 * axis` asks for a sweep forward along that axis, and the next bit for
// one backward. Any sweep takes every change into account, but only these carry it far.
pub type Needs = u8 where it < 64

pub const any_sweep: Needs = 63

pub inline fn need(axis: Int, is_backward: Bool) -> Needs {
  Needs(1 << (2 * axis + Int(is_backward)))
}

type Entry {
  position: [u16; 3],
  direction: u8 where it < 8,  // How it was last swept. At first that's away from the source.
  needs: Needs = 0,            // It's asleep if this is 0.
  since: u32 = 0,              // The earliest of the times that woke it.
  is_listed: Bool = false,     // It's in `awake`.
  is_queued: Bool = false,     // It's in `planes`.
  is_held: Bool = false,       // `next_jobs` has seen it, so its neighbors have to wait.
}

pub type Agenda {
  counts: [Int; 3],
  home: [Int; 3],

  // The last entry is for everything that's outside the grid, and never wakes.
  entries: List<Entry>,

  // Every block that's awake, and perhaps some that have been swept since.
  awake: List<Size> = [],

  // What's left of this sweep. The planes before `plane` are empty.
  planes: List<List<Size>>,
  plane: Size = 0,
  queued: Size = 0,
  is_upward: Bool = true,
  has_begun: Bool = false,
  horizon: u32 = 0,
}
  // Each block knows where it is.
  claim every index in 0..@entries.size - 1 { is_at(@counts, index, @entries[index].position) }

  // No block that's awake is forgotten.
  claim every entry in @entries {
    if entry.needs != 0 { entry.is_listed }
  }
  claim every index, entry in @entries {
    if entry.is_listed { @awake.has(index) }
  }

  // No block is queued twice, and the outside never is.
  claim every index in @awake { index < @entries.size - 1 }
  claim every plane in @planes {
    every index in plane { index < @entries.size - 1 and @entries[index].is_queued }
  }
  claim has_no_repeats(@planes)

spec fn is_at(counts: [Int; 3], index: Int, position: [u16; 3]) -> Bool {
  [x, y, z] = position
  x < counts[0] and y < counts[1] and z < counts[2] and index == x + counts[0] * (y + counts[1] * z)
}

spec fn has_no_repeats(planes: [List<Size>]) -> Bool {
  every p in 0..planes.size {
    every q in 0..planes.size {
      every i in 0..planes[p].size {
        every j in 0..planes[q].size {
          if planes[p][i] == planes[q][j] { p == q and i == j }
        }
      }
    }
  }
}

pub spec fn Agenda.is_awake(self, index: Int) -> Bool {
  0 <= index < @entries.size and @entries[index].needs != 0
}

pub spec fn Agenda.is_asleep(self) -> Bool {
  every entry in @entries { entry.needs == 0 }
}

// It's 1 for two blocks that share a face.
spec fn steps_between(a: [u16; 3], b: [u16; 3]) -> Int {
  (Int(a[0]) - b[0]).abs() + (Int(a[1]) - b[1]).abs() + (Int(a[2]) - b[2]).abs()
}

spec fn are_apart(jobs: [Job], entries: [Entry]) -> Bool {
  (every job in jobs { job.index < entries.size - 1 }) and every j in 0..jobs.size {
    every i in 0..j {
      steps_between(entries[jobs[i].index].position, entries[jobs[j].index].position) > 1
    }
  }
}

// `counts` is the grid's size in blocks, and `home` is the position of the source's block.
pub fn Agenda.new(counts: [Int; 3], home: [Int; 3]) -> Agenda {
  require counts.all(count => count > 0)

  var entries = List<Entry>()
  entries.reserve_exact(counts[0] * counts[1] * counts[2] + 1)
  for z in 0..counts[2] {
    for y in 0..counts[1] {
      invariant entries.size == counts[0] * (y + counts[1] * z)

      for x in 0..counts[0] {
        outward = u8(x < home[0]) + 2 * u8(y < home[1]) + 4 * u8(z < home[2])
        entries.push(Entry { position: [u16(x), u16(y), u16(z)], direction: outward })
      }
    }
  }

  entries.push(Entry { position: [0; 3], direction: 0 })
  Agenda { counts, home, entries, planes: List.filled_by(counts.sum(), _ => List<Size>()) }
}

// A block that's woken ahead of the sweep may join it, and any other waits for a later one.
pub inline fn Agenda.wake(edit self, index: Size, needs: Needs, time: u32, by: Size) {
  claim every other in 0..@entries.size - 1 {
    @is_awake(other) == ((old self).is_awake(other) or (other == index and needs != 0))
  }

  if index == @entries.size - 1 { return }
  edit entry = @entries[index]
  entry.since = if entry.needs == 0 { time } else { min(entry.since, time) }
  entry.needs |= needs
  if not replace(edit entry.is_listed, true) { @awake.push(index) }
  if @is_due(index) and @plane_of(index) > @plane_of(by) { @queue(index) }
}

// A block's own change can't wait any longer than the one that woke it did.
pub fn Agenda.wake_again(edit self, index: Size, needs: Needs) {
  @wake(index, needs, @entries[index].since, by: index)
}

// Starts the next sweep, or returns false if every block is asleep.
pub fn Agenda.start_sweep(edit self) -> Bool {
  claim result == not @is_asleep()
  claim every index in 0..@entries.size { @is_awake(index) == (old self).is_awake(index) }

  var kept = 0
  for at in 0..@awake.size {
    invariant 0 <= kept <= at and @awake[at..] == (old @awake)[at..]
    invariant every index in @awake { index < @entries.size - 1 }
    invariant every i in 0..kept { @entries[@awake[i]].needs != 0 }
    invariant every index, entry in @entries {
      entry == Entry { ..(old @entries)[index], is_listed: entry.is_listed }
    }

    invariant every entry in @entries {
      if entry.needs != 0 { entry.is_listed }
    }

    invariant every index, entry in @entries {
      if entry.is_listed { @awake[..kept].has(index) or @awake[at..].has(index) }
    }

    index = @awake[at]
    edit entry = @entries[index]
    entry.is_listed = entry.needs != 0
    @awake[kept] = index
    kept += Int(entry.is_listed)
  }

  @awake.truncate(kept)
  if kept == 0 { return false }

  (@is_upward, @has_begun) = (not @is_upward, false)
  if not @is_upward {
    times = List.filled_by(samples, i => @entries[@awake[i * kept / samples]].since).sorted()
    @horizon = max(@horizon, times[samples_due - 1])
  }

  for at in 0..kept {
    if @is_due(@awake[at]) { @queue(@awake[at]) }
  }

  true
}

// The horizon is raised to take in about this share of the blocks that are awake. With fewer, a
// block is swept less often in vain, but there are too few at a time to fill the lanes.
const samples = 32
const samples_due = 12

inline fn Agenda.is_due(self, index: Size) -> Bool {
  entry = @entries[index]
  (entry.since <= @horizon) & (not entry.is_queued) & (entry.is_backward(2) == @is_upward)
}

// Along each axis a block goes the way that it needs, or else the way that it last went.
inline fn Entry.is_backward(self, axis: Int) -> Bool {
  forward = @needs & need(axis, false) != 0
  backward = @needs & need(axis, true) != 0
  if forward == backward { (@direction >> axis) & 1 == 1 } else { backward }
}

fn Agenda.queue(edit self, index: Size) {
  proved require index < @entries.size - 1 and not @entries[index].is_queued

  plane = @plane_of(index)
  @planes[plane].push(index)
  @plane = if @queued == 0 { plane } else { min(@plane, plane) }
  @queued += 1
  @entries[index].is_queued = true
}

// Counts the steps from the top or the bottom of the source's column.
inline fn Agenda.plane_of(self, index: Size) -> Size {
  [x, y, z] = @entries[index].position
  (x - @home[0]).abs() + (y - @home[1]).abs() + if @is_upward { @counts[2] - 1 - z } else { z }
}

// Takes up to `most` blocks off the sweep's first plane, and puts them to sleep. If that has too
// few to fill the lanes, they're joined by blocks of the next planes that touch no earlier one. So
// no two jobs share a face. It returns no jobs once the sweep is over.
pub fn Agenda.next_jobs(edit self, most: Size) -> List<Job> {
  // No two jobs are the same block, or share a face.
  claim are_apart(result, @entries)

  // A block only goes to sleep by becoming a job.
  claim every index in 0..@entries.size {
    @is_awake(index) == ((old self).is_awake(index) and result.all(job => job.index != index))
  }

  var jobs = List<Job>(), held = List<Size>(), plane = @plane
  while jobs.size < most and held.size < min(@queued, look_ahead * most) {
    invariant are_taken(jobs, @planes) and every job in jobs { @entries[job.index].is_held }

    var at = @planes[plane].size
    while at > 0 and jobs.size < most {
      invariant are_as_awake(@entries, old @entries) and are_apart(jobs, old @entries)
      invariant are_taken(jobs, @planes) and every job in jobs { @entries[job.index].is_held }

      at -= 1
      job = @job(@planes[plane][at])
      held.push(job.index)
      @entries[job.index].is_held = true
      if job.behind.any(index => @entries[index].is_held) { continue }
      if job.ahead.any(index => @entries[index].is_held) { continue }
      @planes[plane].swap_remove(at)
      jobs.push(job)
    }

    plane += 1
  }

  for index in held { @entries[index].is_held = false }
  for job in jobs { @entries[job.index].is_queued = false }

  @queued -= jobs.size
  if replace(edit @has_begun, true) and jobs.size < fewest_jobs {
    @end_sweep()
    return []
  }

  for done, job in jobs {
    invariant every index, each in @entries {
      each.position == (old @entries)[index].position
        and (each.needs != 0)
          == ((old @entries)[index].needs != 0 and jobs[..done].all(other => other.index != index))
    }

    edit entry = @entries[job.index]
    (entry.direction, entry.needs) = (u8(job.direction), 0)
  }

  while @queued > 0 and @planes[@plane].is_empty() { @plane += 1 }
  jobs
}

spec fn are_taken(jobs: [Job], planes: [List<Size>]) -> Bool {
  every job in jobs {
    every plane in planes {
      every index in plane { index != job.index }
    }
  }
}

spec fn are_as_awake(entries: [Entry], before: [Entry]) -> Bool {
  entries.size == before.size and every index, entry in entries {
    entry.position == before[index].position and entry.needs == before[index].needs
  }
}

// The last few blocks of a sweep wait for the next one, unless they're all that it has.
const fewest_jobs = 12

fn Agenda.end_sweep(edit self) {
  claim are_as_awake(@entries, old @entries)

  while @queued > 0 {
    for index in @planes[@plane] { @entries[index].is_queued = false }
    @queued -= @planes[@plane].size
    @planes[@plane].clear()
    @plane += 1
  }
}

// `next_jobs` gives up filling the lanes after it has seen this many blocks for each.
const look_ahead = 4

pub inline fn Agenda.job(self, index: Size) -> Job {
  // It names every block that shares a face with this one.
  claim result.index == index
  claim every other in 0..@entries.size - 1 {
    if index < @entries.size - 1
        and steps_between(@entries[other].position, @entries[index].position) == 1 {
      result.behind.has(other) or result.ahead.has(other)
    }
  }

  entry = @entries[index]
  direction = Int(entry.is_backward(0)) + 2 * Int(entry.is_backward(1)) + 4 * Int(@is_upward)
  var job = Job { index, direction: Direction(direction), behind: [0; 3], ahead: [0; 3] }
  strides = [1, @counts[0], @counts[0] * @counts[1]]
  outside = @entries.size - 1
  for axis in 0..3 {
    low = if entry.position[axis] > 0 { index - strides[axis] } else { outside }
    high = if entry.position[axis] < @counts[axis] - 1 { index + strides[axis] } else { outside }
    (job.behind[axis], job.ahead[axis]) = if job.is_backward(axis) {
      (high, low)
    } else {
      (low, high)
    }
  }

  job
}
