// Finds the travel time from one cell to all the others, by fast sweeping.
//
// The grid is cut into blocks, and each is swept in one of eight diagonal directions. No two blocks
// of a diagonal plane share a face, so they run together, and none can see what another is writing.
// Only the blocks that are awake get swept, and it's over when none is.
import ./agenda { Agenda, any_sweep, need }
import ./batch { Batch, Job, are_no_later, lanes, unchanged, wall }
import ./blocks { Blocks, block_size, side }
import ./grid { Cell, Shape, position_of }
import ./medium { Medium, each_line }
import ./stencil

// The times from one source. After the grid's own blocks comes one of walls, which surrounds them
// all.
pub type Field {
  times: Blocks,
  agenda: Agenda,
  batches: List<Batch>,
  pub readonly work: Int = 0,  // How many lanes have been swept so far, whether full or not.
}
  claim @times.is_unshared()

// The blocks of a plane are shared out among this many threads.
pub fn Field.new(rock: Medium, source: Cell, threads: Size) -> Field {
  require source.x < rock.shape.nx, source.y < rock.shape.ny, source.z < rock.shape.nz, threads > 0

  count = rock.crossings.places.size
  var times = Blocks.filled(count, stencil.unreached)
  times.push_uniform(wall)
  for index in 0..count {
    position = position_of(rock.counts, index)
    if sticks_out(rock.shape, position) { times.set(index, unreached_block(rock.shape, position)) }
  }

  position = [source.x / side, source.y / side, source.z / side]
  home = position[0] + rock.counts[0] * (position[1] + rock.counts[1] * position[2])
  var cells = unreached_block(rock.shape, position)
  cells[blocks.cell_at(source.x % side, source.y % side, source.z % side)] = 0
  times.set(home, cells)

  // The source may be on a face of its block.
  var agenda = Agenda.new(rock.counts, position)
  job = agenda.job(home)
  for indexes in [job.behind, job.ahead, [home; 3]] {
    for index in indexes { agenda.wake(index, any_sweep, 0, by: index) }
  }

  Field { times, agenda, batches: List.filled_by(threads, _ => Batch.new()) }
}

fn sticks_out(shape: Shape, position: [Int; 3]) -> Bool {
  [x, y, z] = position
  (x + 1) * side > shape.nx or (y + 1) * side > shape.ny or (z + 1) * side > shape.nz
}

fn unreached_block(shape: Shape, position: [Int; 3]) -> [u32; block_size] {
  var cells = [wall; block_size]
  each_line(shape, position, (in_block, _, length) => {
    cells[in_block..in_block + length].fill(stencil.unreached)
  })

  cells
}

// No block is waiting for a sweep.
pub spec fn Field.is_asleep(self) -> Bool { @agenda.is_asleep() }

// Makes the next sweep that has any blocks, and returns how many. It returns 0 once the times are
// final.
pub fn Field.sweep(edit self, rock: Medium) -> Int {
  // A sweep never increases a cell's time.
  claim are_no_later(@times, old @times)

  // The sweeps only end when no block is awake.
  claim result > 0 or @is_asleep()

  var swept = 0
  loop {
    jobs = @agenda.next_jobs(lanes * @batches.size)
    if jobs.is_empty() {
      if swept > 0 or not @agenda.start_sweep() { return swept }
      continue
    }

    swept += jobs.size
    count = jobs.size.ceil_div(lanes)
    @work += count * lanes
    @batches[..count].parallel_each((i, edit batch) => {
      batch.sweep(jobs.chunk_up_to(i, lanes), @times, rock.crossings)
    })

    spec before = @times
    prove every i in 0..count { @batches[i].is_no_later(jobs.chunk_up_to(i, lanes), before) }
    for i, batch in @batches[..count] {
      invariant are_no_later(@times, before)

      batch.save(jobs.chunk_up_to(i, lanes), edit @times)
      wake_after(batch, jobs.chunk_up_to(i, lanes), edit @agenda)
    }
  }
}

fn wake_after(batch: Batch, jobs: [Job], edit agenda: Agenda) {
  for k, job in jobs {
    for axis in 0..3 {
      (onward, back) = (need(axis, job.is_backward(axis)), need(axis, not job.is_backward(axis)))
      (behind, ahead) = (batch.wakes_behind[axis][k], batch.wakes_ahead[axis][k])
      if batch.is_unsettled[axis][k] != 0 { agenda.wake_again(job.index, back) }
      if behind != unchanged { agenda.wake(job.behind[axis], back, behind, by: job.index) }
      if ahead != unchanged { agenda.wake(job.ahead[axis], onward, ahead, by: job.index) }
    }
  }
}

// Returns the first cell in the grid's order that no wave got to in time.
pub simd fn Field.first_unreached(self, rock: Medium) -> Cell? {
  var first: Size? = none
  for index in 0..rock.crossings.places.size {
    if not @times.may_have(index, stencil.unreached) { continue }
    each_line(rock.shape, position_of(rock.counts, index), (in_block, in_grid, length) => {
      line = @times.line(index, in_block / side % side, in_block / (side * side))
      if line[..length].find(stencil.unreached) is some(x) {
        first = min(first else in_grid + x, in_grid + x)
      }
    })
  }

  first.map(index => rock.shape.cell_at(index))
}

// Passes the times in the grid's order, as little-endian bytes, whole rows along x at a time.
pub fn Field.each_row<E>(self, rock: Medium, add: fn([u8]) fails E) {
  [across, rows_of_blocks, _] = rock.counts
  stride = 4 * side * across
  var bytes = List.filled(side * stride, u8(0))
  for z in 0..rock.shape.nz {
    for y in 0..rock.shape.ny by side {
      @times.unpack(across * (y / side + rows_of_blocks * (z / side)), across, z % side, edit bytes)
      rows = bytes[..min(side, rock.shape.ny - y) * stride]
      if stride == 4 * rock.shape.nx {
        add(rows)
      } else {
        for row in rows.chunks(stride) { add(row[..4 * rock.shape.nx]) }
      }
    }
  }
}
