// Computes every station's times, and writes them in the stations' order.
//
// Writing a grid takes a good part of the time that computing it does, and only one thread can
// write. So while it writes one station's grid, each other core brings one of the next stations a
// share nearer to its end. There's one grid of times for each core, and it's used again and again.
import cores
import file_changes
import io
import parallel
import ./grid { Cell }
import ./grid_files
import ./medium { Medium, TooSlow }
import ./stations { Station }
import ./sweeping { Field }

pub fn save(path: Path, rock: Medium, network: [Station]) {
  header = grid_files.times_header(rock.shape, network.map(station => station.name))
  var queue = Queue.new(rock, network.map(station => station.cell), cores.count())
  if is_plain_file(path) {
    file_changes.save_by_writer(path, (edit writer) => {
      writer.add(header)
      while queue.next(rock) is some(run) {
        _ = parallel.both_complete(
          () => run.field.each_row(rock, bytes => writer.add(bytes)),
          () => queue.advance(rock),
        )
        queue.reuse(run)
      }
    })
  } else {
    io.save_or_print(path, add => {
      add(header)
      while queue.next(rock) is some(run) {
        run.field.each_row(rock, add)
        queue.reuse(run)
      }
    })
  }
}

// Only a Writer can be used beside a parallel loop, and it can't stand for a pipe, a device or a
// link.
fn is_plain_file(path: Path) -> Bool {
  stat = io.stat_no_follow(path) catch _ { return false }  // The save will report it.
  stat is none or stat?.kind == :file
}

// One station's work so far.
type Run { field: Field, stage: Stage, swept: Int = 0 }
type Stage = waiting(source: Cell) | sweeping | done(unreached: Cell?)

// Sweeps until the times are final, or at least `budget` more blocks have been swept.
fn Run.advance(edit self, rock: Medium, budget: Int) {
  if @stage is :waiting(source) {
    @field.start(rock, source)
    @stage = :sweeping
  }

  before = @swept
  while @stage is :sweeping and @swept - before < budget {
    count = @field.sweep(rock)
    @swept += count
    if count == 0 { @stage = :done(@field.first_unreached(rock)) }
  }
}

// The stations that are under way, in order, and those that have yet to start, last first.
type Queue { runs: List<Run>, sources: List<Cell>, budget: Int = Int.max_value() }

fn Queue.new(rock: Medium, sources: [Cell], core_count: Int) -> Queue {
  count = min(core_count, sources.size)

  // Cores that have no station of their own help with the others' planes.
  threads = core_count / max(min(core_count - 1, sources.size), 1)
  runs =
    sources[..count].map(source => Run { field: Field.new(rock, threads), stage: :waiting(source) })
  Queue { runs, sources: sources[count..].reversed() }
}

// Finishes the first run, and brings the others a share nearer.
fn Queue.advance(edit self, rock: Medium) {
  budget = @budget
  @runs.parallel_each(
    (i, edit run) => run.advance(rock, if i == 0 { Int.max_value() } else { budget })
  )
}

// Returns the next station's finished times. A failure waits its turn too, so it's the same one at
// any thread count.
fn Queue.next(edit self, rock: Medium) -> Run? {
  if (try @runs.first()).stage is not :done(_) { @advance(rock) }
  run = @runs.remove(0)
  if run.stage is :done(some(cell)) { fail TooSlow.to_reach(cell) }

  // Stations take about as long as each other.
  @budget = run.swept / max(@runs.size, 1)
  run
}

fn Queue.reuse(edit self, take run: Run) {
  if @sources.pop() is some(source) {
    @runs.push(Run { field: take run.field, stage: :waiting(source) })
  }
}
