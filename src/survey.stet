// Computes every station's times, and writes them in the stations' order.
//
// Writing a grid takes a good part of the time that computing it does, and only one thread can
// write. So while it writes one station's grid, each other core brings one of the next stations a
// share nearer to its end. A grid only takes memory as the wave gets to its blocks, and gives it
// back once it's written.
import cores
import file_changes
import io
import parallel
import ./grid { Cell }
import ./grid_files
import ./medium { Medium, TooSlow }
import ./stations { Station }
import ./sweeping { Field }

pub fn save(path: Path, rock: Medium, network: [Station]) {
  header = grid_files.times_header(rock.shape, network.map(station => station.name))
  var queue = Queue.new(rock, network.map(station => station.cell), cores.count())
  if is_plain_file(path) {
    file_changes.save_by_writer(path, (edit writer) => {
      writer.add(header)
      while queue.next(rock) is some(field) {
        _ = parallel.both_complete(
          () => field.each_row(rock, bytes => writer.add(bytes)),
          () => queue.advance(rock),
        )
      }
    })
  } else {
    io.save_or_print(path, add => {
      add(header)
      while queue.next(rock) is some(field) { field.each_row(rock, add) }
    })
  }
}

// Only a Writer can be used beside a parallel loop, and it can't stand for a pipe, a device or a
// link.
fn is_plain_file(path: Path) -> Bool {
  stat = io.stat_no_follow(path) catch _ { return false }  // The save will report it.
  stat is none or stat?.kind == :file
}

// One station's work so far.
type Run { source: Cell, field: Field? = none, is_done: Bool = false, unreached: Cell? = none }
  claim if @is_done { @field is some(field) and field.is_asleep() }

// Sweeps until the times are final, or until its work in all comes to `goal`.
fn Run.advance(edit self, rock: Medium, threads: Size, goal: Int) {
  if @field is none { @field = Field.new(rock, @source, threads) }
  edit field = @field else panic("it was just made")
  while not @is_done and field.work < goal {
    if field.sweep(rock) == 0 { (@is_done, @unreached) = (true, field.first_unreached(rock)) }
  }
}

type Queue {
  runs: List<Run>,  // The stations that are left, last first.
  core_count: Size,
  usual: Int,  // How much work a station is expected to take.
}

fn Queue.new(rock: Medium, sources: [Cell], core_count: Size) -> Queue {
  runs = sources.reversed().map(source => Run { source })
  Queue { runs, core_count, usual: rock.crossings.places.size * 3 / 2 }
}

// If a station takes more work than this for each block, writing is too small a job to keep a core
// for. That's so in tangled rock, and in a grid that's too small or thin to fill the lanes.
const heavy_work = 4

// Finishes the next station, and leaves each of those after it one more share short of its end.
// If the work is heavy, it finishes a station on every core instead.
fn Queue.advance(edit self, rock: Medium) {
  usual = @usual
  is_heavy = usual > heavy_work * rock.crossings.places.size
  if @runs.is_empty() or (is_heavy and @runs[@runs.size - 1].is_done) { return }
  count = min(if is_heavy { @core_count } else { max(@core_count - 1, 1) }, @runs.size)

  // Cores that have no station of their own help with the others' planes.
  threads = @core_count / count
  @runs.last_items(count).parallel_each((i, edit run) => {
    goal = if is_heavy or i == count - 1 { Int.max_value() } else { usual * (i + 1) / count }
    run.advance(rock, threads, goal)
  })
}

// Returns the next station's finished times. A failure waits its turn too, so it's the same one at
// any thread count.
fn Queue.next(edit self, rock: Medium) -> Field? {
  // No station is left out, and no grid is handed over while a block of it is awake.
  claim if succeeds { (result is none) == (old @runs).is_empty() }
  claim if succeeds and result is some(field) { field.is_asleep() }

  if not (try @runs.last()).is_done { @advance(rock) }
  run = @runs.pop() else panic("there's a last run")
  if not run.is_done { panic("advancing finishes the next station") }
  if run.unreached is some(cell) { fail TooSlow.to_reach(cell) }
  field = take run.field else panic("a run that's done has its times")
  @usual = field.work
  field
}
