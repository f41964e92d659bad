// The command line. It exits with 1 if an input's contents are refused, and with 2 for a wrong
// option or a file that can't be read or written.
import cli
import cores
import io
import parallel
import random
import system
import tasks
import ./appraisal
import ./catalog { Catalog, Entry, MinStations }
import ./chart { Chart }
import ./events { Event }
import ./grid { Cell }
import ./grid_files { TimesFile }
import ./layers
import ./medium { Medium, TooSlow }
import ./pick_error { PickError }
import ./probe { estimates_hold }
import ./proofs/answer { Answer }
import ./records { Invalid }
import ./screening
import ./sheet { readings_match }
import ./sifting { Lost }
import ./simulation { Network }
import ./sites
import ./stations
import ./survey
import ./zeros

// No position or simulated arrival is made until the grids' zeros have been checked.
claim before Catalog.report(listed) { zeros.check(_, listed.station_zeros) returned _ }
claim before simulation.Network.record(_, _, _, _) { zeros.check returned _ }
claim before simulation.Quake.truth(_, _) { zeros.check returned _ }

// Computes travel times through rock, and locates earthquakes with them.
data Options {
  threads: Threads?,  // use at most N threads, which never changes a result
  command: Command,
}

type Threads = Int where it >= 1

type Command =
  | model(Model)        // build a grid of speeds from a description of layers
  | times(Times)        // compute each station's grid of travel times
  | simulate(Simulate)  // make up earthquakes, and print their arrivals
  | locate(Locate)      // list each event's likeliest position

data Model {
  layers: cli.File,
  out: cli.File,  // where to save the grid of speeds
}

data Times {
  speeds: cli.File,
  stations: cli.File,
  out: cli.File,  // where to save the grids of times
}

data Simulate {
  times: cli.File,
  events: simulation.EventCount = 10,  // how many to make up
  seed: Int = 1,                       // the same seed gives the same events
  noise: simulation.Noise = 0.0,       // the standard deviation of an arrival's error
  heard: simulation.Percent = 100,     // the chance that a station hears an event
  truth: cli.File?,                    // where to save the true positions
}

data Locate {
  times: cli.File,
  arrivals: cli.File,
  min_stations: MinStations = 4,  // leave an event unlocated if fewer than N heard it
  pick_error: PickError?,         // how far off a good arrival usually is
}

Options is cli.Cli { threads as "-j --threads N", command as "COMMAND" }
Model is cli.Cli { layers as "LAYERS", out as "-o --out SPEEDS" }

Times is cli.Cli {
  speeds as "SPEEDS", stations as "STATIONS", out as "-o --out TIMES"
}

Simulate is cli.Cli {
  times as "TIMES", noise as "--noise SECONDS", heard as "--heard PERCENT"
}

Locate is cli.Cli {
  times as "TIMES"
  arrivals as "ARRIVALS"
  min_stations as "--min-stations N"
  pick_error as "--pick-error SECONDS"
}

type Failure = refused(file: Text, reason: Text) | overwrites_input

fn main() -> u8 {
  options = cli.read<Options>("quake") catch e { return cli.report(e) }
  if options.threads is some(threads) { cores.at_most(threads) }
  run(options.command) catch e {
    return match e {
      Failure(:refused(file, reason)) => {
        io.report(1, "quake: {file}: {system.unquoted_line(reason)}")
      }
      Failure(:overwrites_input) => io.report(2, "quake: the output would overwrite an input")
      TooSlow(:to_cross(cell)) => too_slow("more than 10 seconds to cross", cell)
      TooSlow(:to_reach(cell)) => too_slow("20000 seconds or more to reach", cell)
      Lost(_) => panic("the search's bounds ruled out every cell")
      io.Error(error) => io.report(2, "quake: {error}")
    }
  }

  0
}

fn too_slow(what: Literal, cell: Cell) -> u8 {
  io.report(1, "quake: a wave would take {what} cell ({cell.x}, {cell.y}, {cell.z})")
}

fn run(command: Command) {
  match command {
    :model(options) => build_model(options)
    :times(options) => compute_times(options)
    :simulate(options) => simulate_events(options)
    :locate(options) => locate_events(options)
  }
}

fn build_model(options: Model) {
  check_output(options.out, [options.layers])
  rock = reading(options.layers, path => layers.parse(records.read(path)))
  grid_files.save_rock(options.out.path(), rock)
}

fn compute_times(options: Times) {
  check_output(options.out, [options.speeds, options.stations])
  (shape, slabs) = reading(options.speeds, path => grid_files.read_rock(path))
  network = reading(options.stations, path => stations.parse(records.read(path), shape))
  survey.save(options.out.path(), Medium.new(shape, slabs), network)
}

fn simulate_events(options: Simulate) {
  file = reading(options.times, path => TimesFile.open(path))
  var rng = random.new(options.seed)
  quakes = simulation.any_quakes(edit rng, file.shape, options.events)
  travel_times = reading(options.times, _ => file.read_cells(quakes.map(quake => quake.index)))
  if options.truth is some(truth) {
    check_output(truth, [options.times])
    io.save_or_print(truth.path(), add => {
      add("# event x y z origin\n")
      for quake in quakes { add(quake.truth(file.shape)) }
    })
  }

  network = Network { stations: file.stations, noise: options.noise, heard: options.heard }
  io.with_stdout(add => {
    add("# event station seconds\n")
    for i, quake in quakes {
      add(network.record(edit rng, quake, station => travel_times[station][i]))
    }
  })
}

fn locate_events(options: Locate) {
  // The list is made from the search's own fits and stations' cells, with the minimum that the user
  // asked for.
  claim before Catalog.report(listed) {
    listed.min_stations == options.min_stations
      and any fit_events(_, charted, _, least) returned fitted {
        catalog.have_same_fits(listed.entries, fitted)
          and least == listed.min_stations
          and charted.station_zeros == listed.station_zeros
      }
  }

  file = reading(options.times, path => TimesFile.open(path))
  report = file.unchanged_during(() => {
    (chart, all) = read_chart_and_events(options, file)
    report_on(options, file, chart, all) catch Invalid(e) {
      fail Failure.refused(options.times.text(), e.message)
    }
  })

  io.with_stdout(add => {
    for lines in report { add(lines) }
  })
}

// Returns the list in pieces.
fn report_on(options: Locate, file: TimesFile, chart: Chart, all: [Event]) -> List<Text> {
  // No arrival is made up, and none is left out of a fit unless its station is named.
  claim before Catalog.report(listed) {
    listed.entries.size == all.size and every i, event in all {
      entry = listed.entries[i]
      entry.event.name == event.name
        and (every arrival in entry.event.arrivals { event.arrivals.has(arrival) })
        and every arrival in event.arrivals {
          entry.event.arrivals.has(arrival)
            or entry.fit is none
            or appraisal.is_named(arrival.station, entry, file.stations)
        }
    }
  }

  // The pick error never changes which events are unlocated.
  claim before Catalog.report(listed) {
    listed.entries.size == all.size and every i, event in all {
      (sites.count(listed.entries[i].event.arrivals, chart.station_zeros) < options.min_stations)
        == (sites.count(event.arrivals, chart.station_zeros) < options.min_stations)
    }
  }

  var list = Catalog {
    shape: file.shape,
    station_zeros: chart.station_zeros,
    min_stations: options.min_stations,
    entries: fit_events(file, chart, all, options.min_stations),
  }

  error = options.pick_error else return list.report()

  asides = screening.bad_picks(file, chart, list.entries, error, options.min_stations)
  kept = parallel.filled_by(
    all.size,
    i => screening.keep(all[i], asides[i], chart.station_zeros, options.min_stations),
  )
  list.entries = fit_events(file, chart, kept, options.min_stations)
  appraisal.appraise(file, chart, edit list.entries, asides, error)
  list.is_appraised = true
  list.report()
}

fn fit_events(
  file: TimesFile,
  chart: Chart,
  all: [Event],
  min_stations: MinStations,
) -> List<Entry> {
  require chart.shape == file.shape
  claim if succeeds {
    result.size == all.size and every i, entry in result { identical(entry.event, all[i]) }
  }

  // Each event that enough stations heard gets the cell with the smallest misfit.
  // - It supposes that the bounds and estimates in floats hold for that cell, which is only tested.
  // - It's about the times that were read. Finding them in the file is only tested.
  claim every answer: Answer {
    if succeeds
        and answer.is_right()
        and answer.shape == file.shape
        and readings_match(answer.grids)
        and all.get(answer.event) is some(event)
        and sites.count(event.arrivals, chart.station_zeros) >= min_stations
        and answer.picks == event.picks()
        and chart.bounds_hold(answer.picks, sifting.goal_of(answer))
        and estimates_hold(answer) {
      result.size == all.size and result[answer.event].fit == answer.fit
    }
  }

  searches =
    parallel.map(all, event => catalog.search_for(event, chart.station_zeros, min_stations))
  fits = file.sift(chart, searches)
  parallel.filled_by(all.size, i => Entry { event: all[i], fit: fits[i] })
}

// One core reads the arrivals while the others start on the grids. If both files are wrong, it's
// the arrivals that are reported.
fn read_chart_and_events(options: Locate, file: TimesFile) -> (Chart, List<Event>) {
  var damage = ""
  (chart, all) = tasks.all(
    () => some(file.read_chart()) catch Invalid(e) {
      damage = e.message
      none
    },
    () => reading(options.arrivals, path => events.parse(records.read(path), file.stations)),
  )

  (chart else fail Failure.refused(options.times.text(), damage), all)
}

fn check_output(out: cli.File, inputs: [cli.File]) {
  for input in inputs {
    if io.is_same_file(out.path(), input.path()) { fail Failure.overwrites_input }
  }
}

// Adds the file's name to a complaint about its contents.
fn reading<T: Owned>(file: cli.File, read: fn(Path) -> T fails Invalid | io.Error) -> T {
  read(file.path()) catch Invalid(e) { fail Failure.refused(file.text(), e.message) }
}
