// These tests run the real main on a simulated machine.
import file_details
import random
import sim
import server/scenarios {
  CommandResult, check_all_or_nothing, main_host, read_file, read_file_bytes, run_command,
  write_file,
}
import ./grid { Shape }
import ./misfit { Pick }
import ./plain { station_name }

const crust = "grid 10 9 6 1000\nlayer 0 4000\nlayer 3000 6000\n"
const network = "NW 0 0 0\nNE 9500 0 0\nSW 0 8500 0\nSE 9500 8500 0\nMID 4500 3500 0\n"
const no_line_ending = "its last line has no line ending, so it may be cut short"

fn with_tool(scene: fn()) {
  scenarios.run(main, autostart: false, files: [("crust", crust), ("network", network)], scene)
}

fn expect_quiet(command: Str) { expect run_command(command) == CommandResult {} }

fn expect_list(command: Str, stdout: Str) {
  expect run_command(command) == CommandResult { stdout }
}

fn expect_error(command: Str, exit_code: Int, message: Str) {
  expect run_command(command) == CommandResult { exit_code, stderr: "quake: {message}\n" }
}

// Makes the files "speeds" and "times".
fn prepare(layers: Str, stations: Str) {
  write_file("crust", layers)
  write_file("stations", stations)
  expect_quiet("model crust -o speeds")
  expect_quiet("times speeds stations -o times")
}

test "model saves a header and the speeds" with scenarios {
  with_tool(() => {
    write_file("thin", "grid 1 1 2 50\nlayer 0 258\nlayer 50 3\n")
    expect_quiet("model thin -o speeds")
    expect read_file_bytes("speeds") == concat(["quake-speeds 1 1 2 50\n", [2, 1, 3, 0]])
  })
}

test "a file that's wrong, missing or also the output is named" with scenarios {
  with_tool(() => {
    write_file("bad", "grid 1 1 1 1\nlayer 7 100\n")
    expect_error("model bad -o speeds", 1, "bad: line 2: the first layer's top must be 0")
    expect_error("model x -o speeds", 2, "\"x\": no such file or folder")
    expect_error("model crust -o ./crust", 2, "the output would overwrite an input")
    expect read_file_bytes("speeds") is none
  })
}

test "text that isn't UTF-8 is refused" with scenarios {
  with_tool(() => {
    write_file("latin", concat([crust, "# Z", [0xfc], "rich\n"]))
    expect_error("model latin -o speeds", 1, "latin: it isn't UTF-8 text")
  })
}

test "whatever fails, model leaves a whole file or none" with scenarios {
  with_tool(() => check_all_or_nothing("model crust -o speeds"))
}

test "times saves a header and each station's grid" with scenarios {
  with_tool(() => {
    write_file("speeds", concat(["quake-speeds 3 1 1 2\n", [100, 0, 200, 0, 0xe8, 3]]))
    write_file("two", "A 0 0 0\nB 5 1 1\n")
    var expected = copy "quake-times 3 1 1 2 A B\n".bytes
    for time in [0, 1000, 1200, 3000, 1000, 0] { expected.put_le32(u32(time)) }
    expect_quiet("{each("", "-j 1 ", "-j 3 ")}times speeds two -o times")
    expect read_file_bytes("times") == expected
  })
}

test "whatever fails, times leaves a whole file or none" with scenarios {
  with_tool(() => {
    write_file("speeds", concat(["quake-speeds 3 1 1 2\n", [100, 0, 200, 0, 0xe8, 3]]))
    write_file("two", "A 0 0 0\nB 5 1 1\n")
    check_all_or_nothing("times speeds two -o times")
  })
}

test "a damaged grid of speeds is refused" with scenarios {
  (contents, message) = each(
    ("", "it isn't a quake-speeds file"),
    ("quake-speeds 1 1\n", "its first line is incomplete"),
    ("quake-speeds 1 1 1 1 1\nab", "its first line has too many fields"),
    ("quake-speeds 1 1 1 1\na", "it has 22 bytes, but its first line calls for 23"),
    ("quake-speeds 1 1 1 1\nabc", "it has 24 bytes, but its first line calls for 23"),
    ("quake-speeds 1 1 1 1\n\0\0", "a cell's speed is 0"),
    (
      "quake-speeds 65535 65535 65535 1\n",
      "it has 33 bytes, but its first line calls for 562924184010783",
    ),
  )

  with_tool(() => {
    write_file("speeds", contents)
    expect_error("times speeds network -o times", 1, "speeds: {message}")
  })
}

test "rock that's too slow is refused, and nothing is saved" with scenarios {
  (layers, message) = each(
    ("grid 2 1 1 1000\nlayer 0 99\n", "more than 10 seconds to cross cell (0, 0, 0)"),
    ("grid 2001 1 1 1000\nlayer 0 100\n", "20000 seconds or more to reach cell (2000, 0, 0)"),
  )

  with_tool(() => {
    write_file("mud", layers)
    write_file("one", "A 0 0 0\n")
    expect_quiet("model mud -o speeds")
    expect_error("times speeds one -o times", 1, "a wave would take {message}")
    expect read_file_bytes("times") is none
  })
}

// A row of five cells that each take 0.1 s to cross, with a station in all but the middle one.
fn prepare_row() {
  prepare("grid 5 1 1 125\nlayer 0 1250\n", "A 0 0 0\nB 125 0 0\nC 375 0 0\nD 500 0 0\n")
}

test "locate lists positions, origin times and what it can't locate" with scenarios {
  with_tool(() => {
    prepare_row()
    write_file(
      "arrivals",
      """
        exact A 10.2\nexact B 10.1\nexact C 10.1\nexact D 10.2
        noisy A -6.89\nnoisy B -7.01\nnoisy C -6.79\nnoisy D -6.71
        faint A 1\nfaint B 1\nfaint C 1
        silent unheard

        """,
    )
    expect_list(
      "locate times arrivals",
      """
        # event x y z origin rms stations
        exact 312.5 62.5 62.5 10.00000 0.00000 4
        noisy 187.5 62.5 62.5 -7.00000 0.01000 4
        faint unlocated 3
        silent unlocated 0

        """,
    )

    expect run_command("locate times arrivals --min-stations 5").stdout
      .contains("exact unlocated 4")
    expect run_command("locate times arrivals --min-stations 3").exit_code == 2
  })
}

test "stations that share a cell count as one, and all their arrivals are used" with scenarios {
  with_tool(() => {
    prepare(
      "grid 8 8 4 1000\nlayer 0 4000\nlayer 2000 6000\n",
      """
        A 100 100 0\nA2 999 999 999\nB 7500 500 0\nB2 7505 505 0\nC 500 7500 0\nD 7500 7500 0
        NEXT 1000 999 999\nDEEP 100 100 1000

        """,
    )
    write_file(
      "arrivals",
      """
        QUIET unheard
        TWO A 11.28167\nTWO A2 11.28167\nTWO B 11.39953\nTWO B2 11.39953
        THREE A 21.28167\nTHREE A2 21.28167\nTHREE B 21.39953\nTHREE C 21.15235
        FOUR A 31.47194\nFOUR A2 31.50194\nFOUR B 31.82218\nFOUR B2 31.81218
        FOUR C 30.91657\nFOUR D 31.47194
        TWINS A2 41.47194\nTWINS B2 41.82218\nTWINS C 40.91657\nTWINS D 41.47194
        CLOSE A2 51.32442\nCLOSE NEXT 51.17652\nCLOSE DEEP 51.11578
        CLOSE B 50.90152\nCLOSE C 51.64456\nCLOSE D 51.32442
        ONE A 60.57112\nONE A2 60.57112
        FOUR unheard

        """,
    )
    expect_list(
      "locate times arrivals",
      """
        # event x y z origin rms stations
        QUIET unlocated 0
        TWO unlocated 2
        THREE unlocated 3
        FOUR 2500 5500 1500 30.00333 0.01247 4
        TWINS 2500 5500 1500 40.00000 0.00000 4
        CLOSE 5500 2500 2500 50.00000 0.00000 6
        ONE unlocated 1

        """,
    )

    expect_list(
      "locate times arrivals --min-stations 5",
      """
        # event x y z origin rms stations
        QUIET unlocated 0
        TWO unlocated 2
        THREE unlocated 3
        FOUR unlocated 4
        TWINS unlocated 4
        CLOSE 5500 2500 2500 50.00000 0.00000 6
        ONE unlocated 1

        """,
    )
  })
}

test "locate prints nothing if any arrival is wrong" with scenarios {
  with_tool(() => {
    prepare_row()
    write_file("arrivals", "one A 1\ntwo E 1\n")
    expect_error("locate times arrivals", 1, "arrivals: line 2: there's no station E")
  })
}

test "an arrival with commas isn't listed as an event" with scenarios {
  with_tool(() => {
    prepare_row()
    write_file("commas", "E1 A 1.5\nE1,B,1.6\nE1 C 1.7\nE1 D 1.8\n")
    expect_error(
      "locate times commas",
      1,
      "commas: line 2: expected EVENT STATION SECONDS or EVENT unheard",
    )
  })
}

test "arrivals that are cut off in a number aren't turned into a position" with scenarios {
  with_tool(() => {
    prepare_row()
    write_file("arrivals", "one A 10.2\none B 10.1\none C 10.1\none D 1")
    expect_error("locate times arrivals", 1, "arrivals: {no_line_ending}")
  })
}

test "a text file that's cut anywhere inside a line is refused" with scenarios {
  (text, command) = each(
    (crust, "model cut -o saved"),
    ("A 0 0 10\nB 125 0 100 # a well\n", "times speeds cut -o saved"),
    ("# picks\none A 10.2\ntwo unheard\n", "locate times cut"),
  )

  with_tool(() => {
    prepare_row()
    for size in 1..text.size {
      if text[size - 1] == '\n' { continue }
      write_file("cut", text[..size])
      expect_error(command, 1, "cut: {no_line_ending}")
    }

    expect read_file_bytes("saved") is none
    write_file("cut", text)
    expect run_command(command).exit_code == 0
  })
}

test "a damaged grid of times is refused" with scenarios {
  (contents, message) = each(
    ("quake-speeds 1 1 1 1\nab", "it isn't a quake-times file"),
    ("quake-times 1 1 1 1\n", "it has no stations"),
    ("quake-times 1 1 1 1 A A\n\0\0\0\0\0\0\0\0", "it lists a station twice"),
    ("quake-times 1 1 1 1 A B\n\0\0\0\0", "it has 28 bytes, but its first line calls for 32"),
    ("quake-times 1 1 1 1 A\nzzzz", "it has a time that's out of range"),
  )

  with_tool(() => {
    write_file("times", contents)
    write_file("arrivals", "")
    expect_error("locate times arrivals", 1, "times: {message}")
  })
}

// The stations are A, B, C and so on, and the cells are 2 m wide.
fn write_times(sides: [Int; 3], grids: [List<u32>]) {
  names = List.filled_by(grids.size, station => station_name(station)).join(" ")
  var contents = copy "quake-times {sides[0]} {sides[1]} {sides[2]} 2 {names}\n".bytes
  for times in grids { contents.put_le32s(times, time => time) }
  write_file("times", contents)
}

fn two_zeros(station: Str) -> Text {
  "times: station {station}'s grid has a time of 0 in more than one cell"
}

test "a grid that's partly zeroed is refused, even if no event uses it" with scenarios {
  with_tool(() => {
    write_times(
      [5, 1, 1],
      [
        [0, 25, 50, 75, 100],
        [25, 0, 25, 50, 75],
        [75, 50, 25, 0, 25],
        [100, 75, 50, 25, 0],
        [50, 25, 0, 25, 0],
      ],
    )
    write_file("arrivals", "E1 A 1.00050\nE1 B 1.00025\nE1 C 1.00025\nE1 D 1.00050\n")
    command =
      each("locate times arrivals", "simulate times --truth saved", "simulate times --events 0")
    expect_error(command, 1, two_zeros("E"))
    expect read_file_bytes("saved") is none
  })
}

// These have blocks that stick out of the grid, and parts that are read separately along y and z.
const odd_sides: List<[Int; 3]> = [[1, 1, 1], [3, 2, 1], [9, 9, 9], [1, 2, 140], [130, 35, 1]]

test "times are refused just if a station has two zeros, wherever they are" (seed: u32)
    with scenarios {
  set_time_limit(120s)
  var rng = random.new(seed)
  sides = odd_sides[rng.below(odd_sides.size)]
  size = sides[0] * sides[1] * sides[2]
  grids = List.filled_by(4, _ => {
    // Each of these has bytes that are 0.
    var times = List.filled_by(size, _ => u32(1) << (8 * rng.below(4)))
    for _ in 0..[0, 1, 1, 1, 2][rng.below(5)] {
      at = [0, size - 1, rng.below(size)][rng.below(3)]
      times[at..].first_items(if rng.below(8) == 0 { 100 } else { 1 }).fill(0)
    }

    times
  })

  with_tool(() => {
    write_times(sides, grids)
    write_file("arrivals", "one A 1\n")
    for command in ["locate times arrivals", "simulate times"] {
      match grids.find_where(times => times.count(time => time == 0) > 1) {
        some(station) => expect_error(command, 1, two_zeros(station_name(station)))
        none => expect run_command(command).exit_code == 0
      }
    }
  })
}

test "an event is located just if enough places heard it, wherever the stations are" (seed: u32)
    with scenarios {
  set_time_limit(120s)
  var rng = random.new(seed)
  [nx, ny, nz] = odd_sides[rng.below(odd_sides.size)]
  (size, minimum) = (nx * ny * nz, 4 + rng.below(2))

  // A station is in one of a few cells, or its grid has no 0. Some cells are 64 depths apart.
  cells = [0, 1 % size, nx * ny * 64 % size, size - 1, rng.below(size), rng.below(size)]
  homes = List.filled_by(10, _ => cells.get(rng.below(cells.size + 1)).map(cell => Int(cell)))
  grids = homes.map(home => {
    List.filled_by(size, index => u32(if home == index { 0 } else { 1 + rng.below(9000) }))
  })

  var arrivals = "", expected = "# event x y z origin rms stations\n"
  for heard in 1..=homes.size {
    picks = rng.sample(List.filled_by(homes.size, station => u32(station)), heard)
      .map(station => Pick { station, time: u32(10_000 + rng.below(9000)) })
    for pick in picks {
      arrivals.add("E{heard} {station_name(pick.station)} 0.{pick.time}\n")
    }

    places = Set.of(picks.filter_map(pick => homes[pick.station])).size
      + picks.count(pick => homes[pick.station] is none)
    line = plain.line(Shape { nx, ny, nz, spacing: 2 }, grids, picks, places, minimum)
    expected.add("E{heard} {line}\n")
  }

  with_tool(() => {
    write_times([nx, ny, nz], grids)
    write_file("arrivals", arrivals)
    expect_list("locate times arrivals --min-stations {minimum}", expected)
  })
}

test "stations whose grids have no 0 count separately, even if the grids match" with scenarios {
  with_tool(() => {
    write_times(
      [5, 1, 1],
      [[0, 25, 50, 75, 100], [100, 75, 50, 25, 0], [30, 5, 30, 55, 80], [30, 5, 30, 55, 80]],
    )
    write_file("arrivals", "E1 A 1.00050\nE1 B 1.00050\nE1 C 1.00030\nE1 D 1.00030\n")
    expect_list(
      "locate times arrivals",
      "# event x y z origin rms stations\nE1 5 1 1 1.00000 0.00000 4\n",
    )
  })
}

test "the shortest times that can be saved aren't taken for damage" with scenarios {
  with_tool(() => {
    prepare("grid 9 3 3 1\nlayer 0 65535\n", "A 4 1 1\nB 8 2 2\n")
    write_file("arrivals", "")
    expect run_command(each("locate times arrivals", "simulate times")).exit_code == 0
  })
}

test "if the arrivals and the times are both wrong, the arrivals are named" with scenarios {
  with_tool(() => {
    write_file("times", "quake-times 1 1 1 1 A\nzzzz")
    write_file("arrivals", "one B 1\n")
    expect_error("locate times arrivals", 1, "arrivals: line 1: there's no station B")
  })
}

test "whatever byte is in an input, it's accepted or refused with exit code 1" (at: u8, byte: u8)
    with scenarios {
  (name, command) = each(
    ("crust", "model crust -o saved"),
    ("speeds", "times speeds stations -o saved"),
    ("stations", "times speeds stations -o saved"),
    ("times", "simulate times"),
    ("times", "locate times arrivals"),
    ("times", "locate times arrivals --pick-error 0.01"),
    ("arrivals", "locate times arrivals"),
  )

  with_tool(() => {
    prepare_row()
    write_file("arrivals", "one A 10.2\none B 10.1\none C 10.1\none D 10.2\n")
    var contents = read_file_bytes(name) else panic("it was written")
    contents[at % contents.size] = byte
    write_file(name, contents)
    result = run_command(command)
    if result.exit_code != 0 { expect result.exit_code == 1 and result.stdout == "" }
  })
}

// Each command that reads a grid, and the file that has it.
table Reader | command: Str                              | grid: Str {
  times      | "times speeds stations -o saved"          | "speeds"
  simulate   | "simulate times --truth saved"            | "times"
  locate     | "locate times arrivals"                   | "times"
  appraise   | "locate times arrivals --pick-error 0.01" | "times"
}

type Change = other_numbers | other_header | out_of_range | zeroed | cut_short | longer

fn changed_grid(contents: [u8], change: Change) -> List<u8> {
  header = contents[..contents.find_or_end('\n') + 1]
  numbers = contents[header.size..]
  bad_byte: u8 = if header.starts_with("quake-speeds") { 0 } else { 255 }
  match change {
    :other_numbers => concat([header, List.filled_by(numbers.size, i => u8(i))])
    :other_header => concat([header.replace("A B", "B A").replace("125", "126"), numbers])
    :out_of_range => concat([header, List.filled(numbers.size, bad_byte)])
    :zeroed => concat([header, List.filled(numbers.size, u8(0))])
    :cut_short => copy header
    :longer => concat([contents, "more"])
  }
}

type Outcome { result: CommandResult, saved: List<u8>? }

fn Reader.run(self) -> Outcome {
  write_file("saved", "old")
  Outcome { result: run_command(@command), saved: read_file_bytes("saved") }
}

// Writes the inputs, and returns the outcome if nothing disturbs them.
fn Reader.prepare(self) -> Outcome {
  prepare_row()
  write_file("arrivals", "one A 10.2\none B 10.1\none C 10.1\none D 10.2\n")

  // With a bad pick, the grids are read to find it, to fit the rest and to count the region.
  if self is :appraise {
    write_file("six", "A 0 0 0\nB 125 0 0\nMID 250 0 0\nC 375 0 0\nD 500 0 0\nD2 500 0 0\n")
    write_file("arrivals", "one A 2.2\none B 2.1\none MID 2\none C 2.1\none D 2.2\none D2 3\n")
    expect_quiet("times speeds six -o times")
  }

  outcome = @run()
  expect outcome.result.exit_code == 0
  expect outcome.result.stdout.ends_with(" D2\n") == (self is :appraise)
  outcome
}

// Runs the command again and again, and interrupts it before each of its file operations in turn.
// Returns the outcomes, without repeats.
fn Reader.interrupted(self, interrupt: fn([u8]) fails io.Error) -> List<Outcome> {
  contents = read_file_bytes(@grid) else panic("it was saved")
  var outcomes = List<Outcome>()
  for operation in 1..=50 {
    write_file(@grid, contents)
    (outcome, interruption) = sim.pause_at_file_operation(
      operation,
      1m,
      () => @run(),
      _ => {
        _ = tasks.sleep(1s)  // The disk's clock has to tick.
        interrupt(contents) catch e { panic("{e}") }
      },
    )

    if operation == 50 { expect interruption is none }
    outcomes.push(outcome)
  }

  interrupt(contents)
  outcomes.dedup()
  outcomes
}

// With `keeps_time`, it puts the modification time back, as `cp -p` may.
fn overwrite(name: Str, contents: [u8], keeps_time: Bool) {
  main_host().run_function(() => {
    before = io.stat("./{name}") else panic("it was saved")
    write_file(name, contents)
    if keeps_time {
      file_details.set_times("./{name}", before.modified, before.modified)
    }
  })
}

test "nothing is printed or saved if a grid changes in place while it's read" with scenarios {
  with_tool(() => {
    (reader, change, keeps_time) = (each(Reader.all), each(Change.all), each(false, true))
    undisturbed = reader.prepare()
    outcomes = reader.interrupted(contents => {
      overwrite(reader.grid, changed_grid(contents, change), keeps_time)
    })

    // The change comes before it has read anything, while it reads, or after it has finished.
    stderr = "quake: \"{reader.grid}\": it has changed since it was read\n"
    stopped = Outcome { result: CommandResult { exit_code: 2, stderr }, saved: copy "old".bytes }
    expect outcomes == [reader.run(), stopped, undisturbed]
  })
}

test "a grid that's replaced while it's read does no harm" with scenarios {
  with_tool(() => {
    reader = each(Reader.all)
    undisturbed = reader.prepare()
    outcomes = reader.interrupted(contents => main_host().run_function(() => {
      io.save("./{reader.grid}", changed_grid(contents, :other_numbers))
    }))

    expect outcomes == [reader.run(), undisturbed]
  })
}

// Simulates events in the crust, and returns the lines that locate prints for them.
fn locate_simulated(options: Str) -> List<Text> {
  prepare(crust, network)
  write_file("arrivals", run_command("simulate times --truth truth {options}").stdout)
  run_command("locate times arrivals").stdout.lines()[1..].map(line => copy line)
}

test "events with exact arrivals are found where and when they were" with scenarios {
  with_tool(() => {
    found = locate_simulated("--events 40 --seed {each(1, 2)}")
    truth = read_file("truth") else panic("simulate saved it")
    expect found.size == 40 and found == truth.lines()[1..].map(line => "{line} 0.00000 5")
  })
}

test "just the events with fewer than four arrivals are unlocated" with scenarios {
  with_tool(() => {
    found = locate_simulated("--events 60 --heard 50 --noise 0.05")
    arrivals = read_file("arrivals") else panic("it was written")
    counts = List.filled_by(60, i => network.lines()
      .count(station => { arrivals.contains("\nE{i + 1} {station.cut(' ').0} ") }))

    expect found.size == 60 and [0, 3, 4].all(count => counts.has(count))
    for i, count in counts {
      expect (found[i] == "E{i + 1} unlocated {count}") == (count < 4)
    }
  })
}

test "simulate says which events were unheard" with scenarios {
  with_tool(() => {
    prepare_row()
    expect_list(
      "simulate times --events 2 --heard 0",
      "# event station seconds\nE1 unheard\nE2 unheard\n",
    )
  })
}

test "simulate refuses options that are out of range" with scenarios {
  option = each("--noise nan", "--noise=-1", "--heard 101", "--events=-1", "--truth times")
  with_tool(() => {
    prepare_row()
    result = run_command("simulate times {option}")
    expect result.exit_code == 2 and result.stdout == ""
  })
}

// Events with good picks, late ones and too few.
fn prepare_mixed_events() {
  prepare(
    "grid 12 12 6 1000\nlayer 0 4000\nlayer 2000 6000\n",
    """
      A 500 500 0\nA2 507 500 0\nB 11500 1500 0\nC 1500 11500 0\nD 10500 10500 0
      E 5500 6500 0\nF 6500 500 0\nG 500 5500 0
      H 11500 6500 0\nI 6500 11500 0\nMINE 8500 3500 3500

      """,
  )
  write_file(
    "arrivals",
    """
      GOOD A 11.811\nGOOD B 12.008\nGOOD C 11.281\nGOOD D 11.575\nGOOD E 10.657\nGOOD F 11.638
      GOOD G 11.163
      TOP A 22.080\nTOP B 21.742\nTOP C 22.087\nTOP D 21.734\nTOP E 20.418\nTOP MINE 21.016
      LOOSE A 31.571\nLOOSE B 31.609\nLOOSE C 31.832\nLOOSE D 31.808
      SIDE A 41.880\nSIDE B 42.829\nSIDE C 40.970\nSIDE D 42.287\nSIDE E 41.457\nSIDE G 40.876
      LATE A 51.794\nLATE B 51.283\nLATE C 52.009\nLATE D 53.554\nLATE E 50.902\nLATE F 51.081
      LATE G 51.557
      TWIN A 61.813\nTWIN A2 61.032\nTWIN B 61.849\nTWIN C 61.842\nTWIN D 61.812\nTWIN E 60.417
      FIVE A 71.807\nFIVE A2 71.807\nFIVE B 71.833\nFIVE C 72.433\nFIVE D 71.814\nFIVE E 70.419
      THREE A 81.658\nTHREE B 82.200\nTHREE C 81.412\nTHREE D 81.668\nTHREE E 80.552\nTHREE F 81.487
      THREE G 81.083\nTHREE H 80.021\nTHREE I 82.038\nTHREE MINE 80.963
      MANY A 91.662\nMANY B 92.199\nMANY C 91.405\nMANY D 91.661\nMANY E 90.541\nMANY F 91.018
      MANY G 91.080\nMANY H 90.025\nMANY I 92.012\nMANY MINE 90.969
      FEW A 101.658\nFEW A2 101.671\nFEW B 101.911\nFEW C 101.404

      """,
  )
}

test "without a pick error, every arrival is used and nothing is flagged" with scenarios {
  with_tool(() => {
    prepare_mixed_events()
    expect_list(
      "locate times arrivals",
      """
        # event x y z origin rms stations
        GOOD 4500 7500 2500 10.00333 0.00925 7
        TOP 6500 5500 500 19.99668 0.00852 6
        LOOSE 5500 4500 4500 29.93946 0.00318 4
        SIDE 500 8500 1500 40.00008 0.01103 6
        LATE 5500 2500 500 50.15793 0.50484 7
        TWIN 4500 4500 500 59.79987 0.24527 5
        FIVE 5500 4500 500 70.02265 0.17483 5
        THREE 5500 6500 2500 79.99600 0.52141 10
        MANY 6500 5500 500 89.78954 0.50998 10
        FEW unlocated 3

        """,
    )
  })
}

test "with a huge pick error, the region is the whole grid" with scenarios {
  with_tool(() => {
    prepare_mixed_events()
    expect_list(
      "locate times arrivals --pick-error 100",
      """
        # event x y z origin rms stations cells x0 y0 z0 x1 y1 z1 flags aside
        GOOD 4500 7500 2500 10.00333 0.00925 7 864 0 0 0 12000 12000 6000 edge
        TOP 6500 5500 500 19.99668 0.00852 6 864 0 0 0 12000 12000 6000 edge
        LOOSE 5500 4500 4500 29.93946 0.00318 4 864 0 0 0 12000 12000 6000 edge
        SIDE 500 8500 1500 40.00008 0.01103 6 864 0 0 0 12000 12000 6000 edge
        LATE 5500 2500 500 50.15793 0.50484 7 864 0 0 0 12000 12000 6000 edge
        TWIN 4500 4500 500 59.79987 0.24527 5 864 0 0 0 12000 12000 6000 edge
        FIVE 5500 4500 500 70.02265 0.17483 5 864 0 0 0 12000 12000 6000 edge
        THREE 5500 6500 2500 79.99600 0.52141 10 864 0 0 0 12000 12000 6000 edge
        MANY 6500 5500 500 89.78954 0.50998 10 864 0 0 0 12000 12000 6000 edge
        FEW unlocated 3

        """,
    )
  })
}

test "a pick error that isn't in range is refused by name" with scenarios {
  value = each("0", "0.000004", "100.00001", "-1", "nan", "soon")
  with_tool(() => {
    prepare_mixed_events()
    result = run_command("locate times arrivals --pick-error {value}")
    expect result.exit_code == 2 and result.stdout == "" and result.stderr.contains("--pick-error")
  })
}

test "a loose position has a larger box, and a poor one is flagged" with scenarios {
  with_tool(() => {
    prepare_mixed_events()
    list = run_command("locate times arrivals --pick-error 0.03").stdout
    expect list.contains(
      "LOOSE 5500 4500 4500 29.93946 0.00318 4 5 5000 4000 1000 6000 5000 6000 edge\n"
    )
    expect list.contains(
      "FIVE 5500 4500 500 70.02265 0.17483 5 2 5000 4000 0 7000 5000 1000 poor\n"
    )
  })
}

test "up to three bad picks are set aside, and named" with scenarios {
  with_tool(() => {
    prepare_mixed_events()
    expect_list(
      "locate times arrivals --pick-error 0.03",
      """
        # event x y z origin rms stations cells x0 y0 z0 x1 y1 z1 flags aside
        GOOD 4500 7500 2500 10.00333 0.00925 7 2 4000 7000 2000 5000 8000 4000 -
        TOP 6500 5500 500 19.99668 0.00852 6 1 6000 5000 0 7000 6000 1000 -
        LOOSE 5500 4500 4500 29.93946 0.00318 4 5 5000 4000 1000 6000 5000 6000 edge
        SIDE 500 8500 1500 40.00008 0.01103 6 1 0 8000 1000 1000 9000 2000 edge
        LATE 7500 4500 2500 49.99514 0.00482 6 3 7000 4000 2000 8000 5000 5000 - D
        TWIN 5500 5500 1500 59.99677 0.00825 5 1 5000 5000 1000 6000 6000 2000 - A2
        FIVE 5500 4500 500 70.02265 0.17483 5 2 5000 4000 0 7000 5000 1000 poor
        THREE 4500 6500 2500 80.00102 0.00810 7 1 4000 6000 2000 5000 7000 3000 - H I B
        MANY 6500 5500 500 89.78954 0.50998 10 1 6000 5000 0 7000 6000 1000 poor
        FEW unlocated 3

        """,
    )
  })
}

test "setting picks aside leaves the user's minimum" with scenarios {
  with_tool(() => {
    prepare_mixed_events()
    expect_list(
      "locate times arrivals --pick-error 0.03 --min-stations 7",
      """
        # event x y z origin rms stations cells x0 y0 z0 x1 y1 z1 flags aside
        GOOD 4500 7500 2500 10.00333 0.00925 7 2 4000 7000 2000 5000 8000 4000 -
        TOP unlocated 6
        LOOSE unlocated 4
        SIDE unlocated 6
        LATE 5500 2500 500 50.15793 0.50484 7 1 5000 2000 0 6000 3000 1000 poor
        TWIN unlocated 5
        FIVE unlocated 5
        THREE 4500 6500 2500 80.00102 0.00810 7 1 4000 6000 2000 5000 7000 3000 - H I B
        MANY 6500 5500 500 89.78954 0.50998 10 1 6000 5000 0 7000 6000 1000 poor
        FEW unlocated 3

        """,
    )
  })
}

test "a sum just at a limit is within it, and a tie goes to the first station" with scenarios {
  with_tool(() => {
    var times = copy "quake-times 3 1 1 10 U T S R Q P\n".bytes
    for time in [40, 42, 80, 40, 42, 20, 40, 38, 80, 40, 38, 20, 40, 40, 80, 40, 40, 20] {
      times.put_le32(u32(time))
    }

    write_file("times", times)
    write_file(
      "arrivals",
      """
        RIM P 1.00040\nRIM Q 1.00040\nRIM R 1.00040\nRIM S 1.00040\nRIM T 1.00040\nRIM U 1.00036
        PAST P 1.00040\nPAST Q 1.00040\nPAST R 1.00040\nPAST S 1.00040\nPAST T 1.00040
        PAST U 1.00035
        LIMIT P 1.00040\nLIMIT Q 1.00044\nLIMIT R 1.00042\nLIMIT S 1.00040\nLIMIT T 1.00040
        LIMIT U 1.00034
        OVER P 1.00040\nOVER Q 1.00046\nOVER R 1.00040\nOVER S 1.00035\nOVER T 1.00040
        OVER U 1.00040
        TIE P 1.00046\nTIE Q 1.00034\nTIE R 1.00040\nTIE S 1.00040\nTIE T 1.00040\nTIE U 1.00040

        """,
    )
    expect_list(
      "locate times arrivals --pick-error 0.00002",
      """
        # event x y z origin rms stations cells x0 y0 z0 x1 y1 z1 flags aside
        RIM 5 5 5 0.99999 0.00001 6 2 0 0 0 20 10 10 edge
        PAST 5 5 5 0.99999 0.00002 6 1 0 0 0 10 10 10 edge
        LIMIT 5 5 5 1.00000 0.00003 6 1 0 0 0 10 10 10 edge
        OVER 15 5 5 0.99999 0.00002 5 2 0 0 0 20 10 10 edge Q
        TIE 5 5 5 1.00001 0.00002 5 2 0 0 0 20 10 10 edge Q

        """,
    )
  })
}

test "with a pick error, each line is what the rules give by trying every cell" (seed: u32)
    with scenarios {
  set_time_limit(120s)
  var rng = random.new(seed)
  [nx, ny, nz] = [[1, 1, 1], [5, 4, 3], [9, 9, 2], [3, 3, 17]][rng.below(4)]
  shape = Shape { nx, ny, nz, spacing: 2 }
  (e, minimum) = ([1, 3, 40, 300][rng.below(4)], [4, 4, 5, 6, 8][rng.below(5)])

  // Some stations share a cell, and some have no 0.
  var grids = List<List<u32>>()
  for _ in 0..11 {
    (home, delay) = (shape.cell_at(rng.below(nx * ny * nz)), Int(rng.below(4) == 0))
    times = List.filled_by(nx * ny * nz, index => {
      Cell { x, y, z } = shape.cell_at(index)
      u32(
        delay + (10_000 * ((x - home.x).pow(2) + (y - home.y).pow(2) + (z - home.z).pow(2))).isqrt()
      )
    })

    grids.push(if rng.below(5) == 0 { grids.first() else times } else { times })
  }

  var arrivals = ""
  var expected = "# event x y z origin rms stations cells x0 y0 z0 x1 y1 z1 flags aside\n"
  for heard in 3..=grids.size {
    source = rng.below(nx * ny * nz)
    picks = rng.sample(List.filled_by(grids.size, station => u32(station)), heard).map(station => {
      error = if rng.below(5) == 0 { rng.below(40 * e) - 20 * e } else { rng.below(2 * e) }
      Pick { station, time: u32(50_000 + grids[station][source] + error) }
    })

    for pick in picks {
      arrivals.add("E{heard} {station_name(pick.station)} 0.{pick.time}\n")
    }

    expected.add("E{heard} {plain.appraised_line(shape, grids, picks, e, minimum)}\n")
  }

  with_tool(() => {
    write_times([nx, ny, nz], grids)
    write_file("arrivals", arrivals)
    expect_list("locate times arrivals --pick-error {e}e-5 --min-stations {minimum}", expected)
  })
}

// A and A2 share a cell.
fn prepare_ten_stations() {
  prepare(
    "grid 10 10 5 1000\nlayer 0 4000\nlayer 2000 6000\n",
    """
      A 500 500 0\nA2 520 500 0\nB 9500 1500 0\nC 1500 9500 0\nD 8500 8500 0
      E 4500 5500 0\nF 5500 500 0\nG 500 4500 0\nH 9500 5500 0\nI 5500 9500 0

      """,
  )
}

test "exports that overlap can be joined" with scenarios {
  with_tool(() => {
    prepare_ten_stations()
    write_file(
      "joined",
      """
        # first day
        DUSK A 86001.572\nDUSK B 86001.765\nDUSK C 86001.034\nDUSK D 86001.337\nDUSK E 86000.656
        DUSK F 86001.483
        MIDNIGHT A 86400.721\nMIDNIGHT B 86400.106\nMIDNIGHT C 86400.947\nMIDNIGHT D 86400.483
        # second day
        MIDNIGHT\tB   86400.10600\nMIDNIGHT\tC   86400.94700\nMIDNIGHT\tD   86400.48300
        MIDNIGHT\tE   86399.90300\nMIDNIGHT\tG   86400.55700
        DAWN\tB   86901.45600\nDAWN\tC   86901.46600\nDAWN\tD   86901.45200\nDAWN\tE   86900.67200
        DAWN\tF   86901.15400
        MIDNIGHT B 86400.106  # checked
        DUSK A 86001.572

        """,
    )
    expect_list(
      "locate times joined",
      """
        # event x y z origin rms stations
        DUSK 3500 6500 2500 86000.00573 0.00650 6
        MIDNIGHT 6500 3500 1500 86398.99558 0.00915 6
        DAWN 4500 4500 3500 86899.99749 0.00504 5

        """,
    )
  })
}

test "a repeat doesn't count as another station" with scenarios {
  with_tool(() => {
    prepare_ten_stations()
    write_file(
      "counts",
      """
        FEW A 11.651\nFEW B 11.388\nFEW C 11.408\nFEW A 11.651\nFEW B 11.388\nFEW C 11.408
        FEW A 11.651\nFEW B 11.388\nFEW C 11.408
        FOUR B 22.192\nFOUR C 20.741\nFOUR D 21.580\nFOUR E 20.910
        TWIN A 31.889\nTWIN A2 31.889\nTWIN B 31.415\nTWIN C 31.411\nTWIN D 30.902\nTWIN E 30.775
        ECHO B 22.192\nECHO C 20.741\nECHO D 21.580\nECHO E 20.910
        QUIET unheard
        TWIN E 30.775\nTWIN D 30.902\nTWIN C 31.411\nTWIN B 31.415\nTWIN A2 31.889\nTWIN A 31.889
        FOUR B 22.192\nFOUR C 20.741
        QUIET unheard

        """,
    )
    expect_list(
      "locate times counts",
      """
        # event x y z origin rms stations
        FEW unlocated 3
        FOUR 2500 7500 1500 19.99677 0.01054 4
        TWIN 6500 6500 2500 29.99694 0.00407 5
        ECHO 2500 7500 1500 19.99677 0.01054 4
        QUIET unlocated 0

        """,
    )
    expect_list(
      "locate times counts --min-stations 5",
      """
        # event x y z origin rms stations
        FEW unlocated 3
        FOUR unlocated 4
        TWIN 6500 6500 2500 29.99694 0.00407 5
        ECHO unlocated 4
        QUIET unlocated 0

        """,
    )
  })
}

test "a bad pick that's repeated is set aside once" with scenarios {
  with_tool(() => {
    prepare_ten_stations()
    write_file(
      "bad",
      """
        LATE A 51.648\nLATE B 51.143\nLATE C 51.654\nLATE D 52.686\nLATE E 50.786\nLATE F 51.079
        LATE G 51.352
        THREE A 61.645\nTHREE B 62.329\nTHREE C 61.145\nTHREE D 61.170\nTHREE E 60.531
        THREE F 61.399\nTHREE G 61.173\nTHREE H 60.045\nTHREE I 61.327
        FIVE A 71.704\nFIVE B 71.434\nFIVE C 72.308\nFIVE D 71.415\nFIVE E 70.563
        LATE D 52.686\nLATE D 52.686\nLATE D 52.686
        THREE H 60.045\nTHREE H 60.045\nTHREE B 62.329
        FIVE A 71.704\nFIVE B 71.434
        LATE A 51.648\nLATE B 51.143\nLATE C 51.654\nLATE D 52.686\nLATE E 50.786\nLATE F 51.079
        LATE G 51.352

        """,
    )
    expect_list(
      "locate times bad --pick-error 0.03",
      """
        # event x y z origin rms stations cells x0 y0 z0 x1 y1 z1 flags aside
        LATE 6500 4500 2500 49.99488 0.00813 6 2 6000 4000 2000 7000 5000 4000 - D
        THREE 4500 6500 2500 59.99157 0.00375 6 2 4000 6000 2000 5000 7000 4000 - H B I
        FIVE 5500 3500 500 70.09078 0.19592 5 1 5000 3000 0 6000 4000 1000 poor

        """,
    )
  })
}

test "a wrong line's number counts the repeats before it" with scenarios {
  with_tool(() => {
    prepare_ten_stations()
    write_file(
      "wrong",
      """
        DUSK A 86001.572\nDUSK B 86001.765\nDUSK C 86001.034\nDUSK A 86001.572\nDUSK B 86001.765
        DUSK C 86001.034\nDUSK C 86001.034s\nDUSK D 86001.337\nDUSK E 86000.656\nDUSK F 86001.483

        """,
    )
    expect_error(
      "locate times wrong",
      1,
      "wrong: line 7: a time must be seconds from -10000000000 to 10000000000, not 86001.034s",
    )
  })
}

test "two times for one event at one station refuse the file" with scenarios {
  with_tool(() => {
    prepare_row()
    write_file("arrivals", "one A 1\none A 1\none B 1\none A 1.2\n")
    expect_error(
      "locate times arrivals{each("", " --pick-error 0.03")}",
      1,
      "arrivals: line 4: one already has an arrival at this station, at a different time",
    )
  })
}

test "a time with many decimals is repeated by its nearest tick" with scenarios {
  with_tool(() => {
    prepare_row()
    write_file(
      "unix",
      """
        ONE A 1700000000.1234849\nONE A 1700000000.12348
        LONG A 1700000001.4168449999999999999999999\nLONG A 1700000001.41684
        HALF A 1700000000.123485\nHALF A 1700000000.12349
        EARLY A -0.000005\nEARLY A -0.00001
        SHORT A 1e3\nSHORT A 1000

        """,
    )
    expect_list(
      "locate times unix",
      """
        # event x y z origin rms stations
        ONE unlocated 1
        LONG unlocated 1
        HALF unlocated 1
        EARLY unlocated 1
        SHORT unlocated 1

        """,
    )
  })
}

test "a quiet day's export, which is only a byte order mark, can be joined" with scenarios {
  (busy, quiet) = ("\u{feff}E1 A 41.38\n", "\u{feff}")
  with_tool(() => {
    prepare_row()
    write_file("joined", each(busy + quiet + busy, busy + quiet))
    expect_list("locate times joined", "# event x y z origin rms stations\nE1 unlocated 1\n")
  })
}

test "in any text file, exports that are empty change nothing" (seed: u32) with scenarios {
  var rng = random.new(seed)
  (text, command) = [
    (crust, "model joined -o saved"),
    ("A 0 0 10\n\nB 125 0 100 # a well\n", "times speeds joined -o saved"),
    ("# picks\none A 10.2\none B 10.1\none C 10.1\none D 10.2\n", "locate times joined"),
    ("one A 10.2\n\none wrong\n", "locate times joined"),
    ("", "locate times joined"),
  ][rng.below(5)]

  ending = ["\n", "\r\n", "\r"][rng.below(3)]
  var joined = "\u{feff}".repeat(rng.below(4))
  for line in text.lines() {
    joined.add("{line}{ending}{"\u{feff}".repeat(rng.below(4))}")
  }

  with_tool(() => {
    prepare_row()
    write_file("joined", text)
    expected = (run_command(command), read_file_bytes("saved"))
    write_file("joined", joined)
    expect (run_command(command), read_file_bytes("saved")) == expected

    // Marks don't hide that the last export was cut short.
    cut = ["1", " ", "#"][rng.below(3)]
    write_file("joined", "{joined}{cut}{"\u{feff}".repeat(rng.below(3))}")
    expect_error(command, 1, "joined: {no_line_ending}")
  })
}

// The boxes reach out of the grid, and L0 to L39 are the channels of a cable.
fn prepare_cable() {
  layers = """
    grid 10 10 5 1000
    layer 0 4000
    layer 2000 6000
    box -2000 -700 -300 3000 4000 2000 2500
    box 6000 -6553500000 -1 12000 2000 1000 3000
    box -9000 -9000 -9000 -1000 20000 20000 1000
    box 0 0 -3000 10000 10000 400 1000

    """
  stations = """
    A 500 500 0\nB 9500 1500 0\nC 1500 9500 0\nD 8500 8500 0\nE 4500 5500 0\nF 5500 500 0
    G 500 4500 0\nH 9500 5500 0\nI 5500 9500 0

    """
  channels = List.filled_by(40, i => "L{i} {1050 + 200 * i} 3000 0\n")
  prepare(layers, stations + channels.join(""))
}

test "clocks that are far off and a cable's late channel are set aside" with scenarios {
  set_time_limit(120s)
  with_tool(() => {
    prepare_cable()
    write_file(
      "far",
      """
        HOUR A 7201.843\nHOUR B 3601.663\nHOUR C 7201.167\nHOUR D 7201.169\nHOUR E 3600.520
        HOUR F 7201.407\nHOUR G 3601.184\nHOUR H 7201.264\nHOUR I 7200.916
        GPS A 7301.374\nGPS B 7301.890\nGPS C 7319.901\nGPS D 7302.205\nGPS E 7301.250
        GPS F 7301.235\nGPS G 7301.201\nGPS H 7302.034\nGPS I 7302.001
        CABLE L0 7401.458\nCABLE L1 7401.452\nCABLE L2 7401.471\nCABLE L3 7401.472
        CABLE L4 7401.464\nCABLE L5 7401.241\nCABLE L6 7401.246\nCABLE L7 7404.252
        CABLE L8 7401.258\nCABLE L9 7401.245\nCABLE L10 7401.008\nCABLE L11 7401.045
        CABLE L12 7401.013\nCABLE L13 7401.032\nCABLE L14 7401.012\nCABLE L15 7400.902
        CABLE L16 7400.890\nCABLE L17 7400.905\nCABLE L18 7400.951\nCABLE L19 7400.901
        CABLE L20 7400.796\nCABLE L21 7400.764\nCABLE L22 7400.779\nCABLE L23 7400.794
        CABLE L24 7400.782\nCABLE L25 7400.701\nCABLE L26 7400.697\nCABLE L27 7400.680
        CABLE L28 7400.704\nCABLE L29 7400.683\nCABLE L30 7400.812\nCABLE L31 7400.776
        CABLE L32 7400.794\nCABLE L33 7400.784\nCABLE L34 7400.798\nCABLE L35 7400.892
        CABLE L36 7400.917\nCABLE L37 7400.900\nCABLE L38 7400.920\nCABLE L39 7400.911

        """,
    )
    expect_list(
      "locate times far --pick-error 0.03",
      """
        # event x y z origin rms stations cells x0 y0 z0 x1 y1 z1 flags aside
        HOUR 4500 6500 2500 7199.99774 0.01397 6 3 4000 6000 2000 5000 7000 5000 edge E G B
        GPS 2500 2500 1500 7300.00704 0.01697 8 1 2000 2000 1000 3000 3000 2000 - C
        CABLE 6500 5500 2500 7400.00089 0.01452 8 5 6000 1000 2000 7000 6000 5000 edge L7

        """,
    )
  })
}

test "Unix times with many decimals locate an event, and are used once" with scenarios {
  set_time_limit(120s)
  with_tool(() => {
    prepare_cable()
    write_file(
      "unix",
      """
        UNIX A 1700000001.6263749\nUNIX B 1700000001.68240499\nUNIX C 1700000001.173044999
        UNIX D 1700000001.4168449999999999999999999\nUNIX E 1700000000.5322649
        UNIX F 1700000001.32179499\nUNIX A 1700000001.62637\nUNIX B 1700000001.68240
        UNIX C 1700000001.17304\nUNIX D 1700000001.41684\nUNIX E 1700000000.53226
        UNIX F 1700000001.32179

        """,
    )
    expect_list(
      "locate times unix",
      """
        # event x y z origin rms stations
        UNIX 3500 5500 2500 1699999999.99939 0.00491 6

        """,
    )
  })
}

const marked_exports = """
  \u{feff}\u{feff}DUSK A 102.077\nDUSK B 100.985\nDUSK C 102.072\nDUSK D 101.372\nDUSK E 101.102
  \u{feff}\u{feff}\u{feff}DAWN A 901.876\nDAWN C 900.903\nDAWN D 901.466\nDAWN G 901.111
  DAWN I 901.120

  """

test "exports that have several byte order marks can be joined" with scenarios {
  set_time_limit(120s)
  with_tool(() => {
    prepare_cable()
    write_file("marks", "{marked_exports}\u{feff}\u{feff}")
    expect_list(
      "locate times marks",
      """
        # event x y z origin rms stations
        DUSK 7500 3500 1500 100.00128 0.01757 5
        DAWN 2500 7500 3500 900.01342 0.00701 5

        """,
    )
  })
}

test "byte order marks don't hide that the last export is cut short" with scenarios {
  set_time_limit(120s)
  with_tool(() => {
    prepare_cable()
    write_file("cut", "{marked_exports}\u{feff}\u{feff}DUSK F 10")
    expect_error("locate times cut", 1, "cut: {no_line_ending}")
  })
}

test "a time that's rounded to fewer places isn't a repeat" with scenarios {
  set_time_limit(120s)
  with_tool(() => {
    prepare_cable()
    write_file("rounded", "E1 A 11.811\nE1 B 11.402\nE1 A 11.81100\nE1 A 11.81\n")
    expect_error(
      "locate times rounded",
      1,
      "rounded: line 4: E1 already has an arrival at this station, at a different time",
    )
  })
}
