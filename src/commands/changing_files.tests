// Files of speeds and times that change while a command reads them.
import file_details
import io
import sim
import tasks
import server/scenarios { CommandResult, main_host, read_file_bytes, run_command, write_file }
import ./tool { expect_quiet, prepare_row, with_tool }

// Each command that reads a grid, and the file that has it.
table Reader | command: Str                              | grid: Str {
  times      | "times speeds stations -o saved"          | "speeds"
  simulate   | "simulate times --truth saved"            | "times"
  locate     | "locate times arrivals"                   | "times"
  appraise   | "locate times arrivals --pick-error 0.01" | "times"
}

type Change = other_numbers | other_header | out_of_range | zeroed | cut_short | longer

fn changed_grid(contents: [u8], change: Change) -> List<u8> {
  header = contents[..contents.find_or_end('\n') + 1]
  numbers = contents[header.size..]
  bad_byte: u8 = if header.starts_with("quake-speeds") { 0 } else { 255 }
  match change {
    :other_numbers => concat([header, List.filled_by(numbers.size, i => u8(i))])
    :other_header => concat([header.replace("A B", "B A").replace("125", "126"), numbers])
    :out_of_range => concat([header, List.filled(numbers.size, bad_byte)])
    :zeroed => concat([header, List.filled(numbers.size, u8(0))])
    :cut_short => copy header
    :longer => concat([contents, "more"])
  }
}

type Outcome { result: CommandResult, saved: List<u8>? }

fn Reader.run(self) -> Outcome {
  write_file("saved", "old")
  Outcome { result: run_command(@command), saved: read_file_bytes("saved") }
}

// Writes the inputs, and returns the outcome if nothing disturbs them.
fn Reader.prepare(self) -> Outcome {
  prepare_row()
  write_file("arrivals", "one A 10.2\none B 10.1\none C 10.1\none D 10.2\n")

  // With a bad pick, the grids are read to find it, to fit the rest and to count the region.
  if self is :appraise {
    write_file("six", "A 0 0 0\nB 125 0 0\nMID 250 0 0\nC 375 0 0\nD 500 0 0\nD2 500 0 0\n")
    write_file("arrivals", "one A 2.2\none B 2.1\none MID 2\none C 2.1\none D 2.2\none D2 3\n")
    expect_quiet("times speeds six -o times")
  }

  outcome = @run()
  expect outcome.result.exit_code == 0
  expect outcome.result.stdout.ends_with(" D2\n") == (self is :appraise)
  outcome
}

// Runs the command again and again, and interrupts it before each of its file operations in turn.
// Returns the outcomes, without repeats.
fn Reader.interrupted(self, interrupt: fn([u8]) fails io.Error) -> List<Outcome> {
  contents = read_file_bytes(@grid) else panic("it was saved")
  var outcomes = List<Outcome>()
  for operation in 1..=50 {
    write_file(@grid, contents)
    (outcome, interruption) = sim.pause_at_file_operation(
      operation,
      1m,
      () => @run(),
      _ => {
        _ = tasks.sleep(1s)  // The disk's clock has to tick.
        interrupt(contents) catch e { panic("{e}") }
      },
    )

    if operation == 50 { expect interruption is none }
    outcomes.push(outcome)
  }

  interrupt(contents)
  outcomes.dedup()
  outcomes
}

// With `keeps_time`, it puts the modification time back, as `cp -p` may.
fn overwrite(name: Str, contents: [u8], keeps_time: Bool) {
  main_host().run_function(() => {
    before = io.stat("./{name}") else panic("it was saved")
    write_file(name, contents)
    if keeps_time {
      file_details.set_times("./{name}", before.modified, before.modified)
    }
  })
}

test "nothing is printed or saved if a grid changes in place while it's read" with scenarios {
  with_tool(() => {
    (reader, change, keeps_time) = (each(Reader.all), each(Change.all), each(false, true))
    undisturbed = reader.prepare()
    outcomes = reader.interrupted(contents => {
      overwrite(reader.grid, changed_grid(contents, change), keeps_time)
    })

    // The change comes before it has read anything, while it reads, or after it has finished.
    stderr = "quake: \"{reader.grid}\": it has changed since it was read\n"
    stopped = Outcome { result: CommandResult { exit_code: 2, stderr }, saved: copy "old".bytes }
    expect outcomes == [reader.run(), stopped, undisturbed]
  })
}

test "a grid that's replaced while it's read does no harm" with scenarios {
  with_tool(() => {
    reader = each(Reader.all)
    undisturbed = reader.prepare()
    outcomes = reader.interrupted(contents => main_host().run_function(() => {
      io.save("./{reader.grid}", changed_grid(contents, :other_numbers))
    }))

    expect outcomes == [reader.run(), undisturbed]
  })
}
