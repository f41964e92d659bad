// What `simulate` prints, and what `locate` makes of it.
import server/scenarios { read_file, run_command, write_file }
import ./tool { crust, expect_list, network, prepare, prepare_row, with_tool }

// Simulates events in the crust, and returns the lines that locate prints for them.
fn locate_simulated(options: Str) -> List<Text> {
  prepare(crust, network)
  write_file("arrivals", run_command("simulate times --truth truth {options}").stdout)
  run_command("locate times arrivals").stdout.lines()[1..].map(line => copy line)
}

test "events with exact arrivals are found where and when they were" with scenarios {
  with_tool(() => {
    found = locate_simulated("--events 40 --seed {each(1, 2)}")
    truth = read_file("truth") else panic("simulate saved it")
    expect found.size == 40 and found == truth.lines()[1..].map(line => "{line} 0.00000 5")
  })
}

test "just the events with fewer than four arrivals are unlocated" with scenarios {
  with_tool(() => {
    found = locate_simulated("--events 60 --heard 50 --noise 0.05")
    arrivals = read_file("arrivals") else panic("it was written")
    counts = List.filled_by(60, i => network.lines()
      .count(station => { arrivals.contains("\nE{i + 1} {station.cut(' ').0} ") }))

    expect found.size == 60 and [0, 3, 4].all(count => counts.has(count))
    for i, count in counts {
      expect (found[i] == "E{i + 1} unlocated {count}") == (count < 4)
    }
  })
}

test "simulate says which events were unheard" with scenarios {
  with_tool(() => {
    prepare_row()
    expect_list(
      "simulate times --events 2 --heard 0",
      "# event station seconds\nE1 unheard\nE2 unheard\n",
    )
  })
}

test "simulate refuses options that are out of range" with scenarios {
  option = each("--noise nan", "--noise=-1", "--heard 101", "--events=-1", "--truth times")
  with_tool(() => {
    prepare_row()
    result = run_command("simulate times {option}")
    expect result.exit_code == 2 and result.stdout == ""
  })
}
