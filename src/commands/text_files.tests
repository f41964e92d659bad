// Text files that are wrong or cut short, or have byte order marks.
import random
import server/scenarios { read_file_bytes, run_command, write_file }
import ./tool {
  crust, expect_error, expect_list, no_line_ending, prepare_cable, prepare_row, with_tool,
}

test "text that isn't UTF-8 is refused" with scenarios {
  with_tool(() => {
    write_file("latin", concat([crust, "# Z", [0xfc], "rich\n"]))
    expect_error("model latin -o speeds", 1, "latin: it isn't UTF-8 text")
  })
}

test "locate prints nothing if any arrival is wrong" with scenarios {
  with_tool(() => {
    prepare_row()
    write_file("arrivals", "one A 1\ntwo E 1\n")
    expect_error("locate times arrivals", 1, "arrivals: line 2: there's no station E")
  })
}

test "an event's arrivals have to be less than 20,000 seconds apart" with scenarios {
  with_tool(() => {
    prepare_row()
    write_file("apart", "E1 A 5\nE1 B 20004.99999\nE2 A 5\nE2 B 20005\n")
    expect_error(
      "locate times apart",
      1,
      "apart: line 4: E2 has arrivals that are 20000 seconds or more apart",
    )
  })
}

test "an arrival with commas isn't listed as an event" with scenarios {
  with_tool(() => {
    prepare_row()
    write_file("commas", "E1 A 1.5\nE1,B,1.6\nE1 C 1.7\nE1 D 1.8\n")
    expect_error(
      "locate times commas",
      1,
      "commas: line 2: expected EVENT STATION SECONDS or EVENT unheard",
    )
  })
}

test "arrivals that are cut off in a number aren't turned into a position" with scenarios {
  with_tool(() => {
    prepare_row()
    write_file("arrivals", "one A 10.2\none B 10.1\none C 10.1\none D 1")
    expect_error("locate times arrivals", 1, "arrivals: {no_line_ending}")
  })
}

test "a text file that's cut anywhere inside a line is refused" with scenarios {
  (text, command) = each(
    (crust, "model cut -o saved"),
    ("A 0 0 10\nB 125 0 100 # a well\n", "times speeds cut -o saved"),
    ("# picks\none A 10.2\ntwo unheard\n", "locate times cut"),
  )

  with_tool(() => {
    prepare_row()
    for size in 1..text.size {
      if text[size - 1] == '\n' { continue }
      write_file("cut", text[..size])
      expect_error(command, 1, "cut: {no_line_ending}")
    }

    expect read_file_bytes("saved") is none
    write_file("cut", text)
    expect run_command(command).exit_code == 0
  })
}

test "a quiet day's export, which is only a byte order mark, can be joined" with scenarios {
  (busy, quiet) = ("\u{feff}E1 A 41.38\n", "\u{feff}")
  with_tool(() => {
    prepare_row()
    write_file("joined", each(busy + quiet + busy, busy + quiet))
    expect_list("locate times joined", "# event x y z origin rms stations\nE1 unlocated 1\n")
  })
}

test "in any text file, exports that are empty change nothing" (seed: u32) with scenarios {
  var rng = random.new(seed)
  (text, command) = [
    (crust, "model joined -o saved"),
    ("A 0 0 10\n\nB 125 0 100 # a well\n", "times speeds joined -o saved"),
    ("# picks\none A 10.2\none B 10.1\none C 10.1\none D 10.2\n", "locate times joined"),
    ("one A 10.2\n\none wrong\n", "locate times joined"),
    ("", "locate times joined"),
  ][rng.below(5)]

  ending = ["\n", "\r\n", "\r"][rng.below(3)]
  var joined = "\u{feff}".repeat(rng.below(4))
  for line in text.lines() {
    joined.add("{line}{ending}{"\u{feff}".repeat(rng.below(4))}")
  }

  with_tool(() => {
    prepare_row()
    write_file("joined", text)
    expected = (run_command(command), read_file_bytes("saved"))
    write_file("joined", joined)
    expect (run_command(command), read_file_bytes("saved")) == expected

    // Marks don't hide that the last export was cut short.
    cut = ["1", " ", "#"][rng.below(3)]
    write_file("joined", "{joined}{cut}{"\u{feff}".repeat(rng.below(3))}")
    expect_error(command, 1, "joined: {no_line_ending}")
  })
}

const marked_exports = """
  \u{feff}\u{feff}DUSK A 102.077\nDUSK B 100.985\nDUSK C 102.072\nDUSK D 101.372\nDUSK E 101.102
  \u{feff}\u{feff}\u{feff}DAWN A 901.876\nDAWN C 900.903\nDAWN D 901.466\nDAWN G 901.111
  DAWN I 901.120

  """

test "exports that have several byte order marks can be joined" with scenarios {
  set_time_limit(120s)
  with_tool(() => {
    prepare_cable()
    write_file("marks", "{marked_exports}\u{feff}\u{feff}")
    expect_list(
      "locate times marks",
      """
        # event x y z origin rms stations
        DUSK 7500 3500 1500 100.00128 0.01757 5
        DAWN 2500 7500 3500 900.01342 0.00701 5

        """,
    )
  })
}

test "byte order marks don't hide that the last export is cut short" with scenarios {
  set_time_limit(120s)
  with_tool(() => {
    prepare_cable()
    write_file("cut", "{marked_exports}\u{feff}\u{feff}DUSK F 10")
    expect_error("locate times cut", 1, "cut: {no_line_ending}")
  })
}
