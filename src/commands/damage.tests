// Files of speeds and times that are damaged, and any input with a wrong byte.
import random
import server/scenarios { read_file_bytes, run_command, write_file }
import ./tool { expect_error, odd_sides, prepare, prepare_row, with_tool, write_times }
import /src/plain { station_name }

test "a damaged grid of speeds is refused" with scenarios {
  (contents, message) = each(
    ("", "it isn't a quake-speeds file"),
    ("quake-speeds 1 1\n", "its first line is incomplete"),
    ("quake-speeds 1 1 1 1 1\nab", "its first line has too many fields"),
    ("quake-speeds 1 1 1 1\na", "it has 22 bytes, but its first line calls for 23"),
    ("quake-speeds 1 1 1 1\nabc", "it has 24 bytes, but its first line calls for 23"),
    ("quake-speeds 1 1 1 1\n\0\0", "a cell's speed is 0"),
    (
      "quake-speeds 65535 65535 65535 1\n",
      "it has 33 bytes, but its first line calls for 562924184010783",
    ),
  )

  with_tool(() => {
    write_file("speeds", contents)
    expect_error("times speeds network -o times", 1, "speeds: {message}")
  })
}

test "a damaged grid of times is refused" with scenarios {
  (contents, message) = each(
    ("quake-speeds 1 1 1 1\nab", "it isn't a quake-times file"),
    ("quake-times 1 1 1 1\n", "it has no stations"),
    ("quake-times 1 1 1 1 A A\n\0\0\0\0\0\0\0\0", "it lists a station twice"),
    ("quake-times 1 1 1 1 A B\n\0\0\0\0", "it has 28 bytes, but its first line calls for 32"),
    ("quake-times 1 1 1 1 A\nzzzz", "it has a time that's out of range"),
  )

  with_tool(() => {
    write_file("times", contents)
    write_file("arrivals", "")
    expect_error("locate times arrivals", 1, "times: {message}")
  })
}

fn two_zeros(station: Str) -> Text {
  "times: station {station}'s grid has a time of 0 in more than one cell"
}

test "a grid that's partly zeroed is refused, even if no event uses it" with scenarios {
  with_tool(() => {
    write_times(
      [5, 1, 1],
      [
        [0, 25, 50, 75, 100],
        [25, 0, 25, 50, 75],
        [75, 50, 25, 0, 25],
        [100, 75, 50, 25, 0],
        [50, 25, 0, 25, 0],
      ],
    )
    write_file("arrivals", "E1 A 1.00050\nE1 B 1.00025\nE1 C 1.00025\nE1 D 1.00050\n")
    command =
      each("locate times arrivals", "simulate times --truth saved", "simulate times --events 0")
    expect_error(command, 1, two_zeros("E"))
    expect read_file_bytes("saved") is none
  })
}

test "times are refused just if a station has two zeros, wherever they are" (seed: u32)
    with scenarios {
  set_time_limit(120s)
  var rng = random.new(seed)
  sides = odd_sides[rng.below(odd_sides.size)]
  size = sides[0] * sides[1] * sides[2]
  grids = List.filled_by(4, _ => {
    // Each of these has bytes that are 0.
    var times = List.filled_by(size, _ => u32(1) << (8 * rng.below(4)))
    for _ in 0..[0, 1, 1, 1, 2][rng.below(5)] {
      at = [0, size - 1, rng.below(size)][rng.below(3)]
      times[at..].first_items(if rng.below(8) == 0 { 100 } else { 1 }).fill(0)
    }

    times
  })

  with_tool(() => {
    write_times(sides, grids)
    write_file("arrivals", "one A 1\n")
    for command in ["locate times arrivals", "simulate times"] {
      match grids.find_where(times => times.count(time => time == 0) > 1) {
        some(station) => expect_error(command, 1, two_zeros(station_name(station)))
        none => expect run_command(command).exit_code == 0
      }
    }
  })
}

test "the shortest times that can be saved aren't taken for damage" with scenarios {
  with_tool(() => {
    prepare("grid 9 3 3 1\nlayer 0 65535\n", "A 4 1 1\nB 8 2 2\n")
    write_file("arrivals", "")
    expect run_command(each("locate times arrivals", "simulate times")).exit_code == 0
  })
}

test "if the arrivals and the times are both wrong, the arrivals are named" with scenarios {
  with_tool(() => {
    write_file("times", "quake-times 1 1 1 1 A\nzzzz")
    write_file("arrivals", "one B 1\n")
    expect_error("locate times arrivals", 1, "arrivals: line 1: there's no station B")
  })
}

test "whatever byte is in an input, it's accepted or refused with exit code 1" (at: u8, byte: u8)
    with scenarios {
  (name, command) = each(
    ("crust", "model crust -o saved"),
    ("speeds", "times speeds stations -o saved"),
    ("stations", "times speeds stations -o saved"),
    ("times", "simulate times"),
    ("times", "locate times arrivals"),
    ("times", "locate times arrivals --pick-error 0.01"),
    ("arrivals", "locate times arrivals"),
  )

  with_tool(() => {
    prepare_row()
    write_file("arrivals", "one A 10.2\none B 10.1\none C 10.1\none D 10.2\n")
    var contents = read_file_bytes(name) else panic("it was written")
    contents[at % contents.size] = byte
    write_file(name, contents)
    result = run_command(command)
    if result.exit_code != 0 { expect result.exit_code == 1 and result.stdout == "" }
  })
}
