// What `model` and `times` save, and what they refuse to.
import server/scenarios { check_all_or_nothing, read_file_bytes, write_file }
import ./tool { expect_error, expect_quiet, prepare_small_cells, with_tool }

test "model saves a header and the speeds" with scenarios {
  with_tool(() => {
    write_file("thin", "grid 1 1 2 50\nlayer 0 258\nlayer 50 3\n")
    expect_quiet("model thin -o speeds")
    expect read_file_bytes("speeds") == concat(["quake-speeds 1 1 2 50\n", [2, 1, 3, 0]])
  })
}

test "a file that's wrong, missing or also the output is named" with scenarios {
  with_tool(() => {
    write_file("bad", "grid 1 1 1 1\nlayer 7 100\n")
    expect_error("model bad -o speeds", 1, "bad: line 2: the first layer's top must be 0")
    expect_error("model x -o speeds", 2, "\"x\": no such file or folder")
    expect_error("model crust -o ./crust", 2, "the output would overwrite an input")
    expect read_file_bytes("speeds") is none
  })
}

test "whatever fails, model leaves a whole file or none" with scenarios {
  with_tool(() => check_all_or_nothing("model crust -o speeds"))
}

test "times saves a header and each station's grid" with scenarios {
  with_tool(() => {
    write_file("speeds", concat(["quake-speeds 3 1 1 2\n", [100, 0, 200, 0, 0xe8, 3]]))
    write_file("two", "A 0 0 0\nB 5 1 1\n")
    var expected = copy "quake-times 3 1 1 2 A B\n".bytes
    for time in [0, 1000, 1200, 3000, 1000, 0] { expected.put_le32(u32(time)) }
    expect_quiet("{each("", "-j 1 ", "-j 3 ")}times speeds two -o times")
    expect read_file_bytes("times") == expected
  })
}

test "whatever fails, times leaves a whole file or none" with scenarios {
  with_tool(() => {
    write_file("speeds", concat(["quake-speeds 3 1 1 2\n", [100, 0, 200, 0, 0xe8, 3]]))
    write_file("two", "A 0 0 0\nB 5 1 1\n")
    check_all_or_nothing("times speeds two -o times")
  })
}

test "rock that's too slow is refused, and nothing is saved" with scenarios {
  (layers, message) = each(
    ("grid 2 1 1 1000\nlayer 0 99\n", "more than 10 seconds to cross cell (0, 0, 0)"),
    ("grid 2001 1 1 1000\nlayer 0 100\n", "20000 seconds or more to reach cell (2000, 0, 0)"),
  )

  with_tool(() => {
    write_file("mud", layers)
    write_file("one", "A 0 0 0\n")
    expect_quiet("model mud -o speeds")
    expect_error("times speeds one -o times", 1, "a wave would take {message}")
    expect read_file_bytes("times") is none
  })
}

test "the first cell that's too slow to cross is named" with scenarios {
  with_tool(() => {
    write_file("mud", concat(["quake-speeds 2 1 1 2571\n", [2, 1, 1, 1]]))
    write_file("one", "A 0 0 0\n")
    expect_error(
      "times mud one -o times",
      1,
      "a wave would take more than 10 seconds to cross cell (1, 0, 0)",
    )
  })
}

test "times leaves the old files if a station is outside, or it's told to overwrite an input"
    with scenarios {
  with_tool(() => {
    prepare_small_cells()
    before = (read_file_bytes("speeds"), read_file_bytes("times"))
    write_file("outside", "NW 0 0 0\nFAR 1125 0 0\n")
    expect_error(
      "times speeds outside -o times",
      1,
      "outside: line 2: x must be a whole number from 0 to 1124, not 1125",
    )
    expect_error("times speeds stations -o speeds", 2, "the output would overwrite an input")
    expect (read_file_bytes("speeds"), read_file_bytes("times")) == before
  })
}
