// What the tests in this folder share. They run the real main on a simulated machine.
import server/scenarios { CommandResult, run_command, write_file }
import /src/main
import /src/plain { station_name }

pub const crust = "grid 10 9 6 1000\nlayer 0 4000\nlayer 3000 6000\n"
pub const network = "NW 0 0 0\nNE 9500 0 0\nSW 0 8500 0\nSE 9500 8500 0\nMID 4500 3500 0\n"
pub const no_line_ending = "its last line has no line ending, so it may be cut short"

pub fn with_tool(scene: fn()) {
  scenarios.run(main.main, autostart: false, files: [("crust", crust), ("network", network)], scene)
}

pub fn expect_quiet(command: Str) { expect run_command(command) == CommandResult {} }

pub fn expect_list(command: Str, stdout: Str) {
  expect run_command(command) == CommandResult { stdout }
}

pub fn expect_error(command: Str, exit_code: Int, message: Str) {
  expect run_command(command) == CommandResult { exit_code, stderr: "quake: {message}\n" }
}

// Makes the files "speeds" and "times".
pub fn prepare(layers: Str, stations: Str) {
  write_file("crust", layers)
  write_file("stations", stations)
  expect_quiet("model crust -o speeds")
  expect_quiet("times speeds stations -o times")
}

// A row of five cells that each take 0.1 s to cross, with a station in all but the middle one.
pub fn prepare_row() {
  prepare("grid 5 1 1 125\nlayer 0 1250\n", "A 0 0 0\nB 125 0 0\nC 375 0 0\nD 500 0 0\n")
}

// The boxes reach out of the grid, and L0 to L39 are the channels of a cable.
pub fn prepare_cable() {
  layers = """
    grid 10 10 5 1000
    layer 0 4000
    layer 2000 6000
    box -2000 -700 -300 3000 4000 2000 2500
    box 6000 -6553500000 -1 12000 2000 1000 3000
    box -9000 -9000 -9000 -1000 20000 20000 1000
    box 0 0 -3000 10000 10000 400 1000

    """
  stations = """
    A 500 500 0\nB 9500 1500 0\nC 1500 9500 0\nD 8500 8500 0\nE 4500 5500 0\nF 5500 500 0
    G 500 4500 0\nH 9500 5500 0\nI 5500 9500 0

    """
  channels = List.filled_by(40, i => "L{i} {1050 + 200 * i} 3000 0\n")
  prepare(layers, stations + channels.join(""))
}

// The lines end in CR LF or in CR, and a box comes before the grid. MID and L1 to L4 are in a line.
pub fn prepare_small_cells() {
  prepare(
    """
      box 0 0 0 563 875 187 1500\r\ngrid 9 7 5 125\r\nlayer 0 2500\r
      layer 313 4000  # just below a center\r\nbox 250 250 0 438 625 625 3200\r

      """,
    "NW 0 0 0\rNE 1124 0 0\rSW 0 874 0\rSE 1124 874 0\rMID 560 440 0\rWELL 800 200 624\r"
      + "L1 60 440 0\rL2 310 440 0\rL3 810 440 0\rL4 1060 440 0\r",
  )
}

// These have blocks that stick out of the grid, and parts that are read separately along y and z.
pub const odd_sides: List<[Int; 3]> = [[1, 1, 1], [3, 2, 1], [9, 9, 9], [1, 2, 140], [130, 35, 1]]

// The stations are A, B, C and so on, and the cells are 2 m wide.
pub fn write_times(sides: [Int; 3], grids: [List<u32>]) {
  names = List.filled_by(grids.size, station => station_name(station)).join(" ")
  var contents = copy "quake-times {sides[0]} {sides[1]} {sides[2]} 2 {names}\n".bytes
  for times in grids { contents.put_le32s(times, time => time) }
  write_file("times", contents)
}
