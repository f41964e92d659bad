// These tests run the real main on a simulated machine.
import server/scenarios {
  CommandResult, check_all_or_nothing, read_file_bytes, run_command, write_file,
}

const crust = "grid 10 9 6 1000\nlayer 0 4000\nlayer 3000 6000\n"

fn with_tool(scene: fn()) {
  scenarios.run(main, autostart: false, files: [("crust", crust)], scene)
}

fn expect_quiet(command: Str) { expect run_command(command) == CommandResult {} }

fn expect_error(command: Str, exit_code: Int, message: Str) {
  expect run_command(command) == CommandResult { exit_code, stderr: "quake: {message}\n" }
}

test "model saves a header and the speeds" with scenarios {
  with_tool(() => {
    write_file("thin", "grid 1 1 2 50\nlayer 0 258\nlayer 50 3")
    expect_quiet("model thin -o speeds")
    expect read_file_bytes("speeds") == concat(["quake-speeds 1 1 2 50\n", [2, 1, 3, 0]])
  })
}

test "a file that's wrong, missing or also the output is named" with scenarios {
  with_tool(() => {
    write_file("bad", "grid 1 1 1 1\nlayer 7 100")
    expect_error("model bad -o speeds", 1, "bad: line 2: the first layer's top must be 0")
    expect_error("model x -o speeds", 2, "\"x\": no such file or folder")
    expect_error("model crust -o ./crust", 2, "the output would overwrite an input")
    expect read_file_bytes("speeds") is none
  })
}

test "whatever fails, model leaves a whole file or none" with scenarios {
  with_tool(() => check_all_or_nothing("model crust -o speeds"))
}
