// The command line. It exits with 1 if an input's contents are refused, and with 2 for a wrong
// option or a file that can't be read or written.
import cli
import io
import system
import ./grid_files
import ./layers
import ./records { Invalid }

// Computes travel times through rock, and locates earthquakes with them.
data Options { command: Command }

type Command =
  | model(Model)  // build a grid of speeds from a description of layers

data Model {
  layers: cli.File,
  out: cli.File,  // where to save the grid of speeds
}

Options is cli.Cli { command as "COMMAND" }
Model is cli.Cli { layers as "LAYERS", out as "-o --out SPEEDS" }

type Failure = refused(file: Text, reason: Text) | overwrites_input

fn main() -> u8 {
  options = cli.read<Options>("quake") catch e { return cli.report(e) }
  run(options.command) catch e {
    return match e {
      Failure(:refused(file, reason)) => {
        io.report(1, "quake: {file}: {system.unquoted_line(reason)}")
      }
      Failure(:overwrites_input) => io.report(2, "quake: the output would overwrite an input")
      io.Error(error) => io.report(2, "quake: {error}")
    }
  }

  0
}

fn run(command: Command) {
  match command {
    :model(options) => build_model(options)
  }
}

fn build_model(options: Model) {
  check_output(options.out, [options.layers])
  rock = reading(options.layers, path => layers.parse(io.read_text(path)))
  grid_files.save_rock(options.out.path(), rock)
}

fn check_output(out: cli.File, inputs: [cli.File]) {
  for input in inputs {
    if io.is_same_file(out.path(), input.path()) { fail Failure.overwrites_input }
  }
}

// Adds the file's name to a complaint about its contents.
fn reading<T: Owned>(file: cli.File, read: fn(Path) -> T fails Invalid | io.Error) -> T {
  read(file.path()) catch Invalid(e) { fail Failure.refused(file.text(), e.message) }
}
