// blademap MODEL
import cli
import io
import system
import ./model

// Maps which parts of a turbine blade the inspection photos saw.
data Options { model: cli.File }

Options is cli.Cli { model as "MODEL" }

// Holds the message for the user.
data Failure { message: Text }

fn read_model(file: cli.File) -> model.Model {
  bytes = io.read(file.path()) catch e { fail Failure { message: e.unquoted() } }
  model.parse(bytes) catch e { fail Failure { message: "{file.text()}: {e}" } }
}

fn main() -> u8 {
  options = cli.read<Options>("blademap") catch e { return cli.report(e) }
  blade = read_model(options.model) catch failure {
    return io.report(2, "blademap: {system.unquoted_line(failure.message)}")
  }

  Console.print("{blade.triangles.size} triangles")
  0
}
