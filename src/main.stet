// wherefrom SCRIPT
import cli
import io
import system
import ./syntax { Python }

// Reads a Python script, and counts its statements.
data Options { script: cli.File }

Options is cli.Cli { script as "SCRIPT" }

fn main() -> u8 {
  options = cli.read<Options>("wherefrom") catch e { return cli.report(e) }
  source = io.read(options.script.path()) catch e { return io.report(2, "wherefrom: {e}") }
  script = Python.parse(source) catch e {
    return io.report(1, "wherefrom: {system.unquoted_line(e.message)}")
  }

  Console.print("{script.steps.size} statements")
  0
}
