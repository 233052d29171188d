// robomap [--seed N] [SCRIPT]
import cli
import io
import system
import ./session
import ./world { World }

// No tick begins while anything that's been printed is still in the buffer, where stopping the run
// would lose it.
claim before World.tick(_, _) {
  after Console.print(_) returned _ { Stdout.flush called }
}

// Runs a script of robots that map a maze together, and draws what each believes. With no SCRIPT,
// it reads standard input. README.md lists the script's commands.
data Options {
  script: cli.File?,
  seed: Int = 1,  // chooses the sensor noise and the radio's faults
}

Options is cli.Cli { script as "SCRIPT" }

// If output is lost, the runtime says so as the program exits.
fn flush() { _ = Stdout.flush() }

fn main() -> u8 {
  options = cli.read<Options>("robomap") catch e { return cli.report(e) }
  source = io.reader_or_stdin(options.script?.path()).read_all() catch e {
    return io.report(2, "robomap: {e}")
  }

  session.play(source, options.seed, line => Console.print(line), flush) catch e {
    return io.report(1, "robomap: line {e.line_number}: {system.unquoted_line(e.message)}")
  }

  0
}
