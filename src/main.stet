// The command line, and all of the program's input and output.
import cli
import io
import system
import ./parse
import ./problem { Problem }
import ./report

// Builds an agenda from the tasks in a Markdown outline.
type Command =
  | show(file: cli.File)  // print the unfinished tasks

Command is cli.Cli

fn show(path: Path) {
  notes = parse.read(io.read_text(path))
  io.with_stdout(add => add(report.agenda(notes)))
}

fn main() -> u8 {
  command = cli.read<Command>("agenda") catch e { return cli.report(e) }
  match command {
    :show(file) => show(file.path())
  } catch e {
    return match e {
      Problem(problem) => io.report(1, "agenda: {system.unquoted_line(problem.message())}")
      io.Error(error) => io.report(2, "agenda: {error}")
    }
  }

  0
}
