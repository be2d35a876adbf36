// The command line, and all of the program's input and output.
import cli
import io
import system
import unicode
import ./agenda
import ./parse
import ./problem { Problem }
import ./report

// Builds an agenda from the tasks in a Markdown outline.
type Command =
  | show(file: cli.File, ShowOptions)  // print the unfinished tasks

data ShowOptions {
  tags: List<Text>,  // only the tasks that have this tag, or all of them if it's repeated
}

Command is cli.Cli
ShowOptions is cli.Cli { tags as "-t --tag TAG" }

fn show(path: Path, options: ShowOptions) {
  notes = parse.read(io.read_text(path))
  items = agenda.build(notes, options.tags.map(tag => unicode.name_key(tag.trim_prefix("#"))))
  io.with_stdout(add => add(report.format_agenda(notes, items)))
}

fn main() -> u8 {
  command = cli.read<Command>("agenda") catch e { return cli.report(e) }
  match command {
    :show(file, options) => show(file.path(), options)
  } catch e {
    return match e {
      Problem(problem) => io.report(1, "agenda: {system.unquoted_line(problem.message())}")
      io.Error(error) => io.report(2, "agenda: {error}")
    }
  }

  0
}
