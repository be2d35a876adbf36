// The command line, and all of the program's input and output.
import cli
import io
import system
import time { Date }
import unicode
import zone
import ./agenda
import ./parse
import ./problem { Problem }
import ./report

// Builds an agenda from the tasks in a Markdown outline.
type Command =
  | show(file: cli.File, ShowOptions)  // print the unfinished tasks

data ShowOptions {
  tags: List<Text>,  // only the tasks that have this tag, or all of them if it's repeated
  today: Date?,      // the day to plan from, in place of the local date
}

Command is cli.Cli
ShowOptions is cli.Cli { tags as "-t --tag TAG", today as "--today DATE" }

fn today_or_local(given: Date?) -> Date {
  given else zone.local(system.time_zone()).to_local(Clock.now()).date
}

fn show(path: Path, options: ShowOptions) {
  notes = parse.read(io.read_text(path))
  tags = options.tags.map(tag => unicode.name_key(tag.trim_prefix("#")))
  items = agenda.build(notes, today_or_local(options.today), tags)
  io.with_stdout(add => add(report.format_agenda(notes, items)))
}

fn main() -> u8 {
  command = cli.read<Command>("agenda") catch e { return cli.report(e) }
  match command {
    :show(file, options) => show(file.path(), options)
  } catch e {
    return match e {
      Problem(problem) => io.report(1, "agenda: {system.unquoted_line(problem.message())}")
      io.Error(error) => io.report(2, "agenda: {error}")
      zone.UnknownZone(error) => io.report(2, "agenda: {system.unquoted_line("{error}")}")
    }
  }

  0
}
