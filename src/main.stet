// The command line, and all of the program's input and output.
import cli
import io
import system
import time { Date }
import unicode
import zone
import ./agenda
import ./checkoff
import ./outline { Outline }
import ./parse
import ./problem { Problem }
import ./report
import ./revision { Revision }
import ./week

// Notes are only ever written by `change_notes`.
claim never uses files except [files.read, change_notes]

// Builds an agenda from the tasks in a Markdown outline.
type Command =
  | show(file: cli.File, ShowOptions)  // print the unfinished tasks
  | week(file: cli.File, WeekOptions)  // lay out the coming days, one by one
  // check off a task, by its line number or words from its title
  | done(file: cli.File, task: Text, DoneOptions)
  | recount(file: cli.File)  // set every progress count from its boxes

data ShowOptions {
  tags: List<Text>,  // only the tasks that have this tag, or all of them if it's repeated
  today: Date?,      // the day to plan from, in place of the local date
}

data WeekOptions {
  days: week.DayCount = 7,  // how many days to plan
  tags: List<Text>,         // only the tasks that have this tag, or all of them if it's repeated
  today: Date?,             // the day to plan from, in place of the local date
}

data DoneOptions {
  all: Bool,     // also check off every unfinished task beneath it
  final: Bool,   // check a repeating task's box, and leave its date
  today: Date?,  // the day it was done, in place of the local date
}

Command is cli.Cli
DoneOptions is cli.Cli { today as "--today DATE" }
ShowOptions is cli.Cli { tags as "-t --tag TAG", today as "--today DATE" }

WeekOptions is cli.Cli {
  days as "--days N", tags as "-t --tag TAG", today as "--today DATE"
}

// The change was saved, so running the command again could do it twice.
type SummaryLost { cause: io.Error, summary: Text }

// The summary is the only record of the numbers that were overwritten.
fn SummaryLost.message(self) -> Text {
  "the change was saved, but couldn't be reported: {@cause}\n{@summary.trim_end()}"
}

fn today_or_local(given: Date?) -> Date {
  given else zone.local(system.time_zone()).to_local(Clock.now()).date
}

// Reads the notes with their true counts, and warns of the slips in the file.
fn read_for_display(path: Path) -> Outline {
  var notes = parse.read(io.read_text(path))
  warn_of_miscounts(notes)
  for line in notes.unread_dates { io.print_error("agenda: {report.unread_date_warning(line)}") }
  notes.recount()
  notes
}

fn tag_keys(tags: [Text]) -> List<Text> { tags.map(tag => unicode.name_key(tag.trim_prefix("#"))) }

fn show(path: Path, options: ShowOptions) {
  notes = read_for_display(path)
  items = agenda.build(notes, today_or_local(options.today), tag_keys(options.tags))
  io.with_stdout(add => add(report.format_agenda(notes, items)))
}

fn show_week(path: Path, options: WeekOptions) {
  notes = read_for_display(path)
  today = today_or_local(options.today)
  items = agenda.build(notes, today, tag_keys(options.tags))
  plan = week.plan(notes, items, today, options.days)
  io.with_stdout(add => add(report.format_week(notes, items, plan)))
}

fn done(path: Path, name: Str, options: DoneOptions) {
  today = today_or_local(options.today)
  how = checkoff.Options { today, is_final: options.final, is_all: options.all }
  change_notes(path, source => revision.check_off(source, name, how))
}

// Saves what `revise` makes of the file, and then prints its summary. Other runs wait meanwhile,
// and `revise` is called again if an editor saves the file first.
fn change_notes(path: Path, revise: pure fn(Str) -> Revision fails Problem) {
  var notes = Outline.new([]), summary = ""
  io.update(path, contents => {
    bytes = contents else fail io.error(path, :missing)
    revised = revise(bytes.utf8() else fail io.error(path, :not_utf8))
    (notes, summary) = (revised.notes, revised.summary)
    revised.text.into_bytes()
  })

  io.write_stdout(summary) catch e { fail SummaryLost { cause: e, summary } }
  warn_of_miscounts(notes)
}

fn warn_of_miscounts(notes: Outline) {
  if report.miscount_warning(notes) is some(warning) { io.print_error("agenda: {warning}") }
}

fn run(command: Command) {
  match command {
    :show(file, options) => show(file.path(), options)
    :week(file, options) => show_week(file.path(), options)
    :done(file, task, options) => done(file.path(), task, options)
    :recount(file) => change_notes(file.path(), revision.recount)
  }
}

fn stop(exit_code: u8, message: Str) -> u8 {
  io.print_error("agenda: {message}")
  exit_code
}

fn main() -> u8 {
  command = cli.read<Command>("agenda") catch e { return cli.report(e) }
  run(command) catch e {
    return match e {
      Problem(problem) => stop(1, problem.message())
      io.Error(error) => stop(2, "{error}")
      zone.UnknownZone(error) => stop(2, "{error}")
      SummaryLost(lost) => stop(3, lost.message())
    }
  }

  0
}
