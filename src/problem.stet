// Why a command stops, when the cause is in the notes or in what was asked of them.
import unicode

// A task is given here as `wording.with_true_counts` names it.
pub type Problem =
  | unclosed_code(line: Size)
  | hidden_task(fence_line: Size, task_line: Size)
  | hidden_fence(fence_line: Size, next_line: Size)
  | unclosed_comment(line: Size)
  | bad_date(line: Size)
  | two_dates(line: Size)
  | no_task_on(line: Int)
  | no_match(name: Text)
  | several_matches(tasks: List<Text>)
  | already_done(task: Text)
  | waiting(task: Text, earlier: Text)
  | behind_repeat(task: Text, earlier: Text)
  | past_last_date(task: Text)

pub fn Problem.message(self) -> Text {
  match self {
    :unclosed_code(line) => "line {line}: this code block is never closed"
    :hidden_task(fence_line, task_line) =>
      "line {fence_line}: this code block isn't closed before the task on line {task_line}"
    :hidden_fence(fence_line, next_line) =>
      "line {fence_line}: this code block isn't closed before another opens on line {next_line}"
    :unclosed_comment(line) => "line {line}: this comment is never closed"
    :bad_date(line) => "line {line}: expected a real date, such as <2027-01-31> or <2027-01-31 +1w>"
    :two_dates(line) => "line {line}: a task can have only one date"
    :no_task_on(line) => "there's no task on line {line}"
    :no_match(name) => "no task matches \"{with_plain_spaces(name)}\""
    :several_matches(tasks) => "several tasks match, so give a line number\n  " + tasks.join("\n  ")
    :already_done(task) => "{task} is already checked off"
    :waiting(task, earlier) => "{task} waits for {earlier}"
    :behind_repeat(task, earlier) =>
      "{task} waits for {earlier}, which repeats. --final finishes it"
    :past_last_date(task) => "{task} can't repeat after the year 9999. --final finishes it"
  }
}

// Any kind of space is printed as a plain one, so a line break can't split the message. Unlike a
// title or a search key, a name is quoted as it was typed, so no space is dropped.
fn with_plain_spaces(name: Str) -> Text {
  unicode.split_where(name, char => char.is_space()).join(" ")
}
