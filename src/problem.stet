// Why a command stops, when the cause is in the notes or in what was asked of them.

pub type Problem = unclosed_code(line: Size) | bad_date(line: Size) | two_dates(line: Size)

pub fn Problem.message(self) -> Text {
  match self {
    :unclosed_code(line) => "line {line}: this code block is never closed"
    :bad_date(line) => "line {line}: expected a real date, such as <2027-01-31>"
    :two_dates(line) => "line {line}: a task can have only one date"
  }
}
