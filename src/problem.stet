// Why a command stops, when the cause is in the notes or in what was asked of them.

pub type Problem = | unclosed_code(line: Size)

pub fn Problem.message(self) -> Text {
  match self {
    :unclosed_code(line) => "line {line}: this code block is never closed"
  }
}
