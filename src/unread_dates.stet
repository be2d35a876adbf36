// Finds the dates that seem to be meant for a task, but aren't written so that they're read.
import ./line_kinds { Kind }
import ./lines { Line }
import ./markup { Markup }
import ./outline { Entry }

// Returns the numbers of the lines that have one. It looks at each unfinished task with no date,
// and at the prose after it, up to a blank line or the next entry.
pub fn find(entries: [Entry], lines: [Line], kinds: [Kind]) -> List<Size> {
  var found = List<Size>()
  for entry in entries {
    if not entry.is_open() or entry.due is not none { continue }
    if mentions_date(lines[entry.line - 1].text, is_prose: false) { found.push(entry.line) }
    for index in entry.line..lines.size {
      line = lines[index]
      match kinds[index] {
        :prose => if mentions_date(line.text, is_prose: true) { found.push(line.number) }
        :blank | :item(_, _) | :heading(_, _) | :underlined_heading(_) => break
        :code | :comment => if line.text.is_blank() { break }
        :divider | :underline | :fence => {}
      }
    }
  }

  found
}

// Outside inline code and links' addresses, the line has something that starts like <2027-0,
// <2027/0 or <2027.0.
fn mentions_date(text: Str, is_prose: Bool) -> Bool {
  if not text.has('<') { return false }  // Most lines stop here, which is much quicker.

  Markup(text, may_be_wrapped: is_prose).signs.any(at => {
    markup.after_year(text.bytes[at..]) is some(['-' | '/' | '.', '0'..='9', ..])
  })
}
