// Finds the dates that seem to be meant for a task, but aren't written so that they're read.
import ./entry_text
import ./line_kinds { Kind }
import ./lines { Line }
import ./markup { Markup }
import ./outline { Entry }

// Returns the numbers of the lines that have one. It looks at each unfinished task with no date,
// and at the prose after it, up to a blank line or the next entry.
pub fn find(entries: [Entry], lines: [Line], kinds: [Kind]) -> List<Size> {
  var found = List<Size>()
  for at, entry in entries {
    if not entry.is_open() or entry.due is not none { continue }
    end = if entries.get(at + 1) is some(next) { next.line - 1 } else { lines.size }
    for index in entry.line - 1..end {
      // This goes by the text and not the kind, since a blank line in code or a comment counts too.
      line = lines[index]
      if line.text.is_blank() { break }
      is_prose = kinds[index] is :prose
      if not is_prose and line.number != entry.line { continue }
      if mentions_date(line.text, is_prose) { found.push(line.number) }
    }
  }

  found
}

// Outside inline code and links' addresses, the line has something that starts like <2027-0,
// <2027/0 or <2027.0.
fn mentions_date(text: Str, is_prose: Bool) -> Bool {
  if not text.has('<') { return false }  // Most lines stop here, which is much quicker.

  Markup(text, may_be_wrapped: is_prose).signs.any(at => {
    entry_text.after_year(text.bytes[at..]) is some(['-' | '/' | '.', '0'..='9', ..])
  })
}
