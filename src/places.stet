// What it means for an outline's offsets to be right. The parser proves this, and the claims about
// a changed file start from it.
import time
import ./outline { Due, Entry, Mark }
import ./progress { Count, Style }

// Each entry has a line of its own, and its box, date and counts are there, at their offsets.
pub spec fn points_into(entries: [Entry], source: [u8]) -> Bool {
  (every entry in entries {
    is_written_in(entry, source, 0) and is_on_its_line(entry, source)
  }) and every at in 1..entries.size { entries[at - 1].line < entries[at].line }
}

// `text` is a part of the file that begins at the offset `start`.
pub spec fn is_written_in(entry: Entry, text: [u8], start: Int) -> Bool {
  (if entry.mark is some(mark) { has_box(text, mark.at - start, mark) })
    and (if entry.due is some(due) { has_date(text, due.at - start, due) })
    and every count in entry.counts { has_count(text, count.at - start, count) }
}

pub spec fn is_on_its_line(entry: Entry, source: [u8]) -> Bool {
  (if entry.mark is some(mark) { is_on_line(source, mark.at, entry.line) })
    and (if entry.due is some(due) { is_on_line(source, due.at, entry.line) })
    and every count in entry.counts { is_on_line(source, count.at, entry.line) }
}

pub spec fn is_on_line(source: [u8], at: Int, line: Int) -> Bool {
  0 <= at < source.size and line == source[..at].count_of('\n') + 1
}

spec fn has_box(text: [u8], at: Int, mark: Mark) -> Bool {
  1 <= at < text.size - 1
    and text[at - 1] == '['
    and text[at + 1] == ']'
    and if mark.is_checked { text[at] is 'x' | 'X' } else { text[at] == ' ' }
}

spec fn has_date(text: [u8], at: Int, due: Due) -> Bool {
  1 <= at <= text.size - 10
    and text[at - 1] == '<'
    and text[at..at + 10] == time.date_text(due.date)
}

spec fn has_count(text: [u8], at: Int, count: Count) -> Bool {
  appears_at(text, count.text, at)
    and count.end == count.at + count.text.size
    and is_count(count.text, count.style)
    and not has_leading_zero(count.text)
}

// Some number after the opening bracket starts with a 0 and goes on, as in the date [01/06].
pub spec fn has_leading_zero(text: [u8]) -> Bool {
  any at in 1..text.size - 1 {
    text[at - 1] is not '0'..='9' and text[at] == '0' and text[at + 1] is '0'..='9'
  }
}

// Brackets around the style's sign, and otherwise only digits. So no words are lost if it's
// replaced.
pub spec fn is_count(text: [u8], style: Style) -> Bool {
  last = text.size - 1
  last >= 2 and text[0] == '[' and text[last] == ']' and any sign_at in 1..last {
    text[sign_at] == (if style == :fraction { '/' } else { '%' })
      and every at in 1..last { at == sign_at or '0' <= text[at] <= '9' }
  }
}
