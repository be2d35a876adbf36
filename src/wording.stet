// How the agenda and the messages name an entry.
import printf
import ./outline { Entry, Outline }

// Names an entry with its true counts, whatever the file says. Most messages need this one.
pub fn with_true_counts(notes: Outline, at: Size) -> Text {
  with_stored_counts(Entry { ..notes.entries[at], counts: notes.true_counts(at) })
}

// Names an entry with the counts that it holds, which may be out of date. It's for quoting what a
// line was, or for an entry that has just been recounted.
pub fn with_stored_counts(entry: Entry) -> Text {
  "line {entry.line}: {printf.replace_control_chars(title_and_stored_counts(entry))}"
}

pub fn title_and_stored_counts(entry: Entry) -> Text {
  var text = copy entry.title
  for count in entry.counts {
    if not text.is_empty() { text.add(" ") }
    text.add(count.text)
  }

  text
}
