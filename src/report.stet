// Lays out the agenda for a terminal.
import printf
import ./agenda { Item }
import ./outline { Outline }

pub fn format_agenda(notes: Outline, items: [Item]) -> Text {
  var output = ""
  for item in items {
    output.add("{notes.entries[item.task].line}  {describe(notes, item)}\n")
  }

  output
}

fn describe(notes: Outline, item: Item) -> Text {
  var text = copy notes.entries[item.task].title
  if not item.above.is_empty() {
    path = item.above.map(at => copy notes.entries[at].title).join(" > ")
    text.add("  ({path})")
  }

  if not item.tags.is_empty() { text.add("  #" + item.tags.join(" #")) }
  printf.replace_control_chars(text)
}
