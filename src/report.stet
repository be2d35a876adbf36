// Lays out the agenda for a terminal.
import printf
import ./outline { Outline }

pub fn agenda(notes: Outline) -> Text {
  ancestors = notes.ancestors()
  var output = ""
  for at, entry in notes.entries {
    if not entry.is_open() { continue }
    path = ancestors[at].map(above => copy notes.entries[above].title).join(" > ")
    place = if path.is_empty() { "" } else { "  ({path})" }
    output.add(printf.replace_control_chars("{entry.line}  {entry.title}{place}"))
    output.add("\n")
  }

  output
}
