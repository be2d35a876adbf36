// Chooses what goes on the agenda.
import time { Date }
import ./outline { Outline }

pub table Section | heading: Str {
  overdue         | "Overdue"
  today           | "Today"
  upcoming        | "Upcoming"
  anytime         | "Anytime"
}

// An unfinished task. `task` and `above` are indexes of the outline's entries.
pub data Item { task: Size, section: Section, above: List<Size>, tags: List<Text> }

// Lists the unfinished tasks that have all of the wanted tags, in the order of the file.
pub fn build(notes: Outline, today: Date, wanted_tags: [Text]) -> List<Item> {
  var items = List<Item>()
  for task, above in notes.ancestors() {
    entry = notes.entries[task]
    if not entry.is_open() { continue }
    tags = inherited_tags(notes, task, above)
    if not wanted_tags.all(tag => tags.has(tag)) { continue }
    items.push(Item { task, section: section_for(entry.due?.date, today), above, tags })
  }

  items
}

fn section_for(due: Date?, today: Date) -> Section {
  date = due else return :anytime
  if date < today { :overdue } else if date == today { :today } else { :upcoming }
}

fn inherited_tags(notes: Outline, task: Size, above: [Size]) -> List<Text> {
  var tags = Set<Text>()
  for at in above { tags.extend(notes.entries[at].tags) }
  tags.extend(notes.entries[task].tags)
  tags.keys()
}
