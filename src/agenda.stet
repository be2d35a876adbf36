// Chooses what goes on the agenda.
import time { Date }
import ./ordering
import ./outline { Outline }

pub table Section | heading: Str {
  overdue         | "Overdue"
  today           | "Today"
  upcoming        | "Upcoming"
  anytime         | "Anytime"
  waiting         | "Waiting"
}

// An unfinished task. `task`, `waits_for` and `above` are indexes of the outline's entries.
pub data Item {
  task: Size,
  section: Section,
  waits_for: Size?,
  above: List<Size>,
  tags: List<Text>,
}

// Lists the unfinished tasks that have all of the wanted tags, in the order of the file.
pub fn build(notes: Outline, today: Date, wanted_tags: [Text]) -> List<Item> {
  // A task is offered exactly when no earlier step holds it up, whatever its date or the filter.
  claim every item in result {
    (item.section != :waiting) == ordering.is_free(notes, item.task)
  }

  // No finished task is listed, none is listed twice, and with no filter none is left out.
  claim every item in result {
    item.task < notes.entries.size and notes.entries[item.task].is_open()
  }

  claim every at in 1..result.size { result[at - 1].task < result[at].task }
  claim if wanted_tags.is_empty() { result.size == notes.entries.count(entry => entry.is_open()) }

  waits = ordering.waits(notes)
  ancestors = notes.ancestors()
  var items = List<Item>()
  for task, entry in notes.entries {
    if not entry.is_open() { continue }
    tags = inherited_tags(notes, task, ancestors[task])
    if not wanted_tags.all(tag => tags.has(tag)) { continue }
    waits_for = waits[task]?.task
    section = if waits_for is none { section_for(entry.due?.date, today) } else { Section.waiting }
    items.push(Item { task, section, waits_for, above: ancestors[task], tags })
  }

  items
}

fn section_for(due: Date?, today: Date) -> Section {
  date = due else return :anytime
  if date < today { :overdue } else if date == today { :today } else { :upcoming }
}

fn inherited_tags(notes: Outline, task: Size, above: [Size]) -> List<Text> {
  var tags = Set<Text>()
  for at in above { tags.extend(notes.entries[at].tags) }
  tags.extend(notes.entries[task].tags)
  tags.keys()
}
