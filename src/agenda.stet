// Chooses what goes on the agenda.
import time { Date }
import ./ordering
import ./outline { Outline }

pub table Section | heading: Str {
  overdue         | "Overdue"
  today           | "Today"
  upcoming        | "Upcoming"
  anytime         | "Anytime"
  waiting         | "Waiting"
}

// An unfinished task. `task`, `waits_for` and `above` are indexes of the outline's entries.
pub data Item {
  task: Size,
  section: Section,
  waits_for: Size?,
  above: List<Size>,
  tags: List<Text>,
}

// The tag is written on the task's own line, or on that of an entry above it.
spec fn has_tag(notes: Outline, task: Int, tag: Text) -> Bool {
  any at, entry in notes.entries {
    (at == task or outline.is_above(notes.entries, at, task)) and entry.tags.has(tag)
  }
}

spec fn fits_section(section: Section, due: Date?, today: Date) -> Bool {
  match section {
    :overdue => due is some(date) and date < today
    :today => due == today
    :upcoming => due is some(date) and date > today
    :anytime => due is none
    :waiting => true
  }
}

// Lists the unfinished tasks that have all of the wanted tags, in the order of the file.
pub fn build(notes: Outline, today: Date, wanted_tags: [Text]) -> List<Item> {
  // A task is offered exactly when no earlier step holds it up, whatever its date or the filter.
  claim every item in result {
    (item.section != :waiting) == ordering.is_free(notes, item.task)
  }

  // No finished task is listed, and none is listed twice.
  claim every item in result {
    item.task < notes.entries.size and notes.entries[item.task].is_open()
  }

  claim every at in 1..result.size { result[at - 1].task < result[at].task }

  // It has just the unfinished tasks that have every wanted tag, so with no filter it has them all.
  claim every task, entry in notes.entries {
    result.any(item => item.task == task)
      == (entry.is_open() and every tag in wanted_tags { has_tag(notes, task, tag) })
  }

  // Tags pass down, and never up or sideways.
  claim every item in result {
    every tag: Text { item.tags.has(tag) == has_tag(notes, item.task, tag) }
  }

  claim every item in result { outline.is_path_to(notes.entries, item.task, item.above) }

  // A task that waits names one that holds it up, and that can be done now.
  claim every item in result {
    if item.waits_for is some(earlier) {
      ordering.is_free(notes, earlier)
        and any list in 0..earlier { ordering.holds_up(notes, list, earlier, item.task) }
    } else {
      item.section != :waiting
    }
  }

  // A deadline is never filed under a heading that makes it look further off, or nearer.
  claim every item in result {
    fits_section(item.section, notes.entries[item.task].due?.date, today)
  }

  waits = ordering.waits(notes)
  ancestors = notes.ancestors()
  var items = List<Item>()
  for task, entry in notes.entries {
    if not entry.is_open() { continue }
    tags = inherited_tags(notes, task, ancestors[task])
    if not wanted_tags.all(tag => tags.has(tag)) { continue }
    waits_for = waits[task]?.task
    section = if waits_for is none { section_for(entry.due?.date, today) } else { Section.waiting }
    items.push(Item { task, section, waits_for, above: ancestors[task], tags })
  }

  items
}

fn section_for(due: Date?, today: Date) -> Section {
  date = due else return :anytime
  if date < today { :overdue } else if date == today { :today } else { :upcoming }
}

fn inherited_tags(notes: Outline, task: Size, above: [Size]) -> List<Text> {
  proved require task < notes.entries.size and outline.is_path_to(notes.entries, task, above)
  claim every tag: Text { result.has(tag) == has_tag(notes, task, tag) }

  var tags = Set<Text>()
  for depth, at in above {
    invariant every outer in above[..depth] {
      every tag in notes.entries[outer].tags { tags.has(tag) }
    }

    tags.extend(notes.entries[at].tags)
  }

  tags.extend(notes.entries[task].tags)
  prove every tag: Text {
    if has_tag(notes, task, tag) { tags.has(tag) }
  }

  tags.keys()
}
