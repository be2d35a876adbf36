// Finds the task that the user means by a name or a line number.
import unicode
import ./outline { Outline }
import ./problem { Problem }
import ./wording

const marker_signs = ascii_set("#[<")

spec fn is_number(name: [u8]) -> Bool {
  name.size > 0 and every byte in name { '0' <= byte <= '9' }
}

// 2 if the key is a whole name of this task, 1 if it's a part of its title, and otherwise 0.
// `in_full` has the tasks that it names along with their markers.
spec fn fit(notes: Outline, task: Int, key: Text, in_full: Set<Size>) -> Int {
  entry = notes.entries.get(task) else return 0
  title = unicode.name_key(entry.title)
  if entry.mark is none or key.size == 0 {
    0
  } else if title == key or in_full.has(task) {
    2
  } else if title.contains(key) {
    1
  } else {
    0
  }
}

// No task fits better, and no other unfinished one fits as well.
spec fn is_best_fit(notes: Outline, task: Int, key: Text, in_full: Set<Size>) -> Bool {
  best = fit(notes, task, key, in_full)
  best > 0 and every other, entry in notes.entries {
    rival = fit(notes, other, key, in_full)
    if other != task and entry.is_open() { rival < best } else { rival <= best }
  }
}

fn search_key(name: Str) -> Text { unicode.name_key(unicode.words(name).join(" ")) }

// Finds the tasks that the key names along with their markers. It's either all that's written after
// the box, or the title and some labels.
fn named_in_full(notes: Outline, source: Str, key: Str) -> Set<Size> {
  var tasks = Set<Size>()
  if key.find_in(marker_signs) is none { return tasks }  // Most names stop here, which is quicker.

  for at, entry in notes.entries {
    mark = entry.mark else continue
    (written, _) = source[mark.at + "x]".size..].cut('\n')
    if search_key(written) == key or is_title_with_labels(notes, at, key) { tasks.add(at) }
  }

  tasks
}

// The key is the task's title and then some of the tags and counts on its line, each at most once.
// A count may have its written numbers or its true ones.
fn is_title_with_labels(notes: Outline, task: Size, key: Str) -> Bool {
  entry = notes.entries[task]
  title = unicode.name_key(entry.title)
  rest = key.strip_prefix(title) else return false
  if not title.is_empty() and not rest.starts_with(" ") { return false }

  spaced = rest.replace("][", "] [")  // Counts may touch, as they can in the file.
  var labels = spaced.words().list()
  for tag in entry.tags {
    if labels.find("#{tag}") is some(found) { _ = labels.swap_remove(found) }
  }

  for at, count in notes.true_counts(task) {
    if (labels.find(entry.counts[at].text) else labels.find(count.text)) is some(found) {
      _ = labels.swap_remove(found)
    }
  }

  labels.is_empty()
}

// `name` is a line number, a task's whole name, or a part of just one unfinished task's title.
// `source` is the text that the notes were read from.
pub fn find_task(notes: Outline, source: Str, name: Str) -> Size {
  claim if succeeds {
    result < notes.entries.size and notes.entries[result].mark is not none
  }

  // A number is never looked for in the titles, whatever spaces are around it.
  claim if succeeds and is_number(unicode.trim(name)) {
    notes.entries[result].line == value_of_digits(unicode.trim(name), 10)
  }

  // It never guesses between two tasks that the user could have meant.
  claim if succeeds and not is_number(unicode.trim(name)) {
    is_best_fit(notes, result, search_key(name), named_in_full(notes, source, search_key(name)))
  }

  trimmed = unicode.trim(name)
  if trimmed.parse_digits(10) is some(line) {
    return notes.entries.find_where(entry => entry.line == line and entry.mark is not none)
      else fail Problem.no_task_on(line)
  }

  // A number that's too large for any line still isn't a title.
  if trimmed.bytes.all(byte => byte.is_digit()) { fail Problem.no_match(name) }

  key = search_key(name)
  in_full = named_in_full(notes, source, key)
  var whole = List<Size>(), partial = List<Size>()
  for at, entry in notes.entries {
    invariant every task in whole { task < at and fit(notes, task, key, in_full) == 2 }
    invariant every task in partial { task < at and fit(notes, task, key, in_full) == 1 }
    invariant every task in 0..at {
      if fit(notes, task, key, in_full) == 2 { whole.has(task) }
    }

    invariant every task in 0..at {
      if fit(notes, task, key, in_full) == 1 { partial.has(task) }
    }

    if entry.mark is none or key.is_empty() { continue }
    title = unicode.name_key(entry.title)
    if title == key or in_full.has(at) {
      whole.push(at)
    } else if title.contains(key) {
      partial.push(at)
    }
  }

  // A whole name wins even if it's finished, so that repeating a command can't hit another task.
  matches = if whole.is_empty() { partial } else { whole }
  open = matches.filter(at => notes.entries[at].is_open())
  if open.size > 1 {
    fail Problem.several_matches(open.map(at => wording.with_true_counts(notes, at)))
  }

  prove every task in matches {
    if notes.entries[task].is_open() { open.first() == task }
  }

  open.first() else matches.first() else fail Problem.no_match(name)
}
