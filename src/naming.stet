// Finds the task that the user means by a name or a line number.
import unicode
import ./outline { Entry, Outline }
import ./problem { Problem }
import ./wording

const marker_signs = ascii_set("#[<")

// How well a name fits a task.
table Fit | rank: Int {
  miss    | 0
  partial | 1  // It's a part of the title.
  whole   | 2
}

// What the user typed, with its case and spacing evened out in `key`.
data Name { key: Text, may_have_markers: Bool }

spec fn is_number(typed: [u8]) -> Bool {
  typed.size > 0 and every byte in typed { '0' <= byte <= '9' }
}

spec fn is_plain(typed: [u8]) -> Bool {
  every byte in typed { byte is not '#' | '[' | '<' }
}

// How well the key fits, going by the entry's title alone.
spec fn title_fit(entry: Entry, key: Text) -> Fit {
  title = unicode.name_key(entry.title)
  if entry.mark is none or key.size == 0 {
    :miss
  } else if title == key {
    :whole
  } else if title.contains(key) {
    :partial
  } else {
    :miss
  }
}

// No task fits better, and no other unfinished one fits as well.
spec fn is_best_fit(notes: Outline, task: Int, fits: [Fit]) -> Bool {
  best = fits.get(task) else return false
  best != :miss and fits.size == notes.entries.size and every other, rival in fits {
    is_choice = other != task and notes.entries[other].is_open()
    if is_choice { rival.rank < best.rank } else { rival.rank <= best.rank }
  }
}

// `typed` is a line number, a task's whole name, or a part of just one unfinished task's title.
// `source` is the text that the notes were read from.
pub fn find_task(notes: Outline, source: Str, typed: Str) -> Size {
  claim if succeeds {
    result < notes.entries.size and notes.entries[result].mark is not none
  }

  // A number is never looked for in the titles, whatever spaces are around it.
  claim if succeeds and is_number(unicode.trim(typed)) {
    notes.entries[result].line == value_of_digits(unicode.trim(typed), 10)
  }

  // It never guesses between two tasks that the user could have meant.
  claim if succeeds and not is_number(unicode.trim(typed)) {
    is_best_fit(notes, result, fits_of(notes, source, typed))
  }

  // Words with no #, [ or < pick a task only by its title.
  claim if succeeds and not is_number(unicode.trim(typed)) and is_plain(typed) {
    key = search_key(typed)
    is_best_fit(notes, result, notes.entries.map(entry => title_fit(entry, key)))
  }

  trimmed = unicode.trim(typed)
  if trimmed.parse_digits(10) is some(line) {
    return notes.entries.find_where(entry => entry.line == line and entry.mark is not none)
      else fail Problem.no_task_on(line)
  }

  // A number that's too large for any line still isn't a title.
  if trimmed.bytes.all(byte => byte.is_digit()) { fail Problem.no_match(typed) }

  // A whole name wins even if it's finished, so that repeating a command can't hit another task.
  fits = fits_of(notes, source, typed)
  best = if fits.has(:whole) { Fit.whole } else { Fit.partial }
  var open = List<Size>()
  for at, fit in fits {
    invariant every task in open {
      task < at and fits[task] == best and notes.entries[task].is_open()
    }

    invariant every task in 0..at {
      if fits[task] == best and notes.entries[task].is_open() { open.has(task) }
    }

    if fit == best and notes.entries[at].is_open() { open.push(at) }
  }

  if open.size > 1 {
    fail Problem.several_matches(open.map(at => wording.with_true_counts(notes, at)))
  }

  open.first() else fits.find(best) else fail Problem.no_match(typed)
}

// Says how well the name fits each entry.
fn fits_of(notes: Outline, source: Str, typed: Str) -> List<Fit> {
  claim result.size == notes.entries.size

  // Each fits as its title does, except that a name with markers may be another whole name of a
  // task.
  claim every at, entry in notes.entries {
    result[at] == title_fit(entry, search_key(typed))
      or (result[at] == :whole
        and not is_plain(typed)
        and entry.mark is not none
        and not search_key(typed).is_empty())
  }

  name = Name { key: search_key(typed), may_have_markers: typed.find_in(marker_signs) is not none }
  var fits = List<Fit>()
  for at in 0..notes.entries.size { fits.push(name.fit(notes, source, at)) }
  fits
}

fn search_key(text: Str) -> Text { unicode.name_key(unicode.words(text).join(" ")) }

fn Name.fit(self, notes: Outline, source: Str, task: Size) -> Fit {
  entry = notes.entries[task]
  if entry.mark is none or @key.is_empty() { return :miss }
  title = unicode.name_key(entry.title)
  if @is_whole(notes, source, task, title) { return :whole }
  if title.contains(@key) { :partial } else { :miss }
}

// A whole name is the task's title, all that's written after its box, or its title with some
// labels. `title` has its case evened out.
fn Name.is_whole(self, notes: Outline, source: Str, task: Size, title: Str) -> Bool {
  if @key == title { return true }
  if not @may_have_markers { return false }  // Most names stop here, which is quicker.

  written = notes.entries[task].written
  @key == search_key(source[written.at..written.end]) or @is_title_with_labels(notes, task, title)
}

// The name is the title and then some of the tags and counts on the task's line, each at most once.
// A count may have its written numbers or its true ones.
fn Name.is_title_with_labels(self, notes: Outline, task: Size, title: Str) -> Bool {
  rest = @key.strip_prefix(title) else return false
  if not title.is_empty() and not rest.starts_with(" ") { return false }

  entry = notes.entries[task]
  spaced = rest.replace("][", "] [")  // Counts may touch, as they can in the file.
  var labels = spaced.words().list()
  for tag in entry.tags {
    if labels.find("#{tag}") is some(found) { _ = labels.swap_remove(found) }
  }

  for at, count in notes.true_counts(task) {
    if (labels.find(entry.counts[at].text) else labels.find(count.text)) is some(found) {
      _ = labels.swap_remove(found)
    }
  }

  labels.is_empty()
}
