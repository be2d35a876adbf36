// Chooses what goes on the agenda.
import ./outline { Outline }

// An unfinished task. `task` and `above` are indexes of the outline's entries.
pub data Item { task: Size, above: List<Size>, tags: List<Text> }

// Lists the unfinished tasks that have all of the wanted tags.
pub fn build(notes: Outline, wanted_tags: [Text]) -> List<Item> {
  var items = List<Item>()
  for task, above in notes.ancestors() {
    if not notes.entries[task].is_open() { continue }
    tags = inherited_tags(notes, task, above)
    if wanted_tags.all(tag => tags.has(tag)) { items.push(Item { task, above, tags }) }
  }

  items
}

fn inherited_tags(notes: Outline, task: Size, above: [Size]) -> List<Text> {
  var tags = Set<Text>()
  for at in above { tags.extend(notes.entries[at].tags) }
  tags.extend(notes.entries[task].tags)
  tags.keys()
}
