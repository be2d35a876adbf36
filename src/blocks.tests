import ./parse { open_titles, paths, read, without_places }

test "nothing in a code block is an entry" {
  expect paths("- a\n  ```sh\n# b\n- c\n  - [ ] c\n~~~\n  ```\n  - d") == ["a", "a/d"]
  expect paths("~~~~\n~~~\n# a\n~~~ b\n~~~~~\n# c") == ["c"]
  expect open_titles("- ```\n  - [ ] a\n  ```\n- [ ] b") == ["b"]
  expect paths("```inline```\n# a") == ["a"]
}

test "any task to the left of its block's fence is refused" {
  task = each("- [ ] b", " 1. [x] b", "## [ ] b")
  expect read("- a\n  ```\n{task}\n  ```") fails Problem.hidden_task(2, 3)
  expect read("- a\n  ```\n\n[ ] b\n===\n  ```") fails Problem.hidden_task(2, 4)
}

test "a fence takes three signs, and only backticks can't come again on its line" {
  expect paths(each("~~a", "``a") + "\n# b") == ["b"]
  expect paths("~~~ `a`\n# b\n~~~\n# c") == ["c"]
}

test "a fence that's quoted inside a code block doesn't close it" {
  docstring = "```python\ndef f():\n    '''\n    ```python\n    f()\n    ```\n    '''\n```\n"
  expect open_titles("{docstring}- [ ] File taxes\n```sh\nmake\n```\n- [ ] Ship")
    == ["File taxes", "Ship"]
  expect paths("```\nWrite:\n    ```\n    - [ ] Sample [3/4]\n    ```\n```\n- a") == ["a"]
}

test "a longer fence, or one of the other sign, can quote a labeled block" {
  fence = each("````", "~~~")
  expect paths("{fence}md\n```sh\n- a\n```\n{fence}\n- b") == ["b"]
}

test "a fence three columns further in closes its block, and one at four doesn't" {
  expect open_titles("```\nls\n   ```\n- [ ] Pay tax\n") == ["Pay tax"]
  expect read("```\nls\n    ```\n- [ ] Pay tax\n") fails Problem.unclosed_code(1)
}

// Where a task's code block goes: what comes before its opening fence, and before its other lines.
table Place    | opening: Str | indent: Str {
  margin       | ""           | ""
  under_task   | "  "         | "  "
  under_by_tab | "\t"         | "\t"
  on_bullet    | "  1. "      | "     "
}

table Opener | fence: Str | words: Str {
  backticks  | "```"      | ""
  labeled    | "```"      | "sh"
  tildes     | "~~~"      | ""
  long       | "````"     | " md"
  quoting    | "~~~~"     | " `a`"
}

// Lines that Markdown takes as code, in any of those blocks.
table Code       | text: Str {
  blank          | ""
  comment        | "# Code [3/4]"
  sample         | "- [ ] Code"
  deep_sample    | "    - [ ] Code"
  short_fence    | "``"
  inline_code    | "````a````"
  on_bullet      | "- ````sh"
  deep_labeled   | "    ````sh"
  deep_backticks | "    ```"
  deep_tildes    | "    ~~~~~~~~"
  tabbed_fence   | "\t\t````"
}

// A closing fence may be up to three columns further in than the opening one.
type Slack = Int where 0 <= it <= 3

data CodeBlock { place: Place, opener: Opener, lines: List<Code>, slack: Slack }

fn CodeBlock.text(self, is_closed: Bool) -> Text {
  code = @lines.map(line => "{@place.indent}{line.text}\n").join("")
  closing = if is_closed { "{@place.indent}{" ".repeat(@slack)}{@opener.fence}\n" } else { "" }
  "{@place.opening}{@opener.fence}{@opener.words}\n{code}{closing}"
}

// Each block follows a task of its own.
fn tasks_with(blocks: [CodeBlock]) -> Text {
  blocks.map(block => "- [ ] Task\n{block.text(is_closed: true)}").join("")
}

test "among any code blocks, the tasks are just those that were written outside them" (
  blocks: List<CodeBlock>,
) {
  source = tasks_with(blocks)
  expect open_titles(source) == List<Text>.filled(blocks.size, "Task")
  expect read(source).entries.all(entry => entry.counts.is_empty())
}

// No task can be to the left of a block at the margin.
type IndentedBlock = CodeBlock where it.place != :margin

test "an indented block that's left open is refused, whatever tasks and blocks follow it" (
  before: List<CodeBlock>,
  open: IndentedBlock,
  after: List<CodeBlock>,
) {
  source = "{tasks_with(before)}- [ ] Task\n{open.text(is_closed: false)}{tasks_with(after)}"
  expect read(source) fails Problem(_)
}

type LabeledBlock = CodeBlock where it.opener.words != "" and it.place != :on_bullet

test "a block that's left open never ends with a later, labeled block's closing fence" (
  before: List<CodeBlock>,
  next: LabeledBlock,
  lines: List<Code>,
  slack: Slack,
) {
  // Its fence is as long as the next one's or shorter, and is up to three columns to the left.
  (indent, fence) = (next.place.indent, next.opener.fence)
  start = "{tasks_with(before)}{indent}{fence[..each(3..=fence.size)]}{each("", "sh")}\n"
  code = lines.map(line => "{indent}{line.text}\n").join("")
  hidden = "{start}{code}{indent}- [ ] Task\n"
  source = "{hidden}{indent}{" ".repeat(slack)}{next.text(is_closed: true).trim_start()}"
  expect read(source) fails Problem.hidden_fence(start.count("\n"), hidden.count("\n") + 1)
}

test "a comment ends with the first line that has -->, and is named by its first line" {
  expect paths(each("<!-->", "<!--\n<!--\n-->") + "\n- a\n-->") == ["a"]
  expect read("<!-- a -->\n<!--\n<!--\n```") fails Problem.unclosed_comment(2)
}

// Lines that mean something, or change what the next line means.
table Markup  | text: Str {
  blank       | ""
  heading     | "# Heading [9/9] #tag"
  task        | "- [ ] Task [9/9]"
  subtask     | "  - [x] Subtask <2027-01-06>"
  prose       | "Prose <!--"
  late_opener | "- [ ] <!-- Task"
  code        | "```\n<!--\n```"
}

// A comment may also hold what would be refused outside one.
table Fault | text: Str {
  fence     | "~~~"
  bad_date  | "- [ ] Task <2027-02-30>"
  opener    | "<!-- -- > ->"
}

data Comment { place: Place, lines: List<Markup>, fault: Fault?, is_one_line: Bool }

fn Comment.text(self) -> Text {
  inside = "\n{@fault?.text else ""}\n" + @lines.map(line => "{line.text}\n").join("")
  "{@place.indent}<!--{if @is_one_line { "" } else { inside }}- [ ] Last --> - [ ] After <!--\n"
}

test "comments anywhere, with anything in them, leave the outline as it is without them" (
  lines: List<(Comment?, Markup)>,
) {
  plain = lines.map(((_, line)) => "{line.text}\n").join("")
  commented = lines.map(((comment, line)) => "{comment?.text() else ""}{line.text}\n").join("")
  expect read(commented).entries.map(without_places) == read(plain).entries.map(without_places)
  expect open_titles(plain).size == lines.count(((_, line)) => line is :task | :late_opener)
}
