// Progress counts, and how they're written.

pub type Style = fraction | percent

// A count such as [1/3] or [33%]. It took up the bytes `at..end` when the file was read.
pub data Count { at: Size, end: Size, style: Style, text: Text }

pub data Tally { done: Size, total: Size } where done <= total

pub fn Tally.label(self, style: Style) -> Text {
  match style {
    :fraction => "[{@done}/{@total}]"
    :percent => "[{@percent()}%]"
  }
}

fn Tally.percent(self) -> Int {
  claim if @total > 0 { result * @total <= 100 * @done < (result + 1) * @total }

  // Rounding never says that unfinished work is complete.
  claim (result == 100) == (0 < @done == @total)

  if @total == 0 { 0 } else { 100 * @done / @total }
}

expect Tally { done: 2, total: 3 }.label(:fraction) == "[2/3]"
expect Tally { done: 199, total: 200 }.label(:percent) == "[99%]"
expect Tally { done: 0, total: 0 }.label(:percent) == "[0%]"
