// Progress counts, and how they're written.

pub type Style = fraction | percent

// A count such as [1/3] or [33%]. It took up the bytes `at..end` when the file was read.
pub data Count { at: Size, end: Size, style: Style, text: Text }

pub data Tally { done: Size, total: Size } where done <= total

// How a count of `done` boxes out of `total` has to be written. Claims use this and not `label`, so
// that a slip in the code can't change what they say.
pub spec fn spelling(style: Style, done: Int, total: Int) -> [u8] {
  match style {
    :fraction => "[" + signed_decimal(done) + "/" + signed_decimal(total) + "]"
    :percent => "[" + signed_decimal(if total > 0 { done * 100 / total } else { 0 }) + "%]"
  }
}

pub fn Tally.label(self, style: Style) -> Text {
  claim result == spelling(style, @done, @total)

  match style {
    :fraction => "[{@done}/{@total}]"
    :percent => "[{@percent()}%]"
  }
}

fn Tally.percent(self) -> Int {
  claim if @total > 0 { result * @total <= 100 * @done < (result + 1) * @total }

  // Rounding never says that unfinished work is complete.
  claim (result == 100) == (0 < @done == @total)

  if @total == 0 { 0 } else { 100 * @done / @total }
}

expect Tally { done: 2, total: 3 }.label(:fraction) == "[2/3]"
expect Tally { done: 199, total: 200 }.label(:percent) == "[99%]"
expect Tally { done: 0, total: 0 }.label(:percent) == "[0%]"
