// Which of a drawing's labels there's room for. One that's left out is still in the sum, or in the
// list of bend lines.

// These are for the drawings' 13px text, in the widest of the usual fonts. Two labels with less
// than `least_gap` between them could be read as one number.
const digit_width = 8.5
const line_height = 18.0
const least_gap = 9.0

// The part of a label that's at its `x`.
pub type Anchor = start | middle | end

// `index` is the leg or the bend that it's for, and `y` is halfway up it.
pub data Label { key index: Int, text: Text, x: F64, y: F64, anchor: Anchor = :middle }

fn Label.width(self) -> F64 { digit_width * F64(@text.size) }

fn Label.left(self) -> F64 {
  match @anchor {
    :start => @x
    :middle => @x - @width() / 2.0
    :end => @x - @width()
  }
}

fn Label.is_left_of_or_above(self, other: Label) -> Bool {
  @left() + @width() + least_gap <= other.left() or @y + line_height <= other.y
}

fn are_clear(a: Label, b: Label) -> Bool { a.is_left_of_or_above(b) or b.is_left_of_or_above(a) }

// Where two are too close, the one that's earlier in `wanted` stays.
pub fn those_that_fit(wanted: [Label]) -> List<Label> {
  claim every later in 0..result.size {
    every earlier in 0..later { are_clear(result[earlier], result[later]) }
  }

  // None is made up, and none is left out unless one that's shown is in its way.
  claim every label in result { wanted.any(it => identical(it, label)) }
  claim every label in wanted {
    result.any(it => identical(it, label) or not are_clear(it, label))
  }

  var shown = List<Label>()
  for label in wanted {
    if shown.all(other => are_clear(other, label)) { shown.push(label) }
  }

  shown
}
