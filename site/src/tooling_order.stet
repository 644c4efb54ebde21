// Puts toolings in order, with their numbers by value. extra/text_order alone reads each run of
// digits by itself, so it would put "1 in die" before "3/4 in die", and "R0.8" before "R0.75".
import extra/text_order
import ../../share/names { name_key }

// Some words, and the number after them: how many digits it has before its point, those digits, and
// its decimals. A number stays as text, since it may be too long for any other type.
pub type Piece = (Text, Int, Text, Text)

const digits = ascii_set("0123456789")

const fraction_signs: List<(Text, Text)> = [
  ("⅛", "1/8"), ("¼", "1/4"), ("⅜", "3/8"), ("½", "1/2"), ("⅝", "5/8"), ("¾", "3/4"), ("⅞", "7/8"),
]

// Compare these with `<`.
pub fn sort_key(tooling: Str) -> List<Piece> {
  var spelled_out = Text(tooling)
  for (sign, fraction) in fraction_signs { spelled_out = spelled_out.replace(sign, " {fraction}") }
  text = name_key(spelled_out)

  var pieces = List<Piece>(), at = 0
  while at < text.size {
    start = next_number(text, at)
    Number { whole, decimals, end } = number_at(text, start)
    pieces.push(
      (text_order.sort_key(text[at..start].replace(" ", "")), whole.size, whole, decimals)
    )
    at = end
  }

  pieces
}

// Where the next number begins, or else the text's end. A point begins one in ".5" and "R.5", but
// not after a word, as in "No.5".
fn next_number(text: Str, from: Int) -> Int {
  gap = text[from..].bytes.find_in(digits) else return text.size
  is_after_point = text[from..from + gap].bytes is [.., '.']
  is_after_word = text[from..from + gap].bytes is [.., 'a'..='z', 'a'..='z', '.']
  if is_after_point and not is_after_word { from + gap - 1 } else { from + gap }
}

// It has no zeros at either end. `end` is where the text goes on.
data Number { whole: Text, decimals: Text, end: Int }

fn Number.new(whole: Str, decimals: Str, end: Int) -> Number {
  var last = decimals.size
  while last > 0 and decimals[last - 1] == '0' { last -= 1 }
  Number { whole: whole[whole.bytes.skip(0, ascii_set("0"))..], decimals: decimals[..last], end }
}

fn number_at(text: Str, start: Int) -> Number {
  if fraction_at(text, start) is some(fraction) { return fraction }
  point = text.bytes.skip(start, digits)
  whole = text[start..point]
  if text[point..].bytes is ['.' | ',', '0'..='9', ..] {
    end = text.bytes.skip(point + 1, digits)
    Number(whole, text[point + 1..end], end)
  } else if fraction_at(text, text.bytes.skip(point, ascii_set(" -"))) is some(fraction) {
    Number(whole, fraction.decimals, fraction.end)
  } else {
    Number(whole, "", point)
  }
}

// Only reads a fraction of an inch, since "V12/88" is a die's opening and its angle.
fn fraction_at(text: Str, start: Int) -> Number? {
  slash = text.bytes.skip(start, digits)
  if not text[slash..].starts_with("/") { return none }
  end = text.bytes.skip(slash + 1, digits)
  (top, bottom) = (try text[start..slash].to_int(), try text[slash + 1..end].to_int())
  if top >= bottom or 64 % bottom != 0 { return none }
  Number("", (top * 1_000_000 / bottom).zero_pad(6), end)
}
