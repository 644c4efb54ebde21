// Names and reasons that people have typed, as others will read them.
import unicode

// Two names have the same key if they read the same on a page, apart from case.
pub fn name_key(name: Str) -> Text { unicode.name_key(as_read(name)) }

// Like `name_key`, but a space only counts between two digits. So "V 12" is "V12", but "1 1/16"
// isn't "11/16".
pub fn loose_key(name: Str) -> Text {
  var key = ""
  for word in name_key(name).split(' ') {
    if key.bytes.last()?.is_digit() == true and word.bytes.first()?.is_digit() == true {
      key.push(' ')
    }

    key.add(word)
  }

  key
}

// Whether a page would draw anything for this text.
pub fn is_readable(text: Str) -> Bool {
  claim if result { not text.is_blank() }

  not text.is_blank() and not as_read(text).is_empty()
}

// Whether it has an invisible character that can reorder the letters, and so pass for another name.
pub fn steers_direction(name: Str) -> Bool {
  for character in name.chars {
    if character is '\u{61c}' | '\u{200e}' | '\u{200f}' | '\u{202a}'..='\u{202e}'
        | '\u{2066}'..='\u{2069}' {
      return true
    }
  }

  false
}

// `what` says which name, such as "The tooling".
pub fn steering_objection(what: Str) -> Text {
  "{what} has an invisible character that steers the direction of text. Clear it and type it afresh."
}

// A page draws nothing for an invisible character, and one space for a run of them.
fn as_read(text: Str) -> Text {
  var drawn = ""
  for character in text.chars {
    if character.is_space() or character == braille_blank {
      drawn.push(' ')
    } else if not is_invisible(character) {
      drawn.push_char(character)
    }
  }

  unicode.words(drawn).join(" ")
}

const braille_blank = '\u{2800}'

// The range has the marks that a word processor leaves for a note or a picture.
fn is_invisible(character: Char) -> Bool {
  unicode.is_default_ignorable(character)
    or unicode.category(character) is :control
    or character is '\u{fff9}'..='\u{fffc}'
}
