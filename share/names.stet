// Comparing names that people have typed.
import unicode

// Two names have the same key if they differ only in case or in spacing.
pub fn name_key(name: Str) -> Text {
  var key = ""
  for character in unicode.name_key(name).chars {
    if not character.is_space() { key.push_char(character) }
  }

  key
}
