// What makes one setup different from another.
import unicode
import ./lengths { Measurement, Unit }

pub type Metal = Text
  where not it.is_blank() and it.char_count() <= 60, "Name the metal, in up to 60 characters."

pub type Tooling = Text
  where not it.is_blank() and it.char_count() <= 100, "Name the tooling, in up to 100 characters."

pub data Spec { metal: Metal, thickness: Measurement, unit: Unit = :mm, tooling: Tooling }

// The sheet alone, as in "1.50 mm Mild steel".
pub fn Spec.sheet(self) -> Text { "{@unit.show(@thickness)} {unicode.trim(@metal)}" }
