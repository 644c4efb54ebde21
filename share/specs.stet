// What makes one setup different from another.
import unicode
import ./lengths { Measurement, Unit }
import ./names { loose_key }

pub type Metal = Text
  where not it.is_blank() and it.char_count() <= 60, "Name the metal, in up to 60 characters."

pub type Tooling = Text
  where not it.is_blank() and it.char_count() <= 100, "Name the tooling, in up to 100 characters."

pub data Spec { metal: Metal, thickness: Measurement, unit: Unit = :mm, tooling: Tooling }

// The sheet alone, as in "1.50 mm Mild steel".
pub fn Spec.sheet(self) -> Text { "{@unit.show(@thickness)} {unicode.trim(@metal)}" }

pub fn Spec.name(self) -> Text { "{@sheet()}, {unicode.trim(@tooling)}" }

// The thickness in hundred-thousandths of a millimeter, by which specs in either unit compare.
pub fn Spec.true_thickness(self) -> Int {
  @thickness.units * (if @unit is :inch { 254 } else { 10 })
}

pub type SpecKey = (Text, Int, Text)

// Two specs have the same key if they differ only in what `loose_key` leaves out, or in the unit
// that the same thickness is given in.
pub fn Spec.key(self) -> SpecKey { (loose_key(@metal), @true_thickness(), loose_key(@tooling)) }

// Whether two specs have the same metal and thickness, as `key` compares those.
pub fn Spec.has_sheet_of(self, other: Spec) -> Bool {
  // With the same tooling, a foreman would be told that they're the same setup.
  claim if @key() returns own and Spec { ..other, tooling: @tooling }.key() returns theirs {
    result == (own == theirs)
  }

  @true_thickness() == other.true_thickness() and loose_key(@metal) == loose_key(other.metal)
}
