// Lengths, and how they're written. They're exact decimals, so no sum is ever rounded.

// `places` is how many decimals a caliper usually shows.
pub table Unit | symbol: Str | label: Str    | places: Int {
  mm           | "mm"        | "Millimeters" | 2
  inch         | "in"        | "Inches"      | 3
}

// A length in the unit of whichever setup it belongs to.
pub type Length = Decimal(4)

// A length that someone has entered. A form shows the message that follows the `where`.
pub type Measurement = Length where 0 < it <= 100_000, "Enter a length above 0, up to 100,000."

// A length that has been worked out. It has one more decimal, since a median may fall halfway
// between two measurements.
pub type FineLength = Decimal(5)

pub fn fine(length: Measurement) -> FineLength {
  // The claims about medians and cuts call this too, so they wouldn't notice a mistake in it.
  claim result.units * 10_000 == length.units * 100_000

  FineLength.units(length.units * 10)
}

claim fine(1.2345) == 1.2345

pub fn halfway(a: Measurement, b: Measurement) -> FineLength {
  FineLength.units((a.units + b.units) * 5)
}

// Writes a length with its unit's usual decimals, and with any more that it needs to be exact.
pub fn Unit.figure<D: Decimal>(self, length: D) -> Text {
  // It's never rounded. All that it leaves off are zeros, from beyond the unit's usual decimals.
  spec dropped = length.text().size - result.size
  claim result.bytes + repeated_byte('0', dropped) == length.text().bytes
  claim dropped <= max(0, D.places - @places)

  var text = length.text()
  for _ in @places..D.places {
    if text.ends_with("0") { text.truncate(text.size - 1) }
  }

  text
}

pub fn Unit.show<D: Decimal>(self, length: D) -> Text { "{@figure(length)} {@symbol}" }

pub fn Unit.show_range<D: Decimal>(self, low: D, high: D) -> Text {
  if low.units == high.units { @show(low) } else { "{@figure(low)} – {@show(high)}" }
}

expect Unit.mm.show(Length(100)) == "100.00 mm"
expect Unit.mm.show(Length(2.645)) == "2.645 mm"
expect Unit.inch.show(Length(0.06)) == "0.060 in"
expect Unit.inch.show(Length(0.0005)) == "0.0005 in"

test "a length reads back exactly, with its unit" (unit: Unit, length: FineLength) {
  expect unit.show(length).strip_suffix(" {unit.symbol}") is some(figure)
    and FineLength.read(figure) == length
}

test "a range has both of its ends, unless they're exactly the same" {
  expect Unit.mm.show_range(FineLength(97.1), 97.1) == "97.10 mm"
  expect Unit.mm.show_range(FineLength(97.1), 97.10001) == "97.10 – 97.10001 mm"
  expect Unit.inch.show_range(FineLength(0), 10) == "0.000 – 10.000 in"
}
