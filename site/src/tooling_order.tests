fn expect_in_order(toolings: [Str]) {
  for i in 1..toolings.size { expect sort_key(toolings[i - 1]) < sort_key(toolings[i]) }
}

test "whole numbers go by their value, whatever the case and spaces" {
  expect_in_order([
    "Gooseneck",
    "V",
    "V8",
    "v 10",
    "V12",
    "V12 die",
    "V\u{200b}016",
    "V100",
    "Wipe",
  ])
  expect_in_order(["V12 R2", "V12 R10", "V16 R1"])
  expect_in_order(["V{"9".repeat(98)}", "V1{"0".repeat(98)}"])
}

test "so do decimals" {
  expect_in_order(["R.031", "R0.25", "R .5", "R0,75", "R0.8", "R1", "R1.05", "R1.5", "R10"])
  expect_in_order(["No.5", "No. 6", "No.10"])
  expect_in_order(["V12, 30°", "V12, 88°", "V12.1"])
}

test "and fractions of an inch" {
  expect_in_order([
    "1/64 in", "5/16 in", "3/8 in", "½ in", "0.6 in", "11/16 in", "3/4 in", "1 in", "1 1/16 in",
    "1¼ in", "1-1/2 in", "1.6 in", "2 in",
  ])
}

test "any other slash parts two numbers" {
  expect_in_order(["V0/0", "V1/0", "V8", "V8/30", "V8/88", "V12/", "V12/30", "V16/8", "V16/88"])
}

test "any two sizes are in the order of their values" (a: u16, b: u16) {
  // Each is in 64ths, and written in either way.
  (first, second) = (size_text(a, each(false, true)), size_text(b, each(false, true)))
  expect (sort_key("{first} in die") < sort_key("{second} in die")) == (a < b)
}

fn size_text(sixty_fourths: Int, as_fraction: Bool) -> Text {
  if as_fraction {
    "{sixty_fourths / 64} {sixty_fourths % 64}/64"
  } else {
    (F64(sixty_fourths) / 64.0).to_fixed(6)
  }
}

test "any text has a key" (text: Text, picks: List<u8>) {
  parts: List<Text> = ["0", "1", "64", ".", ",", "/", "-", " ", "é", "no", "½"]
  for tooling in [text, picks.map(pick => copy parts[pick % parts.size]).join("")] {
    expect sort_key(tooling).is_empty() == name_key(tooling).is_empty()
  }
}
