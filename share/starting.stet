// Where a setup can be started afresh from.

// Says why a setup that starts at test `current` can't start from `number`, or returns none if it
// can.
pub fn objection(number: Int, current: Int, test_count: Int) -> Text? {
  claim (result is none) == (1 <= number <= test_count + 1 and number != current)

  if number < 1 or number > test_count + 1 {
    return "Enter a test's number, or {test_count + 1} for the next to be reported."
  }

  if number == current { return "This setup already starts from test {number}." }
  none
}
