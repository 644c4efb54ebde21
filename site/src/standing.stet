// How a test stands toward its setup's median, for the plot and the table.
import ../../src/setups { ListedSetup }
import ../../src/strips { ListedStrip }

pub table Standing | label: Str            | tone: Literal {
  counts           | "Counts"              | "success"
  far              | "Counts, but far off" | "warning"
  earlier          | "Earlier"             | "earlier"
  excluded         | "Excluded"            | "excluded"
}

pub fn Standing.of(test: ListedStrip, setup: ListedSetup) -> Standing {
  if test.is_excluded { return :excluded }
  if is_earlier(test, setup) { return :earlier }
  is_far = setup.summary is some(usual) and usual.is_far_from(test.bend.difference())
  if is_far { :far } else { :counts }
}

pub fn is_earlier(test: ListedStrip, setup: ListedSetup) -> Bool {
  setup.start is some(start) and test.number < start.first_number
}
