// The setups, tests and parts that scenes have in common.
import ../../share/cutting { most_legs }
import ../../share/lengths { Measurement }
import ../../share/profiles { Fold, Profile }
import ../../share/specs { Spec }
import ../strips { Report }

pub const steel = Spec { metal: "Mild steel", thickness: 1.5, tooling: "V12 die" }
pub const aluminum = Spec { metal: "Aluminum", thickness: 0.125, unit: :inch, tooling: "1 in die" }

// A strip whose bend took `difference`.
pub fn strip_with(difference: Measurement) -> Report {
  Report { flat: 100, leg_a: 50, leg_b: difference + 50 }
}

// Both of these have a median of 2.65. The usual tests range from 2.58 to 2.70. The scattered ones
// range from 2.50 to 2.90, and their mean is 2.675.
pub const usual_tests: List<Measurement> = [2.62, 2.7, 2.58, 2.65, 2.66]
pub const scattered_tests: List<Measurement> = [2.9, 2.5, 2.7, 2.6]

// These are far enough above the usual tests to make a shift. Their median is 2.85.
pub const new_coil_tests: List<Measurement> = [2.84, 2.88, 2.85, 2.82, 2.86]

pub const hat = Profile { legs: [20, 30, 50, 30, 20], folds: [:up, :down, :down, :up] }
pub const channel = Profile { legs: [20, 100, 30], folds: [:up, :up] }

// It has as many legs as a part can, each with as many digits.
pub const largest_part = Profile {
  legs: List.filled(most_legs, Measurement(99_999.9999)),
  folds: List.filled(most_legs - 1, Fold.up),
}
