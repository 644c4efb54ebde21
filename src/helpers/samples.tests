// The setups, tests and parts that scenes have in common.
import ../../share/lengths { Measurement }
import ../../share/profiles { Profile }
import ../../share/specs { Spec }
import ../strips { Report }

pub const steel = Spec { metal: "Mild steel", thickness: 1.5, tooling: "V12 die" }
pub const aluminum = Spec { metal: "Aluminum", thickness: 0.125, unit: :inch, tooling: "1 in die" }

// A strip whose bend took `difference`.
pub fn strip_with(difference: Measurement) -> Report {
  Report { flat: 100, leg_a: 50, leg_b: difference + 50 }
}

pub const old_coil: List<Measurement> = [2.62, 2.7, 2.58, 2.65, 2.66]
pub const new_coil: List<Measurement> = [2.84, 2.88, 2.85, 2.82, 2.86]

pub const hat = Profile { legs: [20, 30, 50, 30, 20], folds: [:up, :down, :down, :up] }
pub const channel = Profile { legs: [20, 100, 30], folds: [:up, :up] }
