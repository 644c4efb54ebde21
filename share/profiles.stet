// A part as it's seen from the side.
import ./cutting { Legs }

// Which way a bend goes. That changes the drawing, and never the cutting length.
pub type Fold = up | down

// `folds[i]` is the bend between `legs[i]` and the next leg.
pub data Profile { legs: Legs, folds: List<Fold> } where folds.size == legs.size - 1
