// The upright axis of a plot, with round numbers on it.
import ../../share/lengths { Length, Measurement, Unit }

const most_steps = 6

pub data Axis { bottom: Length, top: Length, step: Length } where bottom < top and step > 0

// Returns an axis that reaches a little past both ends. Its steps are no finer than a caliper's.
pub fn Axis.around(lowest: Measurement, highest: Measurement, unit: Unit) -> Axis {
  require lowest <= highest

  var power_of_ten = 10.pow(Length.places - unit.places)
  loop {
    for factor in [1, 2, 5] {
      step = power_of_ten * factor
      (first, last) = ((lowest.units - 1) / step, highest.units / step + 1)
      if last - first <= most_steps {
        return Axis {
          bottom: Length.units(first * step),
          top: Length.units(last * step),
          step: Length.units(step),
        }
      }
    }

    power_of_ten *= 10
  }
}

pub fn Axis.ticks(self) -> List<Length> {
  List.filled_by((@top - @bottom).units / @step.units + 1, i => @bottom + @step * i)
}

// How far down the plot a value is, in percent. One that's off the axis is drawn at its end.
pub fn Axis.percent_down(self, value: F64) -> F64 {
  (100.0 * (F64(@top) - value) / F64(@top - @bottom)).clamp(0.0, 100.0)
}

expect Axis.around(2.52, 2.9, :mm).ticks() == [2.5, 2.6, 2.7, 2.8, 2.9, 3]
expect Axis.around(0.21, 0.21, :inch).ticks() == [0.209, 0.21, 0.211]

test "an axis has room for both ends, with a few ticks" (
  a: Measurement,
  b: Measurement,
  unit: Unit,
) {
  axis = Axis.around(min(a, b), max(a, b), unit)
  expect 0 <= axis.bottom < min(a, b) and max(a, b) < axis.top
  expect 2 <= axis.ticks().size <= 7
}
