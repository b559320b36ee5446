// Maps values to places along one side of a chart, and chooses its ticks.
import ../wording

pub data Axis { low: F64, high: F64 } where low < high

pub data Tick { value: F64, label: Text }

// An axis for these values, which reaches from the least to the greatest.
pub fn spanning(values: [F64]) -> Axis {
  low = values.min() else 0.0
  high = values.max() else 1.0
  if high - low > 1e-6 { Axis { low, high } } else { Axis { low: low - 1.0, high: high + 1.0 } }
}

// The same, with room at both ends. `headroom` is a share of the values' range.
pub fn around(values: [F64], headroom: F64 = 0.06) -> Axis {
  tight = spanning(values)

  // Differences of under 1 rpm or 1 dB shouldn't be blown up to fill a chart.
  range = max(tight.high - tight.low, 1.0)
  Axis { low: tight.low - 0.06 * range, high: tight.high + headroom * range }
}

// How far along a value is, from 0 at the low end to 1 at the high end.
pub fn Axis.share(self, value: F64) -> F64 { (value - @low) / (@high - @low) }

// Round numbers that are 1, 2 or 5 times a power of ten apart, and no more than `most` of them.
pub fn Axis.ticks(self, most: Int = 8) -> List<Tick> {
  least_step = (@high - @low) / F64(most - 1)
  power = 10.0.pow(least_step.log10().floor())
  step = power * ([1.0, 2.0, 5.0].first_where(times => times * power >= least_step) else 10.0)
  places = u8((-step.log10()).ceil().to_int_clamped(0, 6))
  first = (@low / step).ceil()
  count = ((@high / step).floor() - first + 1.0).to_int_clamped(0, most)
  List.filled_by(count, index => {
    value = (first + F64(index)) * step
    Tick {
      value,
      label: if places == 0 { wording.whole(value) } else { wording.fixed(value, places) },
    }
  })
}

fn labels(low: F64, high: F64) -> Text { Axis { low, high }.ticks().map(it => it.label).join(" ") }

expect labels(950.0, 6050.0) == "1,000 2,000 3,000 4,000 5,000 6,000"
expect labels(-0.25, 0.25) == "-0.2 -0.1 0.0 0.1 0.2"

expect spanning([]) == Axis { low: 0.0, high: 1.0 }
  and spanning([5.0]) == Axis { low: 4.0, high: 6.0 }
