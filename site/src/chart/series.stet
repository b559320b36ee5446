// Picks out of each stage's result the dots that draw it. Times are in seconds.
import ../pipeline/pulses { Pulse }
import ../pipeline/speed { Reading }
import ../pipeline/units { seconds }
import ./axis
import ./frame { Dot, Frame }

// A frame that has these dots in it.
pub fn frame_for(dots: [Dot?], headroom: F64 = 0.06) -> Frame {
  Frame {
    x: axis.spanning(dots.filter_map(dot => dot?.x)),
    y: axis.around(dots.filter_map(dot => dot?.y), headroom),
  }
}

// The speed against the time since `zero`, with a hole wherever it's unknown.
pub fn speed(readings: [Reading], zero: Int = 0) -> List<Dot?> {
  var dots = List<Dot?>()
  for reading in readings {
    if reading.follows_gap { dots.push(none) }
    dots.push(Dot { x: seconds(reading.time - zero), y: F64(reading.rpm) })
  }

  dots
}

// The pulses a second that each gap between two pulses stands for.
pub fn pulse_rate(pulses: [Pulse]) -> List<Dot?> {
  var dots = List<Dot?>()
  for index in 1..pulses.size {
    pulse = pulses[index]
    gap = pulse.time - pulses[index - 1].time
    if pulse.follows_dropout {
      dots.push(none)
    } else if gap > 0 {
      dots.push(Dot { x: seconds(pulse.time), y: 1.0 / seconds(gap) })
    }
  }

  dots
}
