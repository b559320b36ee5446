// Picks out of each stage's result the dots that draw it. Times are in seconds.
import ../pipeline/logs { Measurement }
import ../pipeline/pulses { Pulse }
import ../pipeline/speed { Reading }
import ../pipeline/units { Offset, Time, seconds }
import ./axis { Axis }
import ./frame { Dot, Frame }

// A frame that has these dots in it.
pub fn frame_for(dots: [Dot?], headroom: F64 = 0.06) -> Frame {
  Frame {
    x: axis.spanning(dots.filter_map(dot => dot?.x)),
    y: axis.around(dots.filter_map(dot => dot?.y), headroom),
  }
}

// The speed against the time since `zero`, with a hole wherever it's unknown.
pub fn speed(readings: [Reading], zero: Int = 0) -> List<Dot?> {
  var dots = List<Dot?>()
  for reading in readings {
    if reading.follows_gap { dots.push(none) }
    dots.push(Dot { x: seconds(reading.time - zero), y: F64(reading.rpm) })
  }

  dots
}

// The pulses a second that each gap between two pulses stands for.
pub fn pulse_rate(pulses: [Pulse]) -> List<Dot?> {
  var dots = List<Dot?>()
  for index in 1..pulses.size {
    pulse = pulses[index]
    gap = pulse.time - pulses[index - 1].time
    if pulse.follows_dropout {
      dots.push(none)
    } else if gap > 0 {
      dots.push(Dot { x: seconds(pulse.time), y: 1.0 / seconds(gap) })
    }
  }

  dots
}

pub fn logged_rate(times: [Time]) -> List<Dot?> { pulse_rate(times.map(time => Pulse { time })) }

// A frame for the mended rate that starts from zero, so a missed pulse's dip fits in it.
pub fn pulse_frame(mended: [Dot?]) -> Frame {
  fastest = mended.filter_map(dot => dot?.y).max() else 0.0
  Frame {
    x: axis.spanning(mended.filter_map(dot => dot?.x)),
    y: axis.around([0.0, fastest], headroom: 0.25),
  }
}

// The sound level against the tachometer's time.
pub fn noise(rows: [Measurement], offset: Offset) -> List<Dot?> {
  rows.map(row => some(Dot { x: seconds(row.time + offset), y: row.level }))
}

// The part of a line that's over an axis, and a little more, so that it runs off both ends.
pub fn within(dots: [Dot?], x: Axis) -> List<Dot?> {
  dots.filter(dot => dot is not some(present) or -0.2 <= x.share(present.x) <= 1.2)
}
