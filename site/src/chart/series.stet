// Picks out of each stage's result the dots that draw it. Times are in seconds.
import ../pipeline/speed { Reading }
import ../pipeline/units { seconds }
import ./axis
import ./frame { Dot, Frame }

// A frame that has these dots in it.
pub fn frame_for(dots: [Dot?], headroom: F64 = 0.06) -> Frame {
  Frame {
    x: axis.spanning(dots.filter_map(dot => dot?.x)),
    y: axis.around(dots.filter_map(dot => dot?.y), headroom),
  }
}

// The speed against the time since `zero`, with a hole wherever it's unknown.
pub fn speed(readings: [Reading], zero: Int = 0) -> List<Dot?> {
  var dots = List<Dot?>()
  for reading in readings {
    if reading.follows_gap { dots.push(none) }
    dots.push(Dot { x: seconds(reading.time - zero), y: F64(reading.rpm) })
  }

  dots
}
