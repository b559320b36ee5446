// The quantities that every stage shares.

pub const micros_per_second = 1_000_000

// Far enough from zero for a logger that writes Unix time.
pub const latest_time = 4_000_000_000 * micros_per_second

// A moment on a logger's clock, in whole microseconds, so that comparing two is exact.
pub type Time = Int where -latest_time <= it <= latest_time

// What to add to a time in the noise log to get the tachometer's time. No two Times are further
// apart than this, so the limit refuses no offset at which the logs could overlap.
pub type Offset = Int where -2 * latest_time <= it <= 2 * latest_time

// A sound level in decibels. It may be negative, as levels relative to full scale are.
pub type Level = F64 where -200.0 <= it <= 200.0

// An engine speed in whole revolutions per minute. The limit is far above any engine's.
pub type Rpm = Int where 0 <= it <= 100_000

pub fn seconds(micros: Int) -> F64 { F64(micros) / F64(micros_per_second) }

// Moves an offset, as a nudge or a drag does. It stops at the limit.
pub fn shifted(offset: Offset, micros: Int) -> Offset {
  claim never panics
  claim if (offset + micros).abs() <= 2 * latest_time { result == offset + micros }

  Offset((i128(offset) + micros).clamp(-2 * latest_time, 2 * latest_time))
}

// The nearest Time, or none if the number is out of range.
pub fn time_from_seconds(count: F64) -> Time? {
  Time.of(try (count * F64(micros_per_second)).round().to_int())
}
