// Stage 2 mends the tachometer's pulses. Each gap between two is measured in beats, where a beat
// is the usual gap at that point in the log.
import ./units { Time }

// How many gaps on each side of a pulse have a say in its beat.
const neighbors = 10

// A longer hole could hide a real change of speed, so it isn't filled.
pub const most_missed = 4

// How far a gap may be from a whole number of beats.
const tolerance_percent = 30

// The steps that a logger may round its times to, in microseconds. If the gaps only share a longer
// one, that's more likely to come from a steady engine than from the logger.
const ticks = [1000, 500, 250, 200, 125, 100, 50, 40, 25, 20, 10, 5, 4, 2]

pub data Pulse {
  time: Time,
  is_restored: Bool = false,
  // Nobody knows how far the shaft turned between the last pulse and this one.
  follows_dropout: Bool = false,
}

pub type Fault = doubled | missed(count: Int) | dropout

// A doubled pulse is at `to`. The other faults lie between `from` and `to`.
pub data Repair { fault: Fault, from: Time, to: Time }

pub type Mended { pub readonly pulses: List<Pulse>, pub readonly repairs: List<Repair> }
  claim every later in 0..@pulses.size {
    every earlier in 0..later { @pulses[earlier].time < @pulses[later].time }
  }

pub fn Repair.removed(self) -> Int {
  if @fault is :doubled { 1 } else { 0 }
}

pub fn Repair.restored(self) -> Int {
  if @fault is :missed(count) { count } else { 0 }
}

pub fn mend(logged: [Time]) -> Mended {
  // Every pulse that's removed or added is reported.
  claim result.pulses.count(pulse => not pulse.is_restored)
    == logged.size - result.repairs.sum(repair => repair.removed())
  claim result.pulses.count(pulse => pulse.is_restored)
    == result.repairs.sum(repair => repair.restored())

  // No logged pulse is moved.
  claim every pulse in result.pulses { pulse.is_restored or logged.has(pulse.time) }

  // A log with no faults comes through unchanged.
  claim if is_steady(logged) {
    result.repairs.is_empty() and result.pulses == logged.map(time => Pulse { time })
  }

  (beats, tick) = (local_beats(logged), find_tick(logged))
  var pulses = List<Pulse>(), repairs = List<Repair>()
  for index, time in logged {
    invariant if is_steady(logged) {
      repairs.is_empty() and pulses == logged[..index].map(it => Pulse { time: it })
    }

    from = pulses.last()?.time else {
      pulses.push(Pulse { time })
      continue
    }

    fault = find_fault(from, time, logged.get(index + 1), beats[index], tick)
    prove if is_steady(logged) {
      from == logged[index - 1] and fits_beat(logged, index, beats[index]) and fault is none
    }

    if fault is some(found) { repairs.push(Repair { fault: found, from, to: time }) }
    if fault is some(:missed(count)) { pulses.append(spread_evenly(from, time, count)) }
    if fault is not some(:doubled) {
      pulses.push(Pulse { time, follows_dropout: fault is some(:dropout) })
    }
  }

  Mended { pulses, repairs }
}

// What's wrong with the pulse at `time`, if anything, given the last good one.
fn find_fault(last: Time, time: Time, next: Time?, beat: Int, tick: Int) -> Fault? {
  claim if is_like(time - last, beat) and (next is not some(rival) or is_like(rival - time, beat)) {
    result is none
  }

  gap = time - last
  if gap <= 0 { return :doubled }
  if beat <= 0 { return :dropout }

  // If the pulses come quickly, rounding alone can do more than the tolerance allows.
  slack = beat * tolerance_percent / 100
  if slack < tick and (gap - beat).abs() <= tick { return none }
  if gap < beat - slack { return :doubled }

  // A stray pulse just ahead of the real one would otherwise take its place.
  beats = (gap + beat / 2) / beat
  error = (gap - beats * beat).abs()
  if next is some(rival) and (rival - last - beats * beat).abs() < error { return :doubled }

  if error > slack or beats > most_missed + 1 { return :dropout }
  if beats > 1 { :missed(beats - 1) } else { none }
}

// How finely the log is timed.
pub fn find_tick(logged: [Time]) -> Int {
  ticks.first_where(tick => logged.all(time => (time - logged[0]) % tick == 0)) else 1
}

fn spread_evenly(from: Time, to: Time, count: Int) -> List<Pulse> {
  require 0 < count < to - from

  step = (to - from) / (count + 1)
  List.filled_by(count, index => Pulse { time: from + step * (index + 1), is_restored: true })
}

// For each pulse, the median of the gaps around it. A median ignores a few faults, and follows a
// steady change of speed without lagging.
fn local_beats(logged: [Time]) -> List<Int> {
  claim result.size == logged.size

  // In a steady log, a pulse's beat is like the gap before it and the gap after it.
  claim if is_steady(logged) {
    every index, beat in result { fits_beat(logged, index, beat) }
  }

  var beats = List<Int>(), sorted_gaps = List<Int>()
  for index in 0..neighbors {
    invariant is_in_order(sorted_gaps)
      and is_permutation(sorted_gaps, gaps_between(logged, -11, index))

    proof gaps_split(logged, -11, index)
    add_gap(edit sorted_gaps, gap_before(logged, index))
  }

  for index in 0..logged.size {
    invariant is_in_order(sorted_gaps)
    invariant is_permutation(sorted_gaps, gaps_between(logged, index - 11, index + 10))
    invariant beats.size == index
    invariant if is_steady(logged) {
      every at, beat in beats { fits_beat(logged, at, beat) }
    }

    proof gaps_split(logged, index - 11, index + 10)
    add_gap(edit sorted_gaps, gap_before(logged, index + neighbors))
    prove is_permutation(sorted_gaps, gaps_between(logged, index - 11, index + 11))
    remove_gap(edit sorted_gaps, gap_before(logged, index - neighbors - 1))
    prove is_permutation(sorted_gaps, gaps_between(logged, index - 10, index + 11))
    beat = sorted_gaps.get(sorted_gaps.size / 2) else 0
    proof any_near_gap_fits(logged, index, sorted_gaps, beat)
    beats.push(beat)
  }

  beats
}

// A pulse that's logged twice says nothing about the beat, so it has no gap. If it had, then on a
// sensor that always bounces, half of the gaps would be bounces, and would pass for the usual one.
fn gap_before(logged: [Time], index: Int) -> Int? {
  if not (0 < index < logged.size) or is_bounce(logged, index) { return none }
  logged[index] - logged[index - 1]
}

// It comes with the pulse before it, or within a quarter of the gap on each side of those two.
fn is_bounce(logged: [Time], index: Int) -> Bool {
  require 0 < index < logged.size

  gap = logged[index] - logged[index - 1]
  gap == 0
    or (1 < index < logged.size - 1
      and 4 * gap <= min(logged[index - 1] - logged[index - 2], logged[index + 1] - logged[index]))
}

fn add_gap(edit sorted_gaps: List<Int>, gap: Int?) {
  proved require is_in_order(sorted_gaps)
  claim is_in_order(sorted_gaps) and is_permutation(sorted_gaps, old sorted_gaps + listed(gap))

  if gap is some(added) {
    sorted_gaps.insert(sorted_gaps.partition_point(it => it < added), added)
  }
}

fn remove_gap(edit sorted_gaps: List<Int>, gap: Int?) {
  proved require is_in_order(sorted_gaps) and (gap is not some(gone) or sorted_gaps.has(gone))
  claim is_in_order(sorted_gaps) and is_permutation(listed(gap) + sorted_gaps, old sorted_gaps)

  if gap is some(gone) {
    _ = sorted_gaps.remove(sorted_gaps.partition_point(it => it < gone))
  }
}

// Each gap is like the eleven on each side of it.
spec fn is_steady(logged: [Time]) -> Bool {
  opaque

  every one in 1..logged.size {
    every other in max(one - 11, 1)..min(one + 12, logged.size) {
      is_like(logged[one] - logged[one - 1], logged[other] - logged[other - 1])
    }
  }
}

// Neither is more than 30% longer than the other.
spec fn is_like(gap: Int, other: Int) -> Bool {
  gap > 0 and gap * 100 <= other * 130 and other * 100 <= gap * 130
}

// The gaps before the pulses from `from` up to `to`.
spec fn gaps_between(logged: [Time], from: Int, to: Int) -> [Int] {
  opaque

  range_list(from, to).flat_map(index => listed(gap_at(logged, index)))
}

spec fn gap_at(logged: [Time], index: Int) -> Int? {
  if 0 < index < logged.size and not is_bounce(logged, index) {
    logged[index] - logged[index - 1]
  } else {
    none
  }
}

spec fn listed(gap: Int?) -> [Int] {
  if gap is some(it) { [it] } else { [] }
}

spec fn is_in_order(gaps: [Int]) -> Bool {
  every later in 0..gaps.size {
    every earlier in 0..later { gaps[earlier] <= gaps[later] }
  }
}

spec fn fits_beat(logged: [Time], index: Int, beat: Int) -> Bool {
  require 0 <= index < logged.size

  index == 0
    or (is_like(logged[index] - logged[index - 1], beat)
      and (index + 1 == logged.size or is_like(logged[index + 1] - logged[index], beat)))
}

proof fn gaps_split(logged: [Time], from: Int, to: Int) {
  require from <= to
  claim gaps_between(logged, from, to + 1)
    == gaps_between(logged, from, to) + listed(gap_at(logged, to))
  claim gaps_between(logged, from, to + 1)
    == listed(gap_at(logged, from)) + gaps_between(logged, from + 1, to + 1)
}

proof fn any_near_gap_fits(logged: [Time], index: Int, gaps: [Int], beat: Int) {
  require 0 <= index < logged.size
  require is_permutation(gaps, gaps_between(logged, index - 10, index + 11))
  require gaps.is_empty() or gaps.has(beat)
  claim if is_steady(logged) { fits_beat(logged, index, beat) }

  if is_steady(logged) and index > 0 {
    prove gaps_between(logged, index - 10, index + 11).has(logged[index] - logged[index - 1])
    prove gaps_between(logged, index - 10, index + 11).has(beat)
    prove any near in index - 10..index + 11 { gap_at(logged, near) == beat }
  }
}
