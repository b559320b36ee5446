// Stage 2 mends the tachometer's pulses. Each gap between two is measured in beats, where a beat
// is the usual gap at that point in the log.
import ./units { Time }

// How many gaps on each side of a pulse have a say in its beat.
const neighbors = 10

// A longer hole could hide a real change of speed, so it isn't filled.
pub const most_missed = 4

// How far a gap may be from a whole number of beats.
const tolerance_percent = 30

pub data Pulse {
  time: Time,
  is_restored: Bool = false,
  // Nobody knows how far the shaft turned between the last pulse and this one.
  follows_dropout: Bool = false,
}

pub type Fault = doubled | missed(count: Int) | dropout

// A doubled pulse is at `to`. The other faults lie between `from` and `to`.
pub data Repair { fault: Fault, from: Time, to: Time }

pub type Mended { pub readonly pulses: List<Pulse>, pub readonly repairs: List<Repair> }
  claim every later in 0..@pulses.size {
    every earlier in 0..later { @pulses[earlier].time < @pulses[later].time }
  }

pub fn Repair.removed(self) -> Int {
  if @fault is :doubled { 1 } else { 0 }
}

pub fn Repair.restored(self) -> Int {
  if @fault is :missed(count) { count } else { 0 }
}

pub fn mend(logged: [Time]) -> Mended {
  // Every pulse that's removed or added is reported.
  claim result.pulses.count(pulse => not pulse.is_restored)
    == logged.size - result.repairs.sum(repair => repair.removed())
  claim result.pulses.count(pulse => pulse.is_restored)
    == result.repairs.sum(repair => repair.restored())

  // No logged pulse is moved.
  claim every pulse in result.pulses { pulse.is_restored or logged.has(pulse.time) }

  beats = local_beats(logged)
  var pulses = List<Pulse>(), repairs = List<Repair>()
  for index, time in logged {
    from = pulses.last()?.time else {
      pulses.push(Pulse { time })
      continue
    }

    fault = find_fault(from, time, logged.get(index + 1), beats[index])
    if fault is some(found) { repairs.push(Repair { fault: found, from, to: time }) }
    if fault is some(:missed(count)) { pulses.append(spread_evenly(from, time, count)) }
    if fault is not some(:doubled) {
      pulses.push(Pulse { time, follows_dropout: fault is some(:dropout) })
    }
  }

  Mended { pulses, repairs }
}

// What's wrong with the pulse at `time`, if anything, given the last good one.
fn find_fault(last: Time, time: Time, next: Time?, beat: Int) -> Fault? {
  gap = time - last
  if gap <= 0 { return :doubled }
  if beat <= 0 { return :dropout }

  slack = beat * tolerance_percent / 100
  if gap < beat - slack { return :doubled }

  // A stray pulse just ahead of the real one would otherwise take its place.
  beats = (gap + beat / 2) / beat
  error = (gap - beats * beat).abs()
  if next is some(rival) and (rival - last - beats * beat).abs() < error { return :doubled }

  if error > slack or beats > most_missed + 1 { return :dropout }
  if beats > 1 { :missed(beats - 1) } else { none }
}

fn spread_evenly(from: Time, to: Time, count: Int) -> List<Pulse> {
  require 0 < count < to - from

  step = (to - from) / (count + 1)
  List.filled_by(count, index => Pulse { time: from + step * (index + 1), is_restored: true })
}

// For each pulse, the median of the gaps around it. A median ignores a few faults, and follows a
// steady change of speed without lagging.
fn local_beats(logged: [Time]) -> List<Int> {
  claim result.size == logged.size

  var beats = List<Int>(), sorted_gaps = List<Int>()
  for index in 0..neighbors { add_gap(edit sorted_gaps, gap_before(logged, index)) }
  for index in 0..logged.size {
    add_gap(edit sorted_gaps, gap_before(logged, index + neighbors))
    remove_gap(edit sorted_gaps, gap_before(logged, index - neighbors - 1))
    beats.push(sorted_gaps.get(sorted_gaps.size / 2) else 0)
  }

  beats
}

// A pulse that's logged twice at one time says nothing about the beat, so it has no gap.
fn gap_before(logged: [Time], index: Int) -> Int? {
  if not (0 < index < logged.size) or logged[index] == logged[index - 1] { return none }
  logged[index] - logged[index - 1]
}

fn add_gap(edit sorted_gaps: List<Int>, gap: Int?) {
  if gap is some(added) {
    sorted_gaps.insert(sorted_gaps.partition_point(it => it < added), added)
  }
}

fn remove_gap(edit sorted_gaps: List<Int>, gap: Int?) {
  if gap is some(gone) {
    _ = sorted_gaps.remove(sorted_gaps.partition_point(it => it < gone))
  }
}
