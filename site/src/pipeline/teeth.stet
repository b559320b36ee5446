// Spots a wheel that was entered by the pulses that it gives. Mending fills in its missing teeth
// and removes extra ones, so a turn then has another number of pulses, and every speed is out.
import ./pulses { Fault, Repair }
import ./turns { PulsesPerTurn, cycle_of }
import ./units { Time }

// A bounce on every pulse recurs after two, so fewer than this say nothing of the wheel.
const fewest_pulses = 3

// How many pulses a turn has, as she entered it and once it's mended.
pub data Miscount { entered: Int, mended: Int }

pub fn find_miscount(logged: [Time], repairs: [Repair], per_turn: PulsesPerTurn) -> Miscount? {
  // A log that needed no mending is never questioned.
  claim if repairs.is_empty() { result is none }
  claim if result is some(it) {
    it.entered * 10 == per_turn.units and it.entered >= 3 and it.mended != it.entered
  }

  cycle = cycle_of(per_turn)
  if repairs.is_empty() or cycle.turns > 1 or cycle.pulses < fewest_pulses { return none }
  entered = cycle.pulses
  counts = count_turns(faults_by_pulse(logged, repairs), entered).sorted()

  // A count that covers most of the log is also the middle one.
  mended = try counts.get(counts.size / 2)
  covered = counts.count(count => count == mended) * entered
  if mended != entered and 2 * covered > logged.size { Miscount { entered, mended } } else { none }
}

// It goes backward, since of two pulses that have one time, it's the later that was removed.
fn faults_by_pulse(logged: [Time], repairs: [Repair]) -> List<Fault?> {
  var faults = List<Fault?>.filled(logged.size, none), left = repairs.size
  for index, time in reverse logged {
    if left > 0 and repairs[left - 1].to == time {
      left -= 1
      faults[index] = repairs[left].fault
    }
  }

  faults
}

// How many mended pulses each turn has, of those whose repairs all recur just a turn later. A turn
// is `length` logged pulses, from a repair on.
fn count_turns(faults: [Fault?], length: Int) -> List<Int> {
  var counts = List<Int>(), start: Int? = none
  for at, found in faults {
    fault = found else continue
    if start is some(from) and at == from + length {
      turn = faults[from..at]
      if not repeats_within(turn) { counts.push(turn.sum(mended_pulses)) }
      start = none
    }

    // Nobody knows how many pulses a dropout had.
    recurs = fault is not :dropout and at + length < faults.size and faults[at + length] == fault
    start = if recurs { start else at } else { none }
  }

  counts
}

// Repairs that come round sooner than the turn does, as bounces do, aren't tied to it.
fn repeats_within(turn: [Fault?]) -> Bool {
  any period in 1..turn.size {
    turn.size % period == 0 and turn[period..] == turn[..turn.size - period]
  }
}

// What one logged pulse became.
fn mended_pulses(fault: Fault?) -> Int {
  match fault {
    some(:doubled) => 0
    some(:missed(count)) => count + 1
    else => 1
  }
}
