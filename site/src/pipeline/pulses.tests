import random
import ../helpers/drives { Drive, idle }
import ./turns { PulsesPerTurn }

// Sixty pulses, 10 ms apart.
fn steady() -> List<Time> { List.filled_by(60, index => index * 10_000) }

fn with_extra(extra: Time) -> List<Time> { (steady() + [extra]).sorted() }

fn without(from: Time, to: Time) -> List<Time> { steady().filter(time => not (from <= time <= to)) }

fn times(mended: Mended) -> List<Time> { mended.pulses.map(pulse => pulse.time) }

// For tests of later stages, which shouldn't depend on mending.
pub fn unmended(logged: [Time]) -> Mended {
  Mended { pulses: logged.map(time => Pulse { time }), repairs: [] }
}

// At one pulse to a turn, the gaps can change faster than the claim about steady logs allows.
test "a real drive's pulses are left alone, however hard it pulls" (per_turn: u8, pull: u8) {
  drive = Drive { legs: [(1.0, idle), (0.7 + F64(pull) / 20.0, 5000.0), (1.0, idle), (1.0, idle)] }
  logged =
    drive.pulse_seconds(PulsesPerTurn(1 + Int(per_turn) % 6)).map(time => drives.logged(time, 100))
  expect mend(logged) == unmended(logged)
}

test "a sound log of a 60-tooth wheel, timed to 0.1 ms, is left alone" {
  logged = drives.drive_b().pulse_seconds(60).map(time => drives.logged(time, 100))
  expect mend(logged).repairs.size == 0
}

test "rounding alone is never mended, while each pulse has a time of its own" (
  teeth: u16,
  top: u8,
) {
  tick = each(1000, 500, 100, 50, 10)
  top_rpm = 3000 + 20 * Int(top)
  per_turn = 1 + Int(teeth) % min(60_000_000 / (top_rpm * tick), 3600)
  drive = Drive { legs: [(1.0, idle), (2.5, F64(top_rpm)), (2.0, idle), (1.0, idle)] }
  logged = drive.pulse_seconds(PulsesPerTurn(per_turn)).map(time => drives.logged(time, tick))
  expect mend(logged).repairs.size == 0
}

// The first gap has only later ones to be compared with, and they're already a third shorter.
test "a log that begins in a hard climb can lose its first gap, but no pulse" {
  logged = Drive { legs: [(5.5, 8000.0)] }.pulse_seconds(1).map(time => drives.logged(time))
  expect mend(logged).repairs == [Repair { fault: :dropout, from: logged[0], to: logged[1] }]
  expect times(mend(logged)) == logged
}

test "a clean log is left alone" {
  mended = mend(steady())
  expect times(mended) == steady() and mended.repairs.is_empty()
}

test "a stray pulse is removed wherever it falls between two real ones" {
  stray = 300_000 + each(0..20) * 500
  mended = mend(with_extra(stray))
  expect times(mended) == steady()
  expect mended.repairs == [Repair { fault: :doubled, from: 300_000, to: stray }]
}

test "up to four missed pulses are restored" {
  count = each(1..=4)
  mended = mend(without(310_000, 300_000 + count * 10_000))
  expect times(mended) == steady()
  expect mended.repairs
    == [Repair { fault: :missed(count), from: 300_000, to: 310_000 + count * 10_000 }]
  expect mended.pulses.count(pulse => pulse.is_restored) == count
}

test "five missed pulses are a dropout, and none is made up" {
  mended = mend(without(310_000, 350_000))
  expect times(mended) == without(310_000, 350_000)
  expect mended.repairs == [Repair { fault: :dropout, from: 300_000, to: 360_000 }]
  expect mended.pulses.filter(pulse => pulse.follows_dropout).map(pulse => pulse.time) == [360_000]
}

test "a gap of one and a half beats isn't guessed at" {
  mended = mend(steady().map(time => if time > 300_000 { time + 5000 } else { time }))
  expect mended.repairs == [Repair { fault: :dropout, from: 300_000, to: 315_000 }]
}

test "a log in which every pulse is written twice is halved" {
  expect times(mend(steady().flat_map(time => [time, time]))) == steady()
}

test "a log in which every pulse bounces is halved" {
  expect times(mend(steady().flat_map(time => [time, time + 300]))) == steady()
}

test "bounces are removed, however many pulses in a row have one" (seed: u32) {
  var rng = random.new(seed)
  truth =
    drives.drive_b().pulse_seconds(PulsesPerTurn(2 + rng.below(4))).map(time => drives.logged(time))
  (first, count) = (rng.below(truth.size) * rng.below(2), [3, 30, truth.size][rng.below(3)])
  (chance, latest) = ([0.5, 0.9, 1.0][rng.below(3)], [0.02, 0.19][rng.below(2)])
  var logged = List<Time>()
  for index, time in truth {
    logged.push(time)
    if first <= index < min(first + count, truth.size - 1) and rng.chance(chance) {
      lag = F64(truth[index + 1] - time) * latest * (0.5 + 0.5 * rng.float())
      logged.push(time + lag.to_int_clamped())
    }
  }

  // Of a pulse and its bounce, the one that's nearer the beat is kept, since a stray can come
  // first.
  mended = mend(logged)
  expect mended.pulses.size == truth.size and mended.repairs.all(it => it.fault is :doubled)
  for index, time in times(mended) {
    expect truth[index] <= time and truth.get(index + 1).map(next => time < next) != false
  }
}

expect mend([]).pulses.is_empty()
expect times(mend([5, 5, 5])) == [5]
expect times(mend([-units.latest_time, 0, units.latest_time])).size == 3

test "scattered faults are undone while the engine speeds up" (faults: List<(Bool, u8)>) {
  var truth = List<Time>(), logged = List<Time>(), time = 0
  for index in 0..400 {
    gap = 12_000_000 / (400 + index)
    time += gap
    truth.push(time)
    fault = if index % 8 == 7 and index < 390 { faults.get(index / 8) } else { none }
    if fault is not some((true, _)) { logged.push(time) }
    if fault is some((false, place)) { logged.push(time + gap * Int(place) / 300) }
  }

  mended = times(mend(logged))
  expect mended.size == truth.size
  expect every index, real in truth { (mended[index] - real).abs() < 1000 }
}

test "any log can be mended" (logged: List<Time>) {
  expect mend(logged.sorted()).pulses.is_empty() == logged.is_empty()
}
