import random
import ../helpers/drives { Drive, drive_d, idle }
import ./jumps { find_jumps }
import ./pulses { mend }

const drive = Drive { legs: [(0.5, idle), (3.0, 4000.0), (1.5, idle)] }

fn advice(logged: [Time], per_turn: PulsesPerTurn) -> Int? {
  find_miscount(logged, mend(logged).repairs, per_turn)?.mended
}

fn bouncing(logged: [Time], chance: F64, edit rng: random.Rng) -> List<Time> {
  logged.flat_map(time => if rng.chance(chance) { List.filled(2, time) } else { [time] })
}

test "a wheel with a gap is only questioned at the number of pulses that it gives" (seed: u32) {
  var rng = random.new(seed)
  missing = rng.between(1, 3)
  teeth = rng.between(4 * missing, 60)
  logged = drive.wheel_pulses(teeth, place => place >= missing)
  given = teeth - missing
  expect advice(logged, PulsesPerTurn(given)) == teeth
  for other in [teeth, given - 1, given + 1, 2 * given] {
    expect advice(logged, PulsesPerTurn(other)) is none
  }

  expect advice(logged, PulsesPerTurn.units(10 * given + 5)) is none
  expect find_jumps(logged, mend(logged), cycle_of(PulsesPerTurn(teeth))) == []
}

test "all three gaps of a 36-2-2-2 wheel count" {
  logged = drive.wheel_pulses(36, place => place is not 13 | 14 | 16 | 17 | 34 | 35)
  expect advice(logged, 30) == 36 and advice(logged, 36) is none
}

test "two pulses to a turn are too few to question" {
  logged: List<Time> = drive.wheel_pulses(1, _ => true).flat_map(time => [time, time + 300])
  expect advice(logged, 2) is none
}

test "the right number is never questioned, though pulses bounce or are missed" (seed: u32) {
  var rng = random.new(seed)
  (teeth, missing) = rng.choice([(3, 0), (4, 0), (6, 0), (12, 1), (60, 0), (60, 2)]) else return
  sound = drive.wheel_pulses(teeth, place => place >= missing)
  for chance in [0.0, 0.3 * rng.float(), rng.float(), 0.95, 1.0] {
    expect advice(bouncing(sound, chance, edit rng), PulsesPerTurn(teeth)) is none
    expect advice(sound.filter(_ => not rng.chance(chance / 4.0)), PulsesPerTurn(teeth)) is none
  }
}

test "a few other faults don't hide the gap" (seed: u32) {
  var rng = random.new(seed)
  logged = drive.wheel_pulses(60, place => place < 58).filter(_ => not rng.chance(0.003))
  expect advice(bouncing(logged, 0.002, edit rng), 58) == 60
}

test "the repair has to recur through more than half of the log" {
  (share, expected) = each<(Int, Int?)>((45, none), (55, 12))
  sound = drive_d().wheel_pulses(12, _ => true)
  var logged = List<Time>()
  for index, time in sound {
    if index % 12 != 0 or index * 100 > sound.size * share { logged.push(time) }
  }

  expect advice(logged, 11) == expected
}

test "any log can be searched" (logged: List<Time>, per_turn: PulsesPerTurn) {
  expect advice(logged.sorted(), per_turn) is none or logged.size > 3
}
