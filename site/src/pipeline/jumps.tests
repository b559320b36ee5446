import random
import ../helpers/drives { Drive, drive_d, echoed, idle, logged, thinned }
import ./pulses { mend, unmended }
import ./turns { PulsesPerTurn, cycle_of }
import ./units { seconds }

fn jumps_in(times: [Time], per_turn: PulsesPerTurn = 2) -> List<Time> {
  find_jumps(times, mend(times), cycle_of(per_turn))
}

// Each pair has a number of gaps, and their length in microseconds.
fn spaced(gaps: [(Int, Int)]) -> List<Time> {
  var times: List<Time> = [0]
  for (count, length) in gaps {
    for _ in 0..count { times.push(times[times.size - 1] + length) }
  }

  times
}

fn jumps_between(gaps: [(Int, Int)]) -> List<Time> {
  find_jumps(spaced(gaps), unmended(spaced(gaps)), cycle_of(2))
}

test jumps_between {
  []                                         => []
  [(10, 10_000), (10, 20_000), (10, 10_000)] => [100_000, 300_000]
  [(10, 20_000), (10, 10_000), (10, 20_000)] => [200_000, 300_000]
  [(20, 10_000), (9, 20_000), (20, 10_000)]  => []
  [(20, 20_000), (9, 10_000), (20, 20_000)]  => []
  [(20, 10_000), (20, 16_999)]               => []
  [(20, 10_000), (20, 17_000)]               => [200_000]
  [(20, 10_000), (20, 30_000)]               => [200_000]
}

test "a jump is seen across a dropout of 0.1 s, but not across a longer one" {
  (silence, count) = each((100_000, 1), (100_001, 0))
  expect jumps_in(spaced([(30, 5000), (1, silence), (30, 10_000)])).size == count
}

const sensors: List<PulsesPerTurn> = [0.5, 1, 1.5, 2, 3, 4, 6, 12, 60]

// Each tooth is out of place by up to this share of a gap.
fn record(drive: Drive, per_turn: PulsesPerTurn, uneven: F64, edit rng: random.Rng) -> List<Time> {
  exact = drive.pulse_seconds(per_turn)
  shifts = List.filled_by(cycle_of(per_turn).pulses, _ => uneven * rng.float())
  tick = [1, 10][rng.below(2)]
  List.filled_by(
    exact.size - 1,
    at => logged(exact[at] + shifts[at % shifts.size] * (exact[at + 1] - exact[at]), tick),
  )
}

test "no gear change is a jump, up or down, even one that halves the speed" (seed: u32) {
  var rng = random.new(seed)
  (top, shift) = (2500.0 + 5500.0 * rng.float(), 0.15 + 0.5 * rng.float())
  (low, climb) = (top * (0.45 + 0.3 * rng.float()), 1.5 + 4.0 * rng.float())
  drive = Drive {
    legs: [
      (1.0, idle),
      (climb, top),
      (shift, low),
      (climb, top),
      (2.0, low),
      (shift, top),
      (2.0, idle),
    ],
  }

  for per_turn in sensors {
    expect jumps_in(record(drive, per_turn, 0.3 * rng.float(), edit rng), per_turn) == []
  }
}

test "a fault that lasts is a jump where it begins, and another where it ends" (seed: u32) {
  expect_both_ends(seed)
}

test "so are these, whose ends mending blurs or moves" {
  expect_both_ends(each<u32>(13, 32, 57, 60, 4129, 808_424_190))
}

fn expect_both_ends(seed: u32) {
  var rng = random.new(seed)
  (from, to) = (6.0 + 3.0 * rng.float(), 11.0 + 3.0 * rng.float())
  for per_turn in sensors {
    truth = record(drive_d(runs: 1), per_turn, 0.1 * rng.float(), edit rng)
    heard = if rng.chance(0.5) {
      thinned(truth, time => from <= seconds(time) <= to)
    } else {
      echoed(truth, 0.3 + 0.4 * rng.float(), time => from <= seconds(time) <= to)
    }

    // Mending can put right the ten pulses at each end.
    found = jumps_in(heard, per_turn).map(jump => truth.partition_point(time => time < jump))
    ends = [from, to].map(end => truth.partition_point(time => seconds(time) < end))
    expect found.size == 2 and every at, end in ends { (found[at] - end).abs() <= 10 }
  }
}

test "a leap that mending has blurred is still one" {
  blur = [4650, 4600, 3900, 3600, 3600, 3400, 3400, 3000, 3000, 3000].map(length => (1, length))
  expect jumps_between([(20, 6400), (1, 7200)] + blur + [(20, 3400)]).size == 1
}

// Near 3,000 rpm, the jitter decides which pulses it hears.
test "a counter that needs 10 ms between pulses is found, though it wavers" (seed: u32) {
  var rng = random.new(seed), heard = List<Time>()
  for exact in drive_d().pulses() {
    time = exact + rng.below(300)
    if time - (heard.last() else -10_000) >= 10_000 { heard.push(time) }
  }

  expect jumps_in(heard).size == 6
}

// It's mended as a bounce at low speeds, and passes for a tooth once it's late in the gap.
test "a double that always comes 3 ms late is found" {
  expect not jumps_in(drive_d().pulses().flat_map(time => [time, time + 3000])).is_empty()
}

fn jumps_with_a_tenth_missed(edit rng: random.Rng) -> List<Time> {
  jumps_in(drive_d().pulses().filter(_ => not rng.chance(0.1)))
}

// The speed halves there, so missed pulses can rarely make a false jump of it, as README.md says.
fn is_in_last_second_of_slowdown(time: Time) -> Bool {
  [17.0, 33.0, 49.0].any(end => end - 1.0 <= seconds(time) <= end)
}

test "pulses that are missed here and there, or coarsely timed, make no jump" (seed: u32) {
  var rng = random.new(seed)
  expect jumps_with_a_tenth_missed(edit rng).all(is_in_last_second_of_slowdown)
  drive = Drive { legs: [(4.0, 5500.0), (0.3, 3000.0), (6.0, 5500.0), (2.0, idle)] }
  per_turn = PulsesPerTurn(1 + rng.below(10))
  expect jumps_in(drive.pulse_seconds(per_turn).map(time => logged(time, 1000)), per_turn) == []
}

test "missed pulses that unsettle the last second of a slowdown make no jump" {
  var rng = random.new(1_053_431_024)
  expect jumps_with_a_tenth_missed(edit rng) == []
}

test "nor do they in any of a thousand drives" {
  var rng = random.new(each(0..1000))
  expect jumps_with_a_tenth_missed(edit rng) == []
}

test "about one drive in 5,000 does get a false jump there, which is a known limit" {
  var rng = random.new(1_310_724)
  expect jumps_with_a_tenth_missed(edit rng) == [32_545_960]
}

test "any log can be searched" (times: List<Time>) {
  expect jumps_in(times.sorted()).size <= times.size
}
