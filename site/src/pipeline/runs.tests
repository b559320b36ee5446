import ./speed { Reading, trace_of }
import ./units { Rpm }

// The speeds of a straight climb from 1,000 rpm that lasts ten seconds.
fn climb(rate: Int) -> List<Rpm> { List.filled_by(11, second => 1000 + rate * second) }

fn assessed(speeds: [Rpm], choices: [Choice] = [], logged_seconds: Size = 100) -> List<Run> {
  trace = trace_of(speeds)
  noise =
    List.filled_by(logged_seconds, second => Measurement { time: second * 1_000_000, level: 70.0 })
  assess(trace, [], sweeps.cut(trace, 1000), noise, 0, 25, choices)
}

fn verdicts(runs: [Run]) -> List<Verdict> { runs.map(run => run.verdict) }

fn accepted(runs: [Run]) -> List<Int> { runs.filter(run => run.is_accepted).map(run => run.number) }

const hesitant: List<Rpm> = [1000, 1400, 1800, 2200, 2600, 3000, 2950, 3800, 4200, 4600, 5000]
const bent: List<Rpm> = [1000, 1100, 1200, 1300, 1400, 1500, 2200, 2900, 3600, 4300, 5000]

test "a run within 25% of the median rate is comparable, and no other" {
  runs = assessed([400, 500, 501, 300, 299].flat_map(rate => climb(rate)))
  expect runs.map(run => rate(run.sweep)) == [400, 500, 501, 300, 299]
  expect verdicts(runs) == [:comparable, :comparable, :too_fast, :comparable, :too_slow]
  expect accepted(runs) == [1, 2, 4]
}

test "flawed runs are left out, and have no say in the typical rate" {
  runs = assessed(hesitant + bent + climb(800))
  expect verdicts(runs) == [:hesitates, :uneven, :comparable] and accepted(runs) == [3]
  expect bend(runs[1].sweep) == 0.375
}

test "the typical rate is the median, or the slower of the middle two" (first: u8, more: List<u8>) {
  rates = ([first] + more[..min(more.size, 7)]).map(it => 100 + Int(it) * 3)
  typical = assessed(rates.flat_map(rate => climb(rate)))[0].typical_rate
  expect rates.has(typical)
  expect 2 * rates.count(rate => rate < typical) < rates.size
  expect 2 * rates.count(rate => rate > typical) <= rates.size
}

// What's wrong with a run that has these speeds at these milliseconds.
fn flaw_of(speeds: [(Int, Int)]) -> Verdict? {
  readings = speeds.map(((millis, rpm)) => Reading { time: millis * 1000, rpm })
  find_flaw(Sweep { readings }, [Sample { time: 0, rpm: 1000, level: 70.0 }], false)
}

test "a run hesitates once it has gone 0.4 s without a new top speed" {
  expect flaw_of([(0, 1000), (5000, 3000), (5200, 2990), (5399, 3000), (10_000, 5000)]) is none
  expect flaw_of([(0, 1000), (5000, 3000), (5200, 2990), (5400, 3000), (10_000, 5000)])
    == :hesitates
}

test "a run is uneven once it's over 15% from a straight climb, on either side" {
  side = each(-1, 1)
  expect flaw_of([(0, 1000), (5000, 3000 + side * 599), (10_000, 5000)]) is none
  expect flaw_of([(0, 1000), (5000, 3000 + side * 601), (10_000, 5000)]) == :uneven
}

test "of two runs that are far apart, the slower is kept" {
  expect verdicts(assessed(climb(800) + climb(400))) == [:too_fast, :comparable]
}

test "a run that the sound meter missed can't be accepted" {
  runs = assessed(climb(400) + climb(400), [Choice { time: 15_000_000, is_accepted: true }], 11)
  expect verdicts(runs) == [:comparable, :silent] and accepted(runs) == [1]
}

test "the engineer can overrule a verdict either way, and change her mind" {
  speeds = climb(400) + hesitant + climb(400)
  runs = assessed(speeds)
  var choices = List<Choice>()
  choose(edit choices, runs[0].sweep, false)
  choose(edit choices, runs[1].sweep, true)
  expect accepted(assessed(speeds, choices)) == [2, 3]
  choose(edit choices, runs[0].sweep, true)
  expect accepted(assessed(speeds, choices)) == [1, 2, 3] and choices.size == 2
}

fn sweep_over(from: Int, to: Int) -> Sweep {
  Sweep { readings: [Reading { time: from, rpm: 1000 }, Reading { time: to, rpm: 5000 }] }
}

test "pieces that are joined into one run are left out if she unticked any" (
  ticks: List<(u8, Bool)>,
) {
  var choices = List<Choice>(), latest = Map<Int, Bool>()
  for (place, is_accepted) in ticks {
    piece = Int(place) % 4
    choose(edit choices, sweep_over(piece * 100, piece * 100 + 90), is_accepted)
    latest[piece] = is_accepted
  }

  expect choice_for(choices, sweep_over(0, 400))
    == if ticks.is_empty() { none } else { some(latest.all((_, is_accepted) => is_accepted)) }
}

test "each piece of a run has her choice about the whole, until she chooses for it" (
  whole: Bool,
  first: Bool,
) {
  var choices = List<Choice>()
  (early, late, next) = (sweep_over(0, 600), sweep_over(700, 1000), sweep_over(990, 2000))
  choose(edit choices, sweep_over(5, 1001), whole)
  expect choice_for(choices, early) == whole and choice_for(choices, late) == whole
  choose(edit choices, early, first)
  expect choice_for(choices, early) == first and choice_for(choices, late) == whole
  expect choice_for(choices, next) is none
}

expect assessed([]).is_empty()
