import ../saving { decode_kept, encode_kept }
import ./bands { run_of, sort_into_bands }
import ./curve { Average }

fn shown(runs: [Run], width: Width) -> List<Point> {
  sort_into_bands(runs, width).map(average_band)
}

fn averages(points: [Point]) -> List<(Int, Int, Average?)> {
  points.map(point => (point.from, point.to, point.average))
}

// A run's samples at two microphones, and whether it's accepted.
data Drawn { near: List<(u8, u8)>, far: List<(u8, u8)>, is_accepted: Bool }

fn runs_of(drawn: [Drawn], is_near: Bool) -> List<Run> {
  List.filled_by(drawn.size, index => {
    run = drawn[index]
    pairs = if is_near { run.near } else { run.far }
    samples = pairs.map(((rpm, level)) => (Rpm(Int(rpm) * 3), Level(F64(level) / 3.0)))
    run_of(index + 1, samples, run.is_accepted)
  })
}

fn reloaded(subject: Subject, heard: [List<Run>]) -> KeptCurve {
  kept = KeptCurve { subject, recordings: heard.map(runs => record(runs)), is_example: false }
  decode_kept(encode_kept(kept)) else panic("it reads back")
}

test "at any width, a saved curve is exactly what its drive gives" (
  drawn: List<Drawn>,
  width: Width,
) {
  (near, far) = (runs_of(drawn, true), runs_of(drawn, false))
  expect averages(reloaded(:only_microphone, [near]).curve(width)) == averages(shown(near, width))

  numbers = near.filter(run => run.is_accepted).map(run => run.number)
  both = cabin.overlay([shown(near, width), shown(far, width)], numbers, width)
  expect averages(reloaded(:cabin(["Near", "Far"]), [near, far]).curve(width))
    == averages(cabin.average_curve(both))
}

test "a curve is saved as it always was, whoever's it is, and reads back" {
  (subject, saved_subject, names) = each<(Subject, Text, Text)>(
    (:only_microphone, `"only_microphone"`, "[]"),
    (:microphone("Rear"), `{"microphone":"Rear"}`, "[]"),
    (:cabin(["Rear"]), `"cabin"`, `["Rear"]`),
    (:unnamed_cabin(1), `"cabin"`, "[]"),
  )
  kept = KeptCurve { subject, recordings: [[[(900, 70.5)]]], is_example: true }
  saved = """
    \{"subject":{saved_subject},"recordings":[[[[900,70.5]]]],"is_example":true,"cabin_names":{names}}
    """
  expect encode_kept(kept) == saved and decode_kept(saved) == kept
}

test "a saved curve isn't read unless it has microphones, with as many runs each" {
  (recordings, is_read) =
    each(("[]", false), ("[[[[900,70]]],[]]", false), ("[[[[900,70]]],[[]]]", true))
  saved = """
    \{"subject": "cabin", "recordings": {recordings}, "is_example": false}
    """
  expect (decode_kept(saved) is not none) == is_read
}

test "the change is now minus before in the same band, and there's none where either has no level" {
  kept = shown([run_of(1, [(1100, 80.0), (1200, 70.0), (1400, 70.0), (1500, 70.0)])], 100)
  now = shown(
    [run_of(1, [(1000, 75.0), (1100, 75.0), (1200, 73.0), (1300, 75.0), (1500, 70.0)])],
    100,
  )
  expect now.map(point => change(point, kept)?.round_to(6)) == [none, -5.0, 3.0, none, none, 0.0]
}

test "the old boom is the kept curve's most prominent peak, and not its loudest" {
  levels: List<(Rpm, Level)> = [(0, 60.0), (100, 70.0), (200, 60.0), (300, 80.0), (400, 77.0)]
  kept = shown([run_of(1, levels)], 100)
  now = shown([run_of(1, [(100, 60.0), (300, 90.0), (400, 60.0)])], 100)
  expect find_old_boom(now, kept, 2.0) == OldBoom { rpm: 150.0, change: -10.0 }
  expect find_old_boom(now[1..], kept, 2.0) == OldBoom { rpm: 150.0, change: none }
  expect find_old_boom(now, kept[2..], 2.0)?.rpm == 350.0
  expect find_old_boom(now, kept[2..], 4.0) is none
}
