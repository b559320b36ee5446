// Every warning: when it's given, in what words, and where. A view only draws one of the lists, and
// the picture takes its warnings from the Curve stage's lists, so a new one reaches both.
import ./analysis
import ./keeping
import ./pipeline/cabin { costs_a_run }
import ./pipeline/logs { Flaws }
import ./pipeline/runs { Run }
import ./session { Stage }
import ./wording

// `in_picture` only matters for those of the Curve stage.
pub data Warning { sentences: List<Text>, link: Link? = none, in_picture: InPicture = :under_title }

// A button that ends a warning, and goes to a stage.
pub data Link { label: Text, stage: Stage }

// Under the title it has all of its sentences, and each begins a line. Those in the corner, which
// is at the right above the chart, share one line.
pub type InPicture = under_title | in_corner(sentence: Text) | left_out

live about_pulses = given([jumps(), miscount(), cut_short()])

pub live on_every_stage = given([mixed_logs(), unsaved_logs(), unsaved_curve()])
pub live of_swapped_logs = given([swapped_logs()])
pub live on_pulses = @about_pulses + given([much_mending()])
pub live on_speed = given([unusual_speed()])
pub live on_clocks = given([guessed_offset()])
pub live on_runs = given([no_sweep(), blind_spots()])

// The Curve stage has three places. The first is where the old boom would be.
pub live under_headline = given([unlike_microphones()])
pub live over_curve = @about_pulses + given([unchecked_offset(), guessed_offset()])
pub live under_curve = analysis.accepted.filter_map(odd_run) + given([lost_runs()])

// That there's no curve can be the pulse log's doing too, or the offset's.
pub live without_curve = if analysis.obstacle == :no_samples {
  @about_pulses + given([unchecked_offset()])
} else {
  @about_pulses
}

live for_picture = @over_curve + given([partly_measured_boom()]) + @under_headline + @under_curve

pub live under_picture_title =
  @for_picture.filter(it => it.in_picture is :under_title).flat_map(it => it.sentences)

pub live in_picture_corner =
  @for_picture.filter_map(it => if it.in_picture is :in_corner(sentence) { sentence } else { none })

// These go under one log's field. `shape` says what each of its lines should have.
pub fn under_log(text: Str, flaws: Flaws, shape: Str) -> List<Warning> {
  given([
    too_many_microphones(flaws),
    backward_time(text, flaws),
    skipped_lines(text, flaws, shape),
  ])
}

fn given(candidates: [Warning?]) -> List<Warning> { candidates.filter_map(it => it) }

fn mixed_logs() -> Warning? {
  if not (session.project.uses_example() and session.project.has_own_log()) { return none }
  kind = if session.project.noise.is_example() { "noise" } else { "pulse" }
  Warning {
    sentences: ["The {kind} log is still the made-up example's, so the results mean nothing yet."],
  }
}

fn unsaved_logs() -> Warning? {
  if session.is_saved or not session.project.has_own_log() { return none }
  var sentences: List<Text> = [
    "The browser can't store these logs, so a reload will lose them.",
    "Everything else still works.",
  ]

  if keeping.kept is not none and keeping.is_saved {
    sentences.push("Forget before may make room for them.")
  }

  Warning { sentences }
}

fn unsaved_curve() -> Warning? {
  if keeping.is_saved or keeping.kept is none { return none }
  Warning {
    sentences: [
      "The browser can't store the curve that's kept as before, so a reload will lose it.",
    ],
  }
}

fn swapped_logs() -> Warning? {
  if not analysis.are_logs_swapped { return none }
  Warning { sentences: ["Each log seems to be in the other's place."] }
}

fn too_many_microphones(flaws: Flaws) -> Warning? {
  count = try flaws.too_many
  Warning {
    sentences: [
      "This log has {count} microphones, and eight is the most.",
      "It can't be used until some columns are taken out.",
    ],
  }
}

fn backward_time(text: Str, flaws: Flaws) -> Warning? {
  line = try flaws.backward_line
  Warning {
    sentences: [
      "The time goes back on line {line.with_commas()}, “{quote(text, line)}”.",
      "The log can't be used until that's put right.",
    ],
  }
}

fn skipped_lines(text: Str, flaws: Flaws, shape: Str) -> Warning? {
  skipped = flaws.unreadable_lines
  first = try skipped.first()
  var sentences: List<Text> = if skipped.size == 1 {
    ["Skipped line {first.with_commas()}, which isn't just {shape}: “{quote(text, first)}”."]
  } else {
    [
      "Skipped lines {wording.list(skipped, 5)}, which aren't just {shape}.",
      "The first is “{quote(text, first)}”.",
    ]
  }

  if flaws.lacks_heading {
    sentences.push(
      "For two to eight microphones, add a heading that has as many columns as the first line of numbers, such as “time,Driver,Rear”."
    )
  }

  Warning { sentences }
}

fn quote(text: Str, line_number: Int) -> Text {
  text.lines()[line_number - 1].trim().first_bytes(60)
}

fn jumps() -> Warning? {
  first = try analysis.jumps.first()
  count = if analysis.jumps.size == 1 {
    "1 jump in speed,"
  } else {
    "{analysis.jumps.size.with_commas()} jumps in speed, the first"
  }

  Warning {
    sentences: [
      "Pulses may be missed or doubled.",
      "The log has {count} at {wording.seconds(first)} s.",
      "No engine halves or doubles its speed so suddenly, so check the sensor.",
    ],
  }
}

fn miscount() -> Warning? {
  found = try analysis.miscount
  Warning {
    sentences: [
      "Pulses per turn looks wrong.",
      "The same repair recurs after every {found.entered.with_commas()} logged pulses.",
      "Enter {found.mended} instead: missing teeth count, and extra ones don't.",
    ],
  }
}

fn cut_short() -> Warning? {
  if not analysis.losses.may_cut_runs() { return none }
  gist = "The pulse log may have cut runs short."
  Warning {
    sentences: [
      gist,
      "It has {wording.losses(analysis.losses)}.",
      "Check the sensor, or log finer times.",
    ],
    in_picture: :in_corner(gist),
  }
}

fn much_mending() -> Warning? {
  if analysis.mended.repairs.size * 10 <= analysis.pulse_log.rows.size { return none }
  Warning {
    sentences: [
      "More than one pulse in ten needed mending, so check the speed in the next stage with care.",
    ],
  }
}

fn unusual_speed() -> Warning? {
  if 1500 <= (try analysis.fastest_rpm) <= 16_000 { return none }
  Warning {
    sentences: [
      "That's an unusual top speed.",
      "Check the pulses per turn, and the unit of the pulse log's times.",
    ],
  }
}

fn unchecked_offset() -> Warning? {
  if not analysis.is_offset_unchecked { return none }
  var sentences: List<Text> = [
    "The clock offset hasn't been checked, and an estimate can be seconds out.",
  ]
  if analysis.offset_shift is some(shift) {
    sentences.push("Each 0.1 s of error shifts the curve by up to {wording.whole(shift)} rpm.")
  }

  Warning {
    sentences,
    link: Link { label: "Check the clocks", stage: :clocks },
    in_picture: :in_corner("The clock offset was not checked."),
  }
}

// The picture's caption calls the offset a guess.
fn guessed_offset() -> Warning? {
  if not analysis.is_offset_doubtful { return none }
  Warning {
    sentences: [
      "The sound hardly follows the engine, so the offset between the clocks is only a guess.",
      "Check that the logs are of one drive, and enter the offset if you know it.",
    ],
    in_picture: :left_out,
  }
}

fn no_sweep() -> Warning? {
  if not analysis.runs.is_empty() { return none }
  Warning {
    sentences: [
      "The speed never rises by {session.project.settings.least_rise.with_commas()} rpm in one go.",
      "Lower the least rise, or raise the smoothing in the Speed stage if the line is jagged.",
    ],
  }
}

fn blind_spots() -> Warning? {
  numbers =
    analysis.runs.filter(run => run.sweep.has_blind_spot(analysis.trace)).map(run => run.number)
  if numbers.is_empty() { return none }
  which = if numbers.size == 1 {
    "Run {numbers[0]} has"
  } else {
    "Runs {wording.list(numbers, most: numbers.size)} each have"
  }

  Warning { sentences: ["{which} a blind spot.", "Missed pulses could hide a lift-off there."] }
}

fn unlike_microphones() -> Warning? {
  if analysis.comparison is not some(:unlike(kept, now)) { return none }
  Warning {
    sentences: [
      "This isn't like for like, since the microphones differ.",
      "Before: {wording.microphones(kept)}.",
      "Now: {wording.microphones(now)}.",
    ],
  }
}

// Only the picture has this one, since the stage's explanation of the boom says so.
fn partly_measured_boom() -> Warning? {
  boom = try analysis.peaks.first()
  if not boom.point.lacks_a_run() { return none }
  Warning { sentences: ["The boom was measured in only {wording.runs_reaching(boom.point)} runs."] }
}

// The picture's caption lists these.
fn odd_run(run: Run) -> Warning? {
  if run.verdict is :comparable { return none }
  verdict = wording.verdict(run).lower_ascii()
  Warning {
    sentences: [
      "Run {run.number} is in the average by your choice, though it isn't comparable: {verdict}.",
    ],
    in_picture: :left_out,
  }
}

// The picture only has a ring on each band that lacks a run.
fn lost_runs() -> Warning? {
  var names = List<Text>()
  for index, seat in analysis.seats {
    if costs_a_run(analysis.cabin_bands, index) { names.push(seat.name) }
  }

  if names.is_empty() { return none }
  Warning {
    sentences: [
      "{wording.join_with_and(names)} cost the cabin average runs in some bands.",
      "A run only counts there if every ticked microphone has a sample of it.",
    ],
    in_picture: :left_out,
  }
}
