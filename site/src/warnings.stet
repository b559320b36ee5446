// Every warning: when it's given, in what words, and where. A view only draws one of the lists, and
// the picture takes its warnings from the Curve stage's lists, so a new one reaches both.
import ./analysis
import ./pipeline/cabin { costs_a_run }
import ./pipeline/runs { Run }
import ./session { Stage }
import ./wording

pub data Warning { sentences: List<Text>, link: Link? = none, in_picture: InPicture = :under_title }

// A button that ends a warning, and goes to a stage.
pub data Link { label: Text, stage: Stage }

// Under the title it has all of its sentences, and each begins a line. Those in the corner, which
// is at the right above the chart, share one line.
pub type InPicture = under_title | in_corner(sentence: Text) | left_out

live about_pulses = given([jumps(), miscount(), cut_short()])

pub live on_pulses = @about_pulses + given([much_mending()])
pub live on_clocks = given([guessed_offset()])

// The Curve stage has three places. The first is where the old boom would be.
pub live under_headline = given([unlike_microphones()])
pub live over_curve = @about_pulses + given([unchecked_offset(), guessed_offset()])
pub live under_curve = analysis.accepted.filter_map(odd_run) + given([lost_runs()])

// That there's no curve can be the pulse log's doing too, or the offset's.
pub live without_curve = if analysis.obstacle == :no_samples {
  @about_pulses + given([unchecked_offset()])
} else {
  @about_pulses
}

live for_picture = @over_curve + given([partly_measured_boom()]) + @under_headline + @under_curve

pub live under_picture_title =
  @for_picture.filter(it => it.in_picture is :under_title).flat_map(it => it.sentences)

pub live in_picture_corner =
  @for_picture.filter_map(it => if it.in_picture is :in_corner(sentence) { sentence } else { none })

fn given(candidates: [Warning?]) -> List<Warning> { candidates.filter_map(it => it) }

fn jumps() -> Warning? {
  first = try analysis.jumps.first()
  count = if analysis.jumps.size == 1 {
    "1 jump in speed,"
  } else {
    "{analysis.jumps.size.with_commas()} jumps in speed, the first"
  }

  Warning {
    sentences: [
      "Pulses may be missed or doubled.",
      "The log has {count} at {wording.seconds(first)} s.",
      "No engine halves or doubles its speed so suddenly, so check the sensor.",
    ],
  }
}

fn miscount() -> Warning? {
  found = try analysis.miscount
  Warning {
    sentences: [
      "Pulses per turn looks wrong.",
      "The same repair recurs after every {found.entered.with_commas()} logged pulses.",
      "Enter {found.mended} instead: missing teeth count, and extra ones don't.",
    ],
  }
}

fn cut_short() -> Warning? {
  if not analysis.losses.may_cut_runs() { return none }
  gist = "The pulse log may have cut runs short."
  Warning {
    sentences: [
      gist,
      "It has {wording.losses(analysis.losses)}.",
      "Check the sensor, or log finer times.",
    ],
    in_picture: :in_corner(gist),
  }
}

fn much_mending() -> Warning? {
  if analysis.mended.repairs.size * 10 <= analysis.pulse_log.rows.size { return none }
  Warning {
    sentences: [
      "More than one pulse in ten needed mending, so check the speed in the next stage with care.",
    ],
  }
}

fn unchecked_offset() -> Warning? {
  if not analysis.is_offset_unchecked { return none }
  var sentences: List<Text> = [
    "The clock offset hasn't been checked, and an estimate can be seconds out.",
  ]
  if analysis.offset_shift is some(shift) {
    sentences.push("Each 0.1 s of error shifts the curve by up to {wording.whole(shift)} rpm.")
  }

  Warning {
    sentences,
    link: Link { label: "Check the clocks", stage: :clocks },
    in_picture: :in_corner("The clock offset was not checked."),
  }
}

// The picture's caption calls the offset a guess.
fn guessed_offset() -> Warning? {
  if not analysis.is_offset_doubtful { return none }
  Warning {
    sentences: [
      "The sound hardly follows the engine, so the offset between the clocks is only a guess.",
      "Check that the logs are of one drive, and enter the offset if you know it.",
    ],
    in_picture: :left_out,
  }
}

fn unlike_microphones() -> Warning? {
  if analysis.comparison is not some(:unlike(kept, now)) { return none }
  Warning {
    sentences: [
      "This isn't like for like, since the microphones differ.",
      "Before: {wording.microphones(kept)}.",
      "Now: {wording.microphones(now)}.",
    ],
  }
}

// Only the picture has this one, since the stage's explanation of the boom says so.
fn partly_measured_boom() -> Warning? {
  boom = try analysis.peaks.first()
  if not boom.point.lacks_a_run() { return none }
  Warning { sentences: ["The boom was measured in only {wording.runs_reaching(boom.point)} runs."] }
}

// The picture's caption lists these.
fn odd_run(run: Run) -> Warning? {
  if run.verdict is :comparable { return none }
  verdict = wording.verdict(run).lower_ascii()
  Warning {
    sentences: [
      "Run {run.number} is in the average by your choice, though it isn't comparable: {verdict}.",
    ],
    in_picture: :left_out,
  }
}

// The picture only has a ring on each band that lacks a run.
fn lost_runs() -> Warning? {
  var names = List<Text>()
  for index, seat in analysis.seats {
    if costs_a_run(analysis.cabin_bands, index) { names.push(seat.name) }
  }

  if names.is_empty() { return none }
  Warning {
    sentences: [
      "{wording.join_with_and(names)} cost the cabin average runs in some bands.",
      "A run only counts there if every ticked microphone has a sample of it.",
    ],
    in_picture: :left_out,
  }
}
