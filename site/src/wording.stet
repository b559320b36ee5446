// How numbers and verdicts are written wherever the page or an export shows them.
import ./pipeline/curve { Average, Point }
import ./pipeline/kept { OldBoom }
import ./pipeline/losses { Losses }
import ./pipeline/runs { Run }
import ./pipeline/subject { Subject }
import ./pipeline/units

pub fn whole(number: F64) -> Text { number.round().to_int_clamped().with_commas() }

// Adding 0.0 turns a rounded -0.0 into 0.0.
pub fn fixed(number: F64, places: u8) -> Text {
  require places <= 15

  (number.round_to(places) + 0.0).to_fixed(places)
}

pub fn seconds(micros: Int, places: u8 = 1) -> Text {
  require places <= 15

  fixed(units.seconds(micros), places)
}

pub fn band(point: Point) -> Text { "{point.from.with_commas()}–{point.to.with_commas()}" }

// How many of the accepted runs a band's level is made of.
pub fn runs_reaching(point: Point) -> Text { "{point.run_count()} of {point.runs.size}" }

pub fn level_or_gap(level: F64?) -> Text { level.map(known => fixed(known, 1)) else "Gap" }

pub fn spread(average: Average) -> Text {
  "{fixed(average.lowest, 1)} to {fixed(average.highest, 1)}"
}

pub fn verdict(run: Run) -> Text {
  match run.verdict {
    :comparable => "Comparable"
    :silent => "No usable samples"
    :hesitates => "Hesitates on the way up"
    :uneven => "Climbs unevenly"
    :too_fast => "{percent_off(run)}% faster than the median"
    :too_slow => "{percent_off(run)}% slower than the median"
  }
}

fn percent_off(run: Run) -> Text {
  whole((F64(runs.rate(run.sweep)) / F64(run.typical_rate) - 1.0).abs() * 100.0)
}

pub fn old_boom(boom: OldBoom) -> Text {
  place = "At {whole(boom.rpm)} rpm, where it boomed before"
  change = boom.change else return "{place}, there are now no samples to compare."
  amount = fixed(change.abs(), 1)
  if amount == "0.0" { return "{place}, it's now the same." }
  "{place}, it's now {amount} dB {if change < 0.0 { "quieter" } else { "louder" }}."
}

pub fn microphones(subject: Subject) -> Text {
  if subject.names() is some(names) { return join_with_and(names) }
  if subject.count() == 1 { "a single microphone" } else { "{subject.count()} unnamed microphones" }
}

pub fn losses(found: Losses) -> Text {
  counts = [
    (found.dropouts, "dropout", "dropouts"),
    (
      found.repeats,
      "pulse that repeats the time before it",
      "pulses that repeat the time before them",
    ),
  ]

  counts
    .filter(it => it.0 > 0)
    .map(((count, one, many)) => count.with_noun(one, many))
    .join(" and ")
}

// Lists a few numbers in a sentence, and counts the rest.
pub fn list(numbers: [Int], most: Size = 12) -> Text {
  var words = numbers[..min(numbers.size, most)].map(number => number.with_commas())
  if numbers.size > most { words.push("{(numbers.size - most).with_commas()} more") }
  join_with_and(words)
}

pub fn join_with_and(take words: List<Text>) -> Text {
  last = words.pop() else return ""
  if words.is_empty() { last } else { "{words.join(", ")} and {last}" }
}

expect whole(3424.5) == "3,425" and fixed(-0.04, 1) == "0.0" and seconds(-3_256_000, 2) == "-3.26"

expect [-0.051, -0.049, 0.049, 0.051].map(change => old_boom(OldBoom { rpm: 2350.0, change }))
  == ["0.1 dB quieter", "the same", "the same", "0.1 dB louder"].map(
    it => "At 2,350 rpm, where it boomed before, it's now {it}."
  )

expect list([4]) == "4"
  and list([1, 2, 4]) == "1, 2 and 4"
  and list([1, 2, 3, 4], 2) == "1, 2 and 2 more"
