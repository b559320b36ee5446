// Stage 1 reads the two pasted logs.
import csv
import ./columns { Layout, distinct_names, match_heading }
import ./curve { energy_mean }
import ./units { Level, Time }

const most_microphones = 8

pub table TimeUnit | per_second: F64 {
  seconds          | 1.0
  milliseconds     | 1000.0
}

// One row of the noise log, on the sound meter's clock.
pub data Measurement { time: Time, level: Level }

// What had to be left out of a log. Lines count from 1.
pub data Flaws {
  unreadable_lines: List<Int> = [],
  // A clock that goes back leaves no way to tell which times are right, so no row is then used.
  backward_line: Int? = none,
  // Lines were skipped for having several levels, which no heading names.
  lacks_heading: Bool = false,
  // How many microphones the log has, if that's too many for it to be used.
  too_many: Int? = none,
}

pub data Log<T> { rows: List<T>, flaws: Flaws }

// One of several columns of levels. `missing` counts its cells that are empty or aren't a level.
pub data Microphone { name: Text, rows: List<Measurement>, missing: Size }

// With several microphones, `rows` has the energy mean of each line that has any level. A log of
// just one lists none.
pub data NoiseLog { rows: List<Measurement>, flaws: Flaws, microphones: List<Microphone> = [] }

// One line of a log of several microphones.
data Line { time: Time, levels: List<Level?> }

// Reads a time from each line, and a level for each microphone.
pub fn read_noise(text: Str, unit: TimeUnit) -> NoiseLog {
  layout = find_layout(text, unit)
  if layout is some(it) and it.names.size > 1 { return read_several(text, it, unit) }

  separator = find_separator(text, unit)
  Log { rows, flaws } =
    take read_rows(text, line => read_measurement(line.trim(), separator, unit), row => row.time)
  lacks_heading = layout is none and has_several_levels(text, flaws.unreadable_lines, unit)
  NoiseLog { rows, flaws: Flaws { ..flaws, lacks_heading } }
}

fn read_several(text: Str, layout: Layout, unit: TimeUnit) -> NoiseLog {
  names = distinct_names(layout.names)
  if names.size > most_microphones {
    return NoiseLog { rows: [], flaws: Flaws { too_many: names.size } }
  }

  log = read_rows(text, line => read_line(line, layout, unit), line => line.time)
  microphones = List.filled_by(names.size, column => {
    rows =
      log.rows.filter_map(line => Measurement { time: line.time, level: try line.levels[column] })
    Microphone { name: names[column], missing: log.rows.size - rows.size, rows }
  })

  NoiseLog { rows: log.rows.filter_map(mean_of), flaws: log.flaws, microphones }
}

fn read_line(line: Str, layout: Layout, unit: TimeUnit) -> Line? {
  cells = try layout.cells(line)
  Line { time: try read_time(cells[0], unit), levels: cells[1..].map(cell => read_level(cell)) }
}

fn mean_of(line: Line) -> Measurement? {
  levels = line.levels.filter_map(level => level.map(it => F64(it)))
  (lowest, highest) = (try levels.min(), try levels.max())

  // Rounding can put the mean of equal levels just beside them.
  Measurement { time: line.time, level: Level(energy_mean(levels).clamp(lowest, highest)) }
}

// It's none unless the last heading has as many columns as the first line of numbers.
fn find_layout(text: Str, unit: TimeUnit) -> Layout? {
  var heading = "", first: Layout? = none
  for line in text.lines() {
    if is_ignored(line) { continue }
    if separator_after_time(line, unit) is some(separator) and count_levels(line, separator) > 0 {
      layout = match_heading(heading, line, separator)

      // A lone line of numbers above one microphone's heading is only the meter's preamble.
      if first is not none {
        return if layout?.names.size == 1 { layout } else { first }
      }

      (heading, first) = ("", try layout)
    } else if not begins_like_number(line.trim()) {
      heading = line
    }
  }

  first
}

// A comma comes last, since it may be a decimal mark. But one that has a space beside it isn't.
fn separator_after_time(line: Str, unit: TimeUnit) -> csv.Separator? {
  candidates: List<csv.Separator> = [';', '\t', ' ', ',']
  candidates.first_where(separator => {
    (time, some(rest)) = line.trim_start().cut(separator) else return false
    not time.ends_with(",")
      and not rest.trim_start().starts_with(",")
      and read_time(time, unit) is not none
  })
}

fn count_levels(line: Str, separator: csv.Separator) -> Int {
  columns.split(line, separator)[1..].count(cell => read_level(cell) is not none)
}

// Whether any of the lines that have these numbers does.
fn has_several_levels(text: Str, line_numbers: [Int], unit: TimeUnit) -> Bool {
  lines = text.lines()
  line_numbers.any(number => {
    line = lines[number - 1]
    separator_after_time(line, unit) is some(separator) and count_levels(line, separator) > 1
  })
}

// Reads the time of one pulse from each line.
pub fn read_pulses(text: Str, unit: TimeUnit) -> Log<Time> {
  read_rows(text, line => read_time(line, unit), time => time)
}

fn read_rows<T>(text: Str, read_row: fn(Str) -> T?, time_of: fn(T) -> Time) -> Log<T> {
  var rows = List<T>(), flaws = Flaws {}
  for index, line in text.lines() {
    if is_ignored(line) { continue }

    row = read_row(line) else {
      is_heading = rows.is_empty() and not begins_like_number(line.trim())
      if not is_heading { flaws.unreadable_lines.push(index + 1) }
      continue
    }

    if rows.last() is some(previous) and time_of(row) < time_of(previous) {
      return Log { rows: [], flaws: Flaws { ..flaws, backward_line: index + 1 } }
    }

    rows.push(row)
  }

  Log { rows, flaws }
}

fn is_ignored(line: Str) -> Bool { line.is_blank() or line.trim_start().starts_with("#") }

fn begins_like_number(line: Str) -> Bool {
  line.bytes.first_where(byte => byte is not '"' | '-' | '+' | '.')?.is_digit() else false
}

const separators: List<Text> = [";", "\t", ",", " "]

// The first line that can be read decides for the whole log. Otherwise a line of "2,5" that had
// lost its level would pass for 5 dB at 2 s, in a log that has decimal commas.
fn find_separator(text: Str, unit: TimeUnit) -> Text {
  for line in text.lines() {
    for separator in separators {
      if read_measurement(line.trim(), separator, unit) is not none { return separator }
    }
  }

  ","
}

fn read_measurement(line: Str, separator: Str, unit: TimeUnit) -> Measurement? {
  (time, some(level)) =
    (line.strip_suffix(separator) else line).cut_text(separator) else return none

  // A comma that separates columns can't be a decimal mark too, so this line has a third column.
  if separator == "," and level.has(',') { return none }
  Measurement { time: try read_time(time, unit), level: try read_level(level) }
}

fn read_level(cell: Str) -> Level? { Level.of(try read_number(cell)) }

fn read_time(cell: Str, unit: TimeUnit) -> Time? {
  units.time_from_seconds((try read_number(cell)) / unit.per_second)
}

fn read_number(cell: Str) -> F64? { cell.replace("\"", "").replace(",", ".").trim().to_float() }
