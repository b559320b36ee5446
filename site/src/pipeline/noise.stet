// Reads the noise log. There's a reader for one microphone and a reader for several, and the
// heading chooses between them. They skip the same lines, and read a time or a level alike. They
// differ in three ways, and each decides how some log is read:
//
// - One microphone's line is cut at its first separator, and its quotes are just dropped. Several
//   microphones' is split as CSV, so a quoted cell may hold a separator.
// - One microphone's line is skipped unless it has a level. With several, a cell that isn't a level
//   costs only its microphone a sample.
// - They look for the separator in different orders, as is said below.
import csv { Separator }
import ./columns { Layout, distinct_names, match_heading }
import ./curve { energy_mean }
import ./logs {
  Flaws, Log, Measurement, TimeUnit, begins_like_number, is_ignored, read_level, read_rows,
  read_time,
}
import ./units { Level, Time }

const most_microphones = 8

// One microphone's separator has to make a time and a level of the whole line, which a decimal
// comma doesn't. So a comma can come before a space, which then only pads "0.05, 71.5".
const separators_for_one: List<Separator> = [';', '\t', ',', ' ']

// Several microphones' only has to follow a time, which the comma in "0,05 71,5 60" does. So a
// comma comes last.
const separators_for_several: List<Separator> = [';', '\t', ' ', ',']

// One of several columns of levels. `missing` counts its cells that are empty or aren't a level.
pub data Microphone { name: Text, rows: List<Measurement>, missing: Size }

// With several microphones, `rows` has the energy mean of each line that has any level. A log of
// just one lists none.
pub data NoiseLog { rows: List<Measurement>, flaws: Flaws, microphones: List<Microphone> = [] }

// One line of a log of several microphones.
data Line { time: Time, levels: List<Level?> }

// A line that has a time and at least one level, if it's split as several microphones' would be.
data Numbers { separator: Separator, level_count: Int }

// Reads a time from each line, and a level for each microphone.
pub fn read_noise(text: Str, unit: TimeUnit) -> NoiseLog {
  layout = find_layout(text, unit)
  if layout is some(it) and it.names.size > 1 { return read_several(text, it, unit) }

  Log { rows, flaws } = take read_one(text, unit)
  lacks_heading = layout is none and has_several_levels(text, flaws.unreadable_lines, unit)
  NoiseLog { rows, flaws: Flaws { ..flaws, lacks_heading } }
}

// The first line of numbers gives the layout, unless the next is under one microphone's heading.
// The first was then only the meter's preamble.
fn find_layout(text: Str, unit: TimeUnit) -> Layout? {
  lines = text.lines()
  (index, some(first)) = try next_layout(lines, unit) else return none
  if next_layout(lines[index + 1..], unit) is some((_, some(next))) and next.names.size == 1 {
    return next
  }

  first
}

// The position of the first line of numbers, and its layout. It has none unless the last heading
// above it has as many columns.
fn next_layout(lines: [Str], unit: TimeUnit) -> (Size, Layout?)? {
  var heading = ""
  for index, line in lines {
    if is_ignored(line) { continue }
    if find_numbers(line, unit) is some(numbers) {
      return (index, match_heading(heading, line, numbers.separator))
    }

    if not begins_like_number(line.trim()) { heading = line }
  }

  none
}

fn find_numbers(line: Str, unit: TimeUnit) -> Numbers? {
  separator = try separators_for_several.first_where(it => follows_time(it, line, unit))
  level_count = columns.split(line, separator)[1..].count(cell => read_level(cell) is not none)
  if level_count > 0 { Numbers { separator, level_count } } else { none }
}

// A comma that has a space beside it is no decimal mark, and so is the real separator.
fn follows_time(separator: Separator, line: Str, unit: TimeUnit) -> Bool {
  (time, some(rest)) = line.trim_start().cut(separator) else return false
  not time.ends_with(",")
    and not rest.trim_start().starts_with(",")
    and read_time(time, unit) is not none
}

// Whether any of the lines that have these numbers does.
fn has_several_levels(text: Str, line_numbers: [Int], unit: TimeUnit) -> Bool {
  lines = text.lines()
  line_numbers.any(
    number => find_numbers(lines[number - 1], unit) is some(it) and it.level_count > 1
  )
}

fn read_one(text: Str, unit: TimeUnit) -> Log<Measurement> {
  separator = separator_for_one(text, unit)
  read_rows(text, line => read_measurement(line, separator, unit), row => row.time)
}

// The first line that can be read decides for the whole log. Otherwise a line of "2,5" that had
// lost its level would pass for 5 dB at 2 s, in a log that has decimal commas.
fn separator_for_one(text: Str, unit: TimeUnit) -> Separator {
  for line in text.lines() {
    for separator in separators_for_one {
      if read_measurement(line, separator, unit) is not none { return separator }
    }
  }

  ','
}

fn read_measurement(line: Str, separator: Separator, unit: TimeUnit) -> Measurement? {
  (time, some(rest)) = line.trim().cut(separator) else return none
  level = if rest.bytes.last() == u8(separator) { rest[..rest.size - 1] } else { rest }

  // A comma that separates columns can't be a decimal mark too, so this line has a third column.
  if separator == ',' and level.has(',') { return none }
  Measurement { time: try read_time(time, unit), level: try read_level(level) }
}

fn read_several(text: Str, layout: Layout, unit: TimeUnit) -> NoiseLog {
  names = distinct_names(layout.names)
  if names.size > most_microphones {
    return NoiseLog { rows: [], flaws: Flaws { too_many: names.size } }
  }

  log = read_rows(text, line => read_line(line, layout, unit), line => line.time)
  microphones = List.filled_by(names.size, column => {
    rows =
      log.rows.filter_map(line => Measurement { time: line.time, level: try line.levels[column] })
    Microphone { name: names[column], missing: log.rows.size - rows.size, rows }
  })

  NoiseLog { rows: log.rows.filter_map(mean_of), flaws: log.flaws, microphones }
}

fn read_line(line: Str, layout: Layout, unit: TimeUnit) -> Line? {
  cells = try layout.cells(line)
  Line { time: try read_time(cells[0], unit), levels: cells[1..].map(cell => read_level(cell)) }
}

fn mean_of(line: Line) -> Measurement? {
  levels = line.levels.filter_map(level => level.map(it => F64(it)))
  (lowest, highest) = (try levels.min(), try levels.max())

  // Rounding can put the mean of equal levels just beside them.
  Measurement { time: line.time, level: Level(energy_mean(levels).clamp(lowest, highest)) }
}
