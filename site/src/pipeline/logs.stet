// Stage 1 reads the two pasted logs.
import ./units { Level, Time }

pub table TimeUnit | per_second: F64 {
  seconds          | 1.0
  milliseconds     | 1000.0
}

// One row of the noise log, on the sound meter's clock.
pub data Measurement { time: Time, level: Level }

// What had to be left out of a log. Lines count from 1.
pub data Flaws {
  unreadable_lines: List<Int> = [],
  // A clock that goes back leaves no way to tell which times are right, so no row is then used.
  backward_line: Int? = none,
}

pub data Log<T> { rows: List<T>, flaws: Flaws }

// Reads a time and a level from each line.
pub fn read_noise(text: Str, unit: TimeUnit) -> Log<Measurement> {
  separator = find_separator(text, unit)
  read_rows(text, line => read_measurement(line, separator, unit), row => row.time)
}

// Reads the time of one pulse from each line.
pub fn read_pulses(text: Str, unit: TimeUnit) -> Log<Time> {
  read_rows(text, line => read_time(line, unit), time => time)
}

fn read_rows<T>(text: Str, read_row: fn(Str) -> T?, time_of: fn(T) -> Time) -> Log<T> {
  var rows = List<T>(), flaws = Flaws {}
  for index, untrimmed in text.lines() {
    line = untrimmed.trim()
    if line.is_empty() or line.starts_with("#") { continue }

    row = read_row(line) else {
      is_heading = rows.is_empty() and not begins_like_number(line)
      if not is_heading { flaws.unreadable_lines.push(index + 1) }
      continue
    }

    if rows.last() is some(previous) and time_of(row) < time_of(previous) {
      return Log { rows: [], flaws: Flaws { ..flaws, backward_line: index + 1 } }
    }

    rows.push(row)
  }

  Log { rows, flaws }
}

fn begins_like_number(line: Str) -> Bool {
  line.bytes.first_where(byte => byte is not '"' | '-' | '+' | '.')?.is_digit() else false
}

const separators: List<Text> = [";", "\t", ",", " "]

// The first line that can be read decides for the whole log. Otherwise a line of "2,5" that had
// lost its level would pass for 5 dB at 2 s, in a log that has decimal commas.
fn find_separator(text: Str, unit: TimeUnit) -> Text {
  for line in text.lines() {
    for separator in separators {
      if read_measurement(line.trim(), separator, unit) is not none { return separator }
    }
  }

  ","
}

fn read_measurement(line: Str, separator: Str, unit: TimeUnit) -> Measurement? {
  (time, some(level)) =
    (line.strip_suffix(separator) else line).cut_text(separator) else return none

  // A comma that separates columns can't be a decimal mark too, so this line has a third column.
  if separator == "," and level.has(',') { return none }
  Measurement { time: try read_time(time, unit), level: try Level.of(try read_number(level)) }
}

fn read_time(cell: Str, unit: TimeUnit) -> Time? {
  units.time_from_seconds((try read_number(cell)) / unit.per_second)
}

fn read_number(cell: Str) -> F64? { cell.replace("\"", "").replace(",", ".").trim().to_float() }
