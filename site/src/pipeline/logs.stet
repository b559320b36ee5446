// Stage 1 reads the two pasted logs. This has what they share, which is all that the pulse log
// needs. The rest is in noise.stet.
import ./units { Level, Time }

pub table TimeUnit | per_second: F64 {
  seconds          | 1.0
  milliseconds     | 1000.0
}

// One row of the noise log, on the sound meter's clock.
pub data Measurement { time: Time, level: Level }

// What had to be left out of a log. Lines count from 1.
pub data Flaws {
  unreadable_lines: List<Int> = [],
  // A clock that goes back leaves no way to tell which times are right, so no row is then used.
  backward_line: Int? = none,
  // Lines were skipped for having several levels, which no heading names.
  lacks_heading: Bool = false,
  // How many microphones the log has, if that's too many for it to be used.
  too_many: Int? = none,
}

pub data Log<T> { rows: List<T>, flaws: Flaws }

// Reads the time of one pulse from each line.
pub fn read_pulses(text: Str, unit: TimeUnit) -> Log<Time> {
  read_rows(text, line => read_time(line, unit), time => time)
}

pub fn read_rows<T>(text: Str, read_row: fn(Str) -> T?, time_of: fn(T) -> Time) -> Log<T> {
  var rows = List<T>(), flaws = Flaws {}
  for index, line in text.lines() {
    if is_ignored(line) { continue }

    row = read_row(line) else {
      is_heading = rows.is_empty() and not begins_like_number(line.trim())
      if not is_heading { flaws.unreadable_lines.push(index + 1) }
      continue
    }

    if rows.last() is some(previous) and time_of(row) < time_of(previous) {
      return Log { rows: [], flaws: Flaws { ..flaws, backward_line: index + 1 } }
    }

    rows.push(row)
  }

  Log { rows, flaws }
}

pub fn is_ignored(line: Str) -> Bool { line.is_blank() or line.trim_start().starts_with("#") }

pub fn begins_like_number(line: Str) -> Bool {
  line.bytes.first_where(byte => byte is not '"' | '-' | '+' | '.')?.is_digit() else false
}

pub fn read_level(cell: Str) -> Level? { Level.of(try read_number(cell)) }

pub fn read_time(cell: Str, unit: TimeUnit) -> Time? {
  units.time_from_seconds((try read_number(cell)) / unit.per_second)
}

fn read_number(cell: Str) -> F64? { cell.replace("\"", "").replace(",", ".").trim().to_float() }
