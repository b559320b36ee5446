// Splits a noise log's lines into columns, and matches them with its heading.
import csv

// How the lines of a log are laid out. `spare` counts the blank cells that end its first line of
// numbers and are under no name, as a trailing separator leaves.
pub data Layout { separator: csv.Separator, names: List<Text>, spare: Size }

// It's none unless the heading has as many columns as the line.
pub fn match_heading(heading: Str, line: Str, separator: csv.Separator) -> Layout? {
  (titles, cells) = (split(heading, separator), split(line, separator))
  count = max(used_size(titles), used_size(cells))
  if count < 2 or titles.size < count or cells.size < count { return none }

  // Tabs that only line up one microphone's levels make no columns of their own.
  is_padded =
    separator == '\t' and max(used_size(titles[..count - 1]), used_size(cells[..count - 1])) == 1
  first = if is_padded { count - 1 } else { 1 }
  Layout { separator, names: titles[first..count].map(as_name), spare: cells.size - count }
}

// The time's cell and one for each name, or none if the line has the wrong number of columns.
pub fn Layout.cells(self, line: Str) -> List<Text>? {
  claim if result is some(it) { it.size == @names.size + 1 }

  var found = split(line, @separator)
  (count, used) = (@names.size + 1, used_size(found))

  // A line may gain or lose a trailing separator, unless that could be taken for an empty cell.
  is_right = if used == count {
    found.size <= count + max(@spare, 1)
  } else {
    used < count and found.size == count + @spare
  }

  if not is_right { return none }
  found.truncate(count)
  found
}

// Spaces only pad, so they can't mark an empty cell.
pub fn split(line: Str, separator: csv.Separator) -> List<Text> {
  cells = split_quoted(line, separator) else line.split(separator).list().map(cell => Text(cell))
  trimmed = cells.map(cell => Text(cell.trim()))
  if separator == ' ' { trimmed.filter(cell => not cell.is_empty()) } else { trimmed }
}

// It's none unless the line has quotes, and they're where CSV puts them.
fn split_quoted(line: Str, separator: csv.Separator) -> List<Text>? {
  if not line.has('"') { return none }
  rows = csv.rows(line, separator) catch _ { return none }
  rows.first()
}

fn used_size(cells: [Text]) -> Size {
  cells.find_last_where(cell => not cell.is_empty()).map(last => last + 1) else 0
}

// A control character would spoil the picture's file.
fn as_name(title: Str) -> Text {
  var name = ""
  for char in (title.strip_prefix("\"")?.strip_suffix("\"") else title).chars {
    name.push_char(if char < ' ' { ' ' } else { char })
  }

  name.trim()
}

// A name that's blank or repeated gives way to the column's position.
pub fn distinct_names(written: [Text]) -> List<Text> {
  claim result.size == written.size
  claim every index, name in result { not result[..index].has(name) }
  claim every index, name in written {
    if not name.is_empty() and not result[..index].has(name) { result[index] == name }
  }

  var names = List<Text>()
  for index, given in written {
    var name: Text = if given.is_empty() or names.has(given) { "Mic {index + 1}" } else { given }
    while names.has(name) { name.add(" (2)") }

    names.push(name)
  }

  names
}
