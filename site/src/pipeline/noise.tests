const two_rows = [
  Measurement { time: 50_000, level: 71.5 },
  Measurement { time: 1_100_000, level: 72.0 },
]

test "a noise log may be written in any of the usual ways" {
  text = each(
    "0.05,71.5\n1.1,72",
    "time,level\r\n0.05, 71.5\r\n\r\n1.1, 72\r\n",
    "Meter 2250\nTime (s)\tLAF (dB)\n0.05\t71.5\n# a remark\n1.1\t72",
    "Zeit;Pegel\n0,05;71,5;\n1,1;72;",
    "  0,05   71,5\n  1,1   72",
    "\"0.05\",\"71.5\"\n\"1.1\",\"72\"",
    "5e-2 7.15e1\n1.1e0 7.2e1",
  )

  expect read_noise(text, :seconds) == NoiseLog { rows: two_rows, flaws: Flaws {} }
}

expect read_noise("50,71.5\n1100,72", :milliseconds).rows == two_rows

test "lines that can't be read are skipped, and reported by number" {
  log = read_noise(
    "t,dB\n0.05,71.5\n0.1,OVER\n0.2,NaN\n0.3,-999\n0.4\n0.5,70,3\nend\n1.1,72",
    :seconds,
  )
  expect log.rows == two_rows
  expect log.flaws.unreadable_lines == [3, 4, 5, 6, 7, 8]
}

test "a bad first line isn't taken for a heading, even with quotes or a sign" {
  expect read_noise("\"t\",\"dB\"\n-0.5,OVER\n\"0\",\"70\",\"71\"", :seconds).flaws.unreadable_lines
    == [2, 3]
}

test "a time with a decimal comma and no level isn't taken for two columns" {
  log = read_noise("0,05;71,5\n1,05\n1,1;72", :seconds)
  expect log.rows == two_rows and log.flaws.unreadable_lines == [2]
}

test "whatever is written in order reads back" (rows: List<(u16, u8)>) {
  separator = each(",", ";", "\t", " ")
  var text = "", expected = List<Measurement>(), millis = 0
  for (wait, half_decibels) in rows {
    millis += wait
    level = F64(half_decibels) / 2.0
    text.add("{millis / 1000}.{(millis % 1000).zero_pad(3)}{separator}{level}\n")
    expected.push(Measurement { time: millis * 1000, level })
  }

  expect read_noise(text, :seconds) == NoiseLog { rows: expected, flaws: Flaws {} }
}

test "any text gives rows in order of time" (text: Text, unit: TimeUnit) {
  times = read_noise(text, unit).rows.map(row => Int(row.time))
  expect times == times.sorted()
}

// Each microphone's name, levels and count of missing cells.
fn heard(text: Str) -> List<Text> {
  read_noise(text, :seconds).microphones
    .map(it => "{it.name}: {it.rows.map(row => "{row.level}").join(" ")} less {it.missing}")
}

fn names_under(heading: Str) -> List<Text> {
  read_noise("{heading}\n0,70,71,72", :seconds).microphones.map(it => it.name)
}

test "several microphones may be written in any of the usual ways" {
  text = each(
    "t,A,B\n0.05,71.5,60\n1.1,72,61",
    "Meter 2250\n2027-01-09 12:00\nt, A, B\r\n# a remark\r\n0, 71.5, 60\r\n\r\n1.1 , 72 , 61\r\n",
    "\tA\tB\n0,05\t71,5\t60\n1,1\t72\t61",
    "t\tA\tB\t\t\n0.05\t71.5\t60\t\t\n1.1\t72\t61",
    "Zeit, s;A;B;\n0,05;71,5;60;\n1,1;72;61;",
    "t,A,B\n0.05,71.5,60,\n1.1,72,61,",
    "t,A,B,\n0.05,71.5,60\n1.1,72,61,",
    "  t   A   B\n  0,05   71,5  60\n  1,1   72  61 ",
    "\"t, s\",\"A\",\"B\"\n\"0.05\",\"71.5\",\"60\"\n1.1,72,61",
    "\"t\", \"A\", \"B\"\n0.05, 71.5, 60\n1.1, 72, 61",
  )

  expect heard(text) == ["A: 71.5 72 less 0", "B: 60 61 less 0"]
}

test "a log of one microphone stays one, whatever its heading and its trailing separators" {
  text = each(
    "time,level,\n0.05,71.5,\n1.1,72,",
    "time,level\n0.05,71.5,\n1.1,72,",
    "time\tlevel\t\t\n0.05\t71.5\t\t\n1.1\t72\t\t",
    "time\t\tlevel\n0.05\t\t71.5\n1.1\t\t72",
    "time,level,unit\n0.05,71.5\n1.1,72",
    "Time, s;Level, dB\n0,05;71,5\n1,1;72",
    "time,s level,dB\n0,05 71,5\n1,1 72",
  )

  expect read_noise(text, :seconds) == NoiseLog { rows: two_rows, flaws: Flaws {} }
}

test "a line of numbers in one microphone's preamble is skipped, and names no microphones" {
  expect read_noise("Serial,Rate,Range\n2250,20,130\ntime,level\n0.05,71.5\n1.1,72", :seconds)
    == NoiseLog { rows: two_rows, flaws: Flaws { unreadable_lines: [2] } }
  expect heard("t,A,B\n0,70,71\n,1,2\n1,72,73") == ["A: 70 72 less 0", "B: 71 73 less 0"]
}

test "a cell that isn't a level costs only its microphone, even on the first line" {
  text = "t,A,B,C\n0,,,\n1,70,71,\n2,,OVL,72\n3,201,NaN,73".replace(",", each(",", ";", "\t"))
  expect heard(text) == ["A: 70 less 3", "B: 71 less 3", "C: 72 73 less 2"]
  log = read_noise(text, :seconds)
  expect log.rows.map(row => row.time / 1_000_000) == [1, 2, 3] and log.flaws == Flaws {}
}

test "a line with the wrong number of columns, or no time, is skipped and reported" {
  text = "t,A,B\n0,70,71\n1,70\n2,70,71,72\n,70,71\nend\n5,72,73".replace(",", each(",", "\t"))
  expect heard(text) == ["A: 70 72 less 0", "B: 71 73 less 0"]
  expect read_noise(text, :seconds).flaws == Flaws { unreadable_lines: [3, 4, 5, 6] }
}

test "a trailing separator doesn't make up for a lost column" {
  text = "t;A;B;\n0;70;71;\n1;71;\n2;72;;"
  expect heard(text) == ["A: 70 72 less 0", "B: 71 less 1"]
  expect read_noise(text, :seconds).flaws.unreadable_lines == [3]
}

test "several levels need a last heading that has as many columns" {
  heading = each("", "t,A", "t,A,B,C", "t;A;B", "# t,A,B", "t,A,B\nin dB")
  log = read_noise("{heading}\n0,70,71\n1,70,71", :seconds)
  expect log.rows.is_empty() and log.microphones.is_empty() and log.flaws.lacks_heading
}

expect not read_noise("t,dB\n0,70\n1,70,3", :seconds).flaws.lacks_heading
expect not read_noise("0,70\n1,OVER", :seconds).flaws.lacks_heading
expect read_noise("t,A,B\n1,70,71\n0,70,71", :seconds).flaws.backward_line == 3

test "eight microphones are the most" {
  expect heard("t{",A".repeat(8)}\n0{",70".repeat(8)}").size == 8
  expect read_noise("t{",A".repeat(9)}\n0{",70".repeat(9)}", :seconds)
    == NoiseLog { rows: [], flaws: Flaws { too_many: 9 } }
}

test names_under {
  "t,=1+1,,<b>Rear</b>"          => ["=1+1", "Mic 2", "<b>Rear</b>"]
  "t,Rear,Front,Rear"            => ["Rear", "Front", "Mic 3"]
  "t,,Mic 1,"                    => ["Mic 1", "Mic 2", "Mic 3"]
  "t,Mic 2, ,t"                  => ["Mic 2", "Mic 2 (2)", "t"]
  "t,\"Rear, left\",a\u{1}b,Süd" => ["Rear, left", "a b", "Süd"]
  "t,12\" cone,B,C"              => ["12\" cone", "B", "C"]
}

test "a line's level is the energy mean of the levels that it has" {
  rows = read_noise("t,A,B,C\n0,60,80,\n1,,71.3,\n2,200,200,200", :seconds).rows
  expect rows[0].level.is_near(77.0329, 0.0001) and rows[1].level == 71.3 and rows[2].level == 200.0
}

test "each microphone reads as its column does alone" (lines: List<(u8?, u8?, u8?)>) {
  (separator, no_level) = (each(",", ";", "\t"), each("", "OVL"))
  cells = ([(some(u8(1)), none, none)] + lines).map(
    ((a, b, c)) => [a, b, c].map(level => level.map(it => "{it}") else no_level)
  )
  together = List.filled_by(cells.size, at => "{at},{cells[at].join(",")}").join("\n")
  log = read_noise("t,A,B,C\n{together}".replace(",", separator), :seconds)
  expect log.microphones.size == 3 and log.flaws == Flaws {}
  for column, microphone in log.microphones {
    alone = List.filled_by(cells.size, at => "{at};{cells[at][column]}").join("\n")
    expect microphone.rows == read_noise(alone, :seconds).rows
    expect microphone.rows.size + microphone.missing == cells.size
  }
}
