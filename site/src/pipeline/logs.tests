const two_rows = [
  Measurement { time: 50_000, level: 71.5 },
  Measurement { time: 1_100_000, level: 72.0 },
]

test "a noise log may be written in any of the usual ways" {
  text = each(
    "0.05,71.5\n1.1,72",
    "time,level\r\n0.05, 71.5\r\n\r\n1.1, 72\r\n",
    "Meter 2250\nTime (s)\tLAF (dB)\n0.05\t71.5\n# a remark\n1.1\t72",
    "Zeit;Pegel\n0,05;71,5;\n1,1;72;",
    "  0,05   71,5\n  1,1   72",
    "\"0.05\",\"71.5\"\n\"1.1\",\"72\"",
    "5e-2 7.15e1\n1.1e0 7.2e1",
  )

  expect read_noise(text, :seconds) == Log { rows: two_rows, flaws: Flaws {} }
}

expect read_noise("50,71.5\n1100,72", :milliseconds).rows == two_rows
expect read_pulses("pulse\n-0.5\n0,0125\n0.025", :seconds).rows == [-500_000, 12_500, 25_000]
expect read_pulses("1799425938.000001", :seconds).rows == [1_799_425_938_000_001]
expect read_pulses("", :seconds) == Log { rows: [], flaws: Flaws {} }

test "lines that can't be read are skipped, and reported by number" {
  log = read_noise(
    "t,dB\n0.05,71.5\n0.1,OVER\n0.2,NaN\n0.3,-999\n0.4\n0.5,70,3\nend\n1.1,72",
    :seconds,
  )
  expect log.rows == two_rows
  expect log.flaws.unreadable_lines == [3, 4, 5, 6, 7, 8]
}

test "a bad first line isn't taken for a heading, even with quotes or a sign" {
  expect read_noise("\"t\",\"dB\"\n-0.5,OVER\n\"0\",\"70\",\"71\"", :seconds).flaws.unreadable_lines
    == [2, 3]
}

test "a time with a decimal comma and no level isn't taken for two columns" {
  log = read_noise("0,05;71,5\n1,05\n1,1;72", :seconds)
  expect log.rows == two_rows and log.flaws.unreadable_lines == [2]
}

test "a pulse log with two columns is refused, since either might be the time" {
  log = read_pulses("1,0.010\n2,0.020", :seconds)
  expect log.rows.is_empty() and log.flaws.unreadable_lines == [1, 2]
}

test "a clock that goes back spoils the log, but a repeated time doesn't" {
  expect read_pulses("1\n2\n2\n3", :seconds).rows.size == 4
  expect read_pulses("1\n2\n\n1.5\n3", :seconds)
    == Log { rows: [], flaws: Flaws { backward_line: 4 } }
  expect read_pulses("1.000001\n1", :seconds).flaws.backward_line == 2
}

test "whatever is written in order reads back" (rows: List<(u16, u8)>) {
  separator = each(",", ";", "\t", " ")
  var text = "", expected = List<Measurement>(), millis = 0
  for (wait, half_decibels) in rows {
    millis += wait
    level = F64(half_decibels) / 2.0
    text.add("{millis / 1000}.{(millis % 1000).zero_pad(3)}{separator}{level}\n")
    expected.push(Measurement { time: millis * 1000, level })
  }

  expect read_noise(text, :seconds) == Log { rows: expected, flaws: Flaws {} }
}

test "any text gives rows in order of time" (text: Text, unit: TimeUnit) {
  times = read_noise(text, unit).rows.map(row => Int(row.time))
  expect times == times.sorted()
}
