expect read_pulses("pulse\n-0.5\n0,0125\n0.025", :seconds).rows == [-500_000, 12_500, 25_000]
expect read_pulses("1799425938.000001", :seconds).rows == [1_799_425_938_000_001]
expect read_pulses("", :seconds) == Log { rows: [], flaws: Flaws {} }

test "a pulse log with two columns is refused, since either might be the time" {
  log = read_pulses("1,0.010\n2,0.020", :seconds)
  expect log.rows.is_empty() and log.flaws.unreadable_lines == [1, 2]
}

test "a clock that goes back spoils the log, but a repeated time doesn't" {
  expect read_pulses("1\n2\n2\n3", :seconds).rows.size == 4
  expect read_pulses("1\n2\n\n1.5\n3", :seconds)
    == Log { rows: [], flaws: Flaws { backward_line: 4 } }
  expect read_pulses("1.000001\n1", :seconds).flaws.backward_line == 2
}
