// How many runs saw a boom is what says whether to trust it.
import test_tabs { css }
import ./helpers/drive_m { noise_overloaded, open_m }
import ./helpers/drives { Drive, drive_d, idle, like_a_cabin, noise_text, pulse_text }
import ./helpers/page { explained, headline, open_with, picture_words, set_offset }

with test_tabs

test "a boom that a microphone overloaded at gives the runs that measured it" {
  set_time_limit(120s)
  (overloaded, count) = each<(List<Int>, Text)>(([2, 3], "1 of 3"), ([2], "2 of 3"))
  tab = open_m(noise_overloaded(runs: overloaded))
  expect explained(tab).starts_with(
    "Measured in only {count} runs, it reaches 86.0 dB there, and stands 10.8 dB above its surroundings."
  )
  expect picture_words(tab).contains("The boom was measured in only {count} runs.")
  expect tab.texts(css(".peaks th"))[6] == "Runs"
  expect tab.texts(css(".peaks td:is(:nth-child(1), :nth-child(2), :nth-child(7))"))
    == ["Rear", "2,350", count, "Driver", "4,150", "3 of 3"]

  tab.type("Show", "Cabin average")
  expect explained(tab)
    .starts_with("Measured in only {count} runs, it reaches 81.5 dB there, and stands 8.0 dB")
  tab.type("Show", "Driver")
  expect explained(tab).starts_with("The average of 3 runs reaches 79.2 dB there")
  expect not picture_words(tab).contains("measured in only")
}

test "so does a boom that only one run climbed as far as" {
  short: List<(F64, F64)> = [(3000.0 / 450.0, 4000.0), (4.0, idle), (2.0, idle)]
  drive = Drive { legs: drive_d(runs: 1).legs + short + short }
  noise = drive.noise(2.5, state => {
    boom = if state.rpm_per_second > 0.0 {
      max(10.0 - (state.rpm - 4625.0).abs() / 20.0, 0.0)
    } else {
      0.0
    }

    (like_a_cabin(state) + boom).round_to(1)
  })

  tab = open_with(noise_text(noise), pulse_text(drive.pulses()))
  set_offset(tab)
  expect headline(tab) == "The cabin booms at 4,625 rpm"
  expect explained(tab).starts_with("Measured in only 1 of 3 runs, it reaches 85.7 dB there")
}

test "whichever runs are lost, unticked or shown, each count is of the runs that measured the boom" {
  set_time_limit(240s)
  overloaded = each<List<Int>>([], [1], [3], [1, 2])
  tab = open_m(noise_overloaded(runs: overloaded))
  unticked = each<List<Int>>([], [1])
  for run in unticked { tab.click("Average run {run}") }
  accepted = [1, 2, 3].filter(run => not unticked.has(run))
  for choice in ["All microphones", "Cabin average", "Rear", "Driver"] {
    tab.type("Show", choice)
    measured = accepted.count(run => not headline(tab).contains("2,350") or not overloaded.has(run))
    (count, is_full) = ("{measured} of {accepted.size}", measured == accepted.size)
    expect explained(tab).starts_with(
      if is_full { "The average of {measured} runs" } else { "Measured in only {count} runs" }
    )
    expect tab.texts(css(".peaks tbody tr:first-child td")).has(count)
    expect picture_words(tab).contains("in only {count} runs") == not is_full
  }
}
