// Drive M is drive D heard at three seats. The meter was started 2.5 s after the tachometer.
//
// In runs 1 and 3, Driver has 70 dB, but 78 from 4,100 to 4,200 rpm. Front has 72. Rear has 74, but
// 86 from 2,300 to 2,400 rpm. Run 2 is 3 dB louder. All have 60 dB at idle, and 120 while slowing.
import test_tabs { BrowserTab }
import ./drives { Drive, State, drive_d, pulse_text }
import ./page { go_to, open_with, set_offset }

pub const heading = "time,Driver,Front,Rear"

// One line of the log. `run` is 0 unless the engine is climbing.
pub data Moment { line: Int, run: Int, rpm: F64, cells: List<Text> }

fn levels(state: State, run: Int) -> List<Int> {
  if state.rpm_per_second < 0.0 { return [120, 120, 120] }
  if run == 0 { return [60, 60, 60] }
  driver = if 4100.0 <= state.rpm < 4200.0 { 78 } else { 70 }
  rear = if 2300.0 <= state.rpm < 2400.0 { 86 } else { 74 }
  [driver, 72, rear].map(level => if run == 2 { level + 3 } else { level })
}

// The noise log, with whichever cells `write` makes of each line's three.
pub fn noise_with(
  first_line: Str,
  write: fn(Moment) -> List<Text>,
  drive: Drive = drive_d(),
  per_second: F64 = 20.0,
) -> Text {
  var text = "{first_line}\n", line = 0
  loop {
    time = 0.025 + F64(line) / per_second
    state = drive.state_at(time + 2.5) else return text
    run = if state.rpm_per_second > 0.0 { ((time - 0.5) / 16.0).to_int_clamped() + 1 } else { 0 }
    cells = levels(state, run).map(level => "{level}.0")
    text.add("{time.to_fixed(3)},{write(Moment { line, run, rpm: state.rpm, cells }).join(",")}\n")
    line += 1
  }
}

pub fn noise_m(first_line: Str = heading) -> Text { noise_with(first_line, it => it.cells) }

// Rear's cell is replaced wherever `change` gives another.
pub fn noise_with_rear(change: fn(Moment) -> Text?) -> Text {
  noise_with(heading, it => it.cells[..2] + [change(it) else it.cells[2]])
}

// Rear overloads at its boom in these runs.
pub fn noise_overloaded(runs: [Int]) -> Text {
  noise_with_rear(it => if runs.has(it.run) and 2300.0 <= it.rpm < 2400.0 { "OVL" } else { none })
}

// Drive N is the same, but Rear's boom is 8 dB quieter.
pub fn cells_n(moment: Moment) -> List<Text> {
  if moment.run == 0 or not (2300.0 <= moment.rpm < 2400.0) { return moment.cells }
  moment.cells[..2] + [if moment.run == 2 { "81.0" } else { "78.0" }]
}

pub fn noise_n() -> Text { noise_with(heading, cells_n) }

// Rear is empty from 2,800 to 3,000 rpm in every climb, and overloads from 3,200 to 3,300 in run 2.
pub fn patchy_noise() -> Text {
  noise_with_rear(it => {
    if it.run > 0 and 2800.0 <= it.rpm < 3000.0 { return "" }
    if it.run == 2 and 3200.0 <= it.rpm < 3300.0 { "OVL" } else { none }
  })
}

pub const eight_seats =
  "time,Driver,Front passenger,Rear left,Rear middle,Rear right,Third row left,Third row right,Boot"

// Each seat is a decibel louder than the last, and booms 400 rpm later and a decibel more.
pub fn eight_levels(moment: Moment) -> List<Text> {
  List.filled_by(8, seat => {
    if moment.run == 0 { return moment.cells[0] }
    from = 1600.0 + 400.0 * F64(seat)
    boom = if from <= moment.rpm < from + 100.0 { 5 + seat } else { 0 }
    "{70 + seat + boom}.0"
  })
}

// The same, but 20 dB above the loudest of them.
pub fn eight_loud_levels(moment: Moment) -> List<Text> {
  eight_levels(moment)
    .map(cell => if moment.run == 0 { cell } else { "{(cell.to_float() else 0.0) + 39.0}" })
}

pub fn pulses_m() -> Text { pulse_text(drive_d().pulses()) }

// The curve in bands of 100 rpm, with the true offset set by hand.
pub fn open_m(noise: Str = noise_m()) -> BrowserTab {
  tab = open_with(noise, pulses_m())
  set_offset(tab)
  tab.type("Band width", "100")
  tab
}

// Pastes another drive's logs, and sets the true offset.
pub fn enter_drive(tab: BrowserTab, noise: Str) {
  go_to(tab, "logs")
  tab.paste("Noise log", noise)
  tab.paste("Pulse log", pulses_m())
  set_offset(tab)
}

// What the page says of a kept curve that booms where Rear does.
pub fn at_2350(finding: Str) -> Text { "At 2,350 rpm, where it boomed before, it's now {finding}." }
