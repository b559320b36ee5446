// What can stop the pipeline, and where to go to put it right.
import ./session { Stage }

// `blocks` is the first stage that has nothing to show.
pub table Obstacle | blocks: Stage | remedy: Stage | title: Str                   | advice: Str {
  no_pulses        | :pulses       | :logs         | "There are no pulses yet"    | "Paste the tachometer's log, with the time of one pulse on each line."
  no_speed         | :speed        | :logs         | "These pulses give no speed" | "There are too few of them, or the pulses per turn or the unit of time is wrong."
  no_noise         | :clocks       | :logs         | "There's no sound yet"       | "Paste the sound meter's log, with a time and a level on each line."
}
