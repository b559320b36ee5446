// What can stop the pipeline, and where to go to put it right.
import ./session { Stage }

// `blocks` is the first stage whose panel gives way to it. That's never a stage whose own settings
// can cause it, since they couldn't then be put back.
pub table Obstacle | blocks: Stage | remedy: Stage | title: Str                      | advice: Str {
  no_pulses        | :pulses       | :logs         | "There are no pulses yet"       | "Paste the tachometer's log, with the time of one pulse on each line."
  no_speed         | :clocks       | :logs         | "These pulses give no speed"    | "There are too few of them in a row for the Speed stage's smoothing, or the pulses per turn or the unit of time is wrong."
  no_noise         | :clocks       | :logs         | "There's no sound yet"          | "Paste the sound meter's log, with a time and a level on each line."
  no_sweeps        | :curve        | :runs         | "No rising sweep was found"     | "The speed never climbs far enough in one go."
  no_samples       | :curve        | :clocks       | "No sound falls within a sweep" | "The offset between the clocks may be wrong, or the speed too jagged to be sure that it's rising."
}
