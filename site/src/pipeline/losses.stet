// Counts the signs that a pulse log is too patchy or too coarsely timed to follow the engine.
import ./pulses { Repair }
import ./units { Time }

// A sound log can have this many of each.
const most_losses = 10

// `repeats` counts the pulses that have the same time as the one before.
pub data Losses { dropouts: Int, repeats: Int }

pub fn count_losses(logged: [Time], repairs: [Repair]) -> Losses {
  claim result.dropouts == repairs.count(repair => repair.fault is :dropout)
  claim result.repeats == range_list(1, logged.size).count(at => logged[at] == logged[at - 1])

  var repeats = 0
  for index in 1..logged.size {
    if logged[index] == logged[index - 1] { repeats += 1 }
  }

  Losses { dropouts: repairs.count(repair => repair.fault is :dropout), repeats }
}

pub fn Losses.may_cut_runs(self) -> Bool { max(@dropouts, @repeats) > most_losses }
