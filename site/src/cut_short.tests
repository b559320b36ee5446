// A pulse log that's too coarse or too patchy ends runs early, and the page has to say so.
import test_tabs { BrowserTab }
import ./drives { Drive, drive_d, logged }
import ./pipeline/units { Time }
import ./rig { exported, go_to, open_drive_d, status, warnings }

with test_tabs

const caution = "The pulse log may have cut runs short"

// The last `missing` of its teeth give no pulse. `tick` is in microseconds.
data Wheel { teeth: Int, missing: Int = 0, tick: Int }

fn Wheel.record(self, drive: Drive) -> List<Time> {
  var times = List<Time>()
  for index, time in drive.pulse_seconds(@teeth) {
    if index % @teeth < @teeth - @missing { times.push(logged(time, @tick)) }
  }

  times
}

// Whether the Pulses stage says it, whether the Curve stage does, and whether the picture does.
fn cautions(tab: BrowserTab) -> List<Bool> {
  shown = ["pulses", "curve"].map(stage => {
    go_to(tab, stage)
    warnings(tab).any(warning => warning.contains(caution))
  })

  shown + [exported(tab, "Save picture").contains(caution)]
}

test "a wheel that's timed too coarsely for its teeth is warned of" {
  set_time_limit(180s)
  wheel = each(Wheel { teeth: 60, missing: 2, tick: 100 }, Wheel { teeth: 12, tick: 1000 })
  expect cautions(open_drive_d(wheel.record(drive_d()), wheel.teeth)) == [true, true, true]
}

test "one that's timed finely enough isn't, and gives the boom" {
  set_time_limit(180s)
  wheel = each(
    Wheel { teeth: 60, missing: 2, tick: 10 },
    Wheel { teeth: 60, tick: 100 },
    Wheel { teeth: 4, tick: 1000 },
  )
  tab = open_drive_d(wheel.record(drive_d()), wheel.teeth)
  expect cautions(tab) == [false, false, false] and status(tab, "curve") == "Boom at 1,825 rpm"
}
