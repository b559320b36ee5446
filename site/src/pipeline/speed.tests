import random
import ../helpers/drives { Drive, idle, smoothings }

fn measured(logged: [Time], per_turn: PulsesPerTurn = 1) -> Trace {
  measure(pulses.mend(logged), per_turn, 100)
}

// A trace with a reading at each whole second from 0. A speed of 0 stands for a lost reading.
pub fn trace_of(speeds: [Rpm]) -> Trace {
  var readings = List<Reading>()
  for second, rpm in speeds {
    follows_gap = second > 0 and speeds[second - 1] == 0
    if rpm > 0 {
      readings.push(Reading { time: second * 1_000_000, rpm, follows_gap })
    }
  }

  Trace { readings }
}

test "a pulse every 10 ms is 6,000 rpm, or 3,000 if there are two to a turn" {
  logged: List<Time> = List.filled_by(25, index => index * 10_000)
  expect measured(logged).readings
    == [Reading { time: 50_000, rpm: 6000 }, Reading { time: 150_000, rpm: 6000 }]
  expect measured(logged, per_turn: 2).readings.map(reading => reading.rpm) == [3000, 3000]
}

test "unevenly spaced teeth don't ripple the speed" {
  logged: List<Time> = List.filled_by(200, index => index * 7000 + [0, 600, -300][index % 3])
  readings = measured(logged, per_turn: 3).readings
  expect readings.size == 13 and readings.all(reading => reading.rpm == 2857)
}

test "with a half, a reading spans pairs of turns, so uneven pulses still cancel out" {
  logged: List<Time> = List.filled_by(200, index => index * 7000 + [0, 600, -300][index % 3])
  readings = measured(logged, per_turn: 1.5).readings
  expect readings.size == 13 and readings.all(reading => reading.rpm == 5714)
}

test "no window reaches across a dropout, and the speed there is unknown" {
  logged: List<Time> = List.filled_by(100, index => index * 10_000)
  trace = measured(logged.filter(time => not (250_000 < time < 600_000)))
  expect trace.readings.all(reading => reading.rpm == 6000)
  expect trace.readings.filter(it => it.follows_gap).map(it => it.time) == [650_000]
  expect trace.rpm_at(400_000) is none and trace.rpm_at(700_000) == 6000
}

expect measured([]).readings.is_empty()
expect measured(List.filled_by(2000, index => index * 100)).readings.is_empty()

// The claims say that each reading is right. This says that none is left out.
test "the readings follow a real climb from end to end, at every smoothing" (seed: u32) {
  var rng = random.new(seed)
  (duration, top) = (5.0 + 10.0 * rng.float(), 2000.0 + 6000.0 * rng.float())
  per_turn = PulsesPerTurn.units(5 + 5 * rng.below(12))
  mended = pulses.unmended(
    Drive { legs: [(duration, top)] }.pulse_seconds(per_turn).map(time => drives.logged(time))
  )
  for window in smoothings {
    readings = measure(mended, per_turn, window).readings

    // A window can run over by one cycle, and a turn takes 60 ms at idle.
    longest = F64(window + 60 * cycle_of(per_turn).turns) / 1000.0
    var previous = -longest / 2.0
    for reading in readings {
      time = units.seconds(reading.time)
      expect F64(reading.rpm).is_near(idle + (top - idle) * time / duration, 0.7)
      expect time - previous <= longest and not reading.follows_gap
      previous = time
    }

    expect duration - previous <= 1.5 * longest
  }
}

test "missed pulses leave a blind spot only if they leave 0.1 s untimed" {
  logged: List<Time> = List.filled_by(100, index => index * 25_000)
  expect measured(logged[..40] + logged[42..]).blind_spots == []
  expect measured(logged[..40] + logged[43..]).blind_spots
    == [BlindSpot { from: 475_000, to: 1_575_000 }]
}

// At a steady speed nothing ends a trail, so it goes as far as it can.
test "a hole's trail reaches about 3 s, however slowly the shaft turns" {
  (gap, reach) = each((125_000, 3_000_000), (130_000, 3_120_000), (2_500_000, 3_300_000))
  logged: List<Time> = List.filled_by(100, index => index * gap)
  expect measured(logged[..50] + logged[51..]).trails
    == [Trail { from: logged[49] - reach, to: logged[51] + reach }]
}

test "the speed between two readings is on the line between them" {
  trace = trace_of([1000, 2000, 1600])
  expect trace.rpm_at(250_000) == 1250 and trace.rpm_at(1_500_000) == 1800
  expect trace.rpm_at(-1) is none and trace.rpm_at(2_000_000) is none
}

test "a moment is only rising once it's two steps clear of anything else" {
  trace = trace_of([900, 900, 1000, 1100, 1200, 1300, 1400, 1500, 1400])
  expect trace.rising_rpm_at(2_999_999) is none and trace.rising_rpm_at(3_000_000) == 1100
  expect trace.rising_rpm_at(4_999_999) == 1299 and trace.rising_rpm_at(5_000_000) is none
}
