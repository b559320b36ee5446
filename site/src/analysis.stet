// The pipeline, with a live value for each stage's result. Each input is picked out of the project
// by a live value of its own, so that a change only runs the stages that come after it.
import ./keeping
import ./obstacles { Obstacle }
import ./pipeline/bands
import ./pipeline/cabin { Seat }
import ./pipeline/clocks
import ./pipeline/curve { Point }
import ./pipeline/jumps { find_jumps }
import ./pipeline/kept { Compared, KeptCurve, compare, record, widen }
import ./pipeline/logs
import ./pipeline/losses { count_losses }
import ./pipeline/noise { read_noise }
import ./pipeline/peaks { find_peaks }
import ./pipeline/pulses
import ./pipeline/runs { Run, assess, heard_by, rate }
import ./pipeline/shown { ShownCurve, of_all, of_cabin, of_only_microphone, of_seat }
import ./pipeline/slowdowns { find_slowdowns }
import ./pipeline/speed
import ./pipeline/sweeps { cut }
import ./pipeline/teeth { find_miscount }
import ./pipeline/turns { cycle_of }
import ./pipeline/units { Offset }
import ./session

live noise_source = session.project.noise
live pulse_source = session.project.pulses
live pulses_per_turn = session.project.settings.pulses_per_turn
live window = session.project.settings.window
live own_offset = session.project.own_offset
live least_rise = session.project.settings.least_rise
live tolerance = session.project.settings.tolerance
live choices = session.project.choices
live band_width = session.project.settings.band_width
live least_prominence = session.project.settings.least_prominence
live unticked = session.project.selection.unticked
pub live showing = session.project.selection.showing

pub live noise_log = read_noise(@noise_source.text, @noise_source.unit)
pub live pulse_log = logs.read_pulses(@pulse_source.text, @pulse_source.unit)
pub live mended = pulses.mend(@pulse_log.rows)
pub live losses = count_losses(@pulse_log.rows, @mended.repairs)
pub live jumps = find_jumps(@pulse_log.rows, @mended, cycle_of(@pulses_per_turn))
pub live miscount = find_miscount(@pulse_log.rows, @mended.repairs, @pulses_per_turn)
pub live trace = speed.measure(@mended, @pulses_per_turn, @window)
live slowdowns = find_slowdowns(@mended, @pulses_per_turn)
pub live estimate = clocks.estimate(@mended, @pulses_per_turn, @noise_log.rows)
pub live offset: Offset = @own_offset else @estimate?.offset else 0
pub live sweeps = cut(@trace, @least_rise)
pub live runs = assess(@trace, @slowdowns, @sweeps, @noise_log.rows, @offset, @tolerance, @choices)
pub live accepted = @runs.filter(run => run.is_accepted)

// A log of one microphone has no seats.
live heard = @noise_log.microphones.map(it => heard_by(@runs, @trace, @slowdowns, it.rows, @offset))

pub live every_seat = List.filled_by(@heard.size, column => Seat {
  column,
  name: @noise_log.microphones[column].name,
  points: curve_of(@heard[column]),
})

// These needn't be found again when she ticks a microphone or changes Show.
live peaks_by_column = @every_seat.map(seat => find_peaks(seat.points, @least_prominence))

// Only the ticked ones, as in all that follows.
pub live seats = @every_seat.filter(seat => not @unticked.has(seat.column))

pub live cabin_bands =
  cabin.overlay(@seats.map(seat => seat.points), @accepted.map(run => run.number), @band_width)

pub live shown = choose_shown()
pub live peaks = @shown.peaks(@least_prominence, @peaks_by_column)

// The kept curve, in the same bands. A kept cabin average can have none, if they're too narrow for
// its microphones to share one.
pub live kept_points = keeping.kept?.curve(@band_width) else []

pub live charted_points = widen(@shown.points, @kept_points, @band_width)

pub live comparison = keeping.kept.map(
  kept => compare(
    Compared { subject: @shown.subject, points: @shown.points },
    Compared { subject: kept.subject, points: @kept_points },
    @least_prominence,
  )
)

pub live old_boom = if @comparison is some(:alike(boom)) { boom } else { none }

pub live fit = @estimate?.fit_at(@noise_log.rows, @offset) else 0.0
pub live is_offset_unchecked = session.project.needs_check()
pub live is_offset_doubtful = @is_offset_unchecked and @fit < clocks.trusted_fit

// How many rpm an error of 0.1 s in the offset moves the quickest run's samples.
pub live offset_shift = @sweeps.map(rate).max().map(quickest => F64(quickest) / 10.0)

pub live offset_origin = if @own_offset is not none {
  "set by hand"
} else if not @is_offset_unchecked {
  "checked"
} else if @is_offset_doubtful {
  "a guess"
} else {
  "estimated"
}

// Neither log can be read where it is, but both could be in the other's place.
pub live are_logs_swapped = @noise_log.rows.is_empty()
  and @pulse_log.rows.is_empty()
  and not read_noise(@pulse_source.text, @pulse_source.unit).rows.is_empty()
  and not logs.read_pulses(@noise_source.text, @noise_source.unit).rows.is_empty()

pub live slowest_rpm = @trace.readings.map(reading => Int(reading.rpm)).min()
pub live fastest_rpm = @trace.readings.map(reading => Int(reading.rpm)).max()

// The first thing that stands between the logs and a curve.
pub live obstacle = find_obstacle()

// The curve that's shown, in the form in which it's kept.
pub fn curve_to_keep() -> KeptCurve {
  // The runs' own samples are those of a log's only microphone.
  recordings = @shown.columns.map(column => if @heard.is_empty() {
    record(@runs)
  } else {
    record(@heard[column])
  })

  KeptCurve { subject: @shown.subject, recordings, is_example: session.project.uses_example() }
}

fn choose_shown() -> ShownCurve {
  if @every_seat.is_empty() { return of_only_microphone(curve_of(@runs)) }
  match @showing {
    :all => of_all(@seats, @cabin_bands)
    :cabin => of_cabin(@seats, @cabin_bands)

    // Only a damaged save can show a microphone that isn't there, and that has no curve.
    :microphone(column) =>
      @seats.first_where(seat => seat.column == column).map(of_seat) else of_all([], [])
  }
}

fn curve_of(sampled: [Run]) -> List<Point> {
  bands.sort_into_bands(sampled, @band_width).map(curve.average_band)
}

fn find_obstacle() -> Obstacle? {
  if @pulse_log.rows.is_empty() { return :no_pulses }
  if @trace.readings.size < 2 { return :no_speed }
  if @noise_log.rows.is_empty() { return :no_noise }
  if @runs.is_empty() { return :no_sweeps }
  if @runs.all(run => run.samples.is_empty()) { return :no_samples }
  none
}
