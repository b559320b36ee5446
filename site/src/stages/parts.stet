// The pieces that the stages' panels have in common.
import icons { Icon }
import ../analysis
import ../obstacles { Obstacle }
import ../pipeline/runs { Run }
import ../pipeline/turns { PulsesPerTurn }
import ../session
import ../wording

// The pulses per turn as they're typed. A Decimal would show 2 as "2.0".
type Halves = F64 where 0.5 <= it <= 3600.0 and it % 0.5 == 0.0

// A panel's heading, which gives the stage's finding, and a line about how it got there.
pub view Heading(title: Str, children: view()) {
  <hgroup class="finding">
    <h2>{title}</h2>
    <p>children()</p>
  </hgroup>
}

pub view Warning(children: view()) {
  <div class="caution" role="status">
    <Icon name={icons.triangle_alert}/>
    <div>children()</div>
  </div>
}

pub view Blocked(obstacle: Obstacle) {
  <div class="blocked">
    <h2>{obstacle.title}</h2>
    <p>{obstacle.advice}</p>
    <button on.click={session.show(obstacle.remedy)}>"Go to {obstacle.remedy.title}"</button>
  </div>
}

pub view PulsesPerTurnField() {
  live count: Halves = Halves(F64(session.project.settings.pulses_per_turn))

  <label>
    "Pulses per turn"
    <input
      inputmode="decimal"
      aria-label="Pulses per turn"
      aria-describedby="pulses-per-turn-range pulses-per-turn-teeth"
      value={@count}
      on.change={session.adjust(it => it.pulses_per_turn = exactly(value))}
    />
    <small id="pulses-per-turn-range">"0.5 to 3,600, in steps of 0.5"</small>
    <small id="pulses-per-turn-teeth">"Missing teeth count, so a 60-2 wheel has 60."</small>
  </label>
}

fn exactly(count: Halves) -> PulsesPerTurn { PulsesPerTurn.units((count * 10.0).to_int_clamped()) }

// A slider with its value written beside its name. Other attributes go to the input.
pub view Slider(label: Str, shown: Str, hint: Str, ...input) {
  <label class="slider">
    <span>{label}</span>
    <output>{shown}</output>
    <input type="range" aria-label={label} aria-valuetext={shown} .../>
    <small>{hint}</small>
  </label>
}

// Speaks up when the offset between the clocks is only a guess.
pub view OffsetWarning() {
  if analysis.is_offset_doubtful {
    <Warning>
      "The sound hardly follows the engine, so the offset between the clocks is only a guess. "
      "Check that the logs are of one drive, and enter the offset if you know it."
    </Warning>
  }
}

pub view UncheckedWarning() {
  if analysis.is_offset_unchecked {
    <Warning>
      "The clock offset hasn't been checked, and an estimate can be seconds out. "
      if analysis.offset_shift is some(shift) {
        "Each 0.1 s of error shifts the curve by up to {wording.whole(shift)} rpm. "
      }

      <button class="link" on.click={session.show(:clocks)}>"Check the clocks"</button>
    </Warning>
  }
}

// Why the pulse log may give a wrong curve.
pub view PulseWarnings() {
  if not analysis.jumps.is_empty() {
    <Warning>{wording.jumps(analysis.jumps).join(" ")}</Warning>
  }
  if analysis.miscount is some(found) { <Warning>{wording.miscount(found).join(" ")}</Warning> }
  if analysis.losses.may_cut_runs() {
    <Warning>
      "{wording.cut_short} It has {wording.losses(analysis.losses)}. Check the sensor, or log "
      "finer times."
    </Warning>
  }
}

// A run's number, in the color that it has on every chart.
pub view RunBadge(run: Run) {
  <span class="run-badge hue-of-{run.number % 8}" class.rejected={not run.is_accepted}>
    "{run.number}"
  </span>
}
