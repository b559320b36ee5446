// The pieces that the stages' panels have in common.
import icons { Icon }
import ../obstacles { Obstacle }
import ../pipeline/runs { Run }
import ../pipeline/turns { PulsesPerTurn }
import ../session
import ../warnings { Warning }

// The pulses per turn as they're typed. A Decimal would show 2 as "2.0".
type Halves = F64 where 0.5 <= it <= 3600.0 and it % 0.5 == 0.0

// A panel's heading, which gives the stage's finding, and a line about how it got there.
pub view Heading(title: Str, children: view()) {
  <hgroup class="finding">
    <h2>{title}</h2>
    <p>children()</p>
  </hgroup>
}

// `children` end each one. They're for a button that does more than a Link can.
pub view Warnings(given: [Warning], children: view()) {
  for index, warning in given key index {
    <div class="caution" role="status">
      <Icon name={icons.triangle_alert}/>
      <div>
        {warning.sentences.join(" ")}
        if warning.link is some(link) {
          " "
          <button class="link" on.click={session.show(link.stage)}>{link.label}</button>
        }

        children()
      </div>
    </div>
  }
}

pub view Blocked(obstacle: Obstacle) {
  <div class="blocked">
    <h2>{obstacle.title}</h2>
    <p>{obstacle.advice}</p>
    <button on.click={session.show(obstacle.remedy)}>"Go to {obstacle.remedy.title}"</button>
  </div>
}

pub view PulsesPerTurnField() {
  live count: Halves = Halves(F64(session.project.settings.pulses_per_turn))

  <label>
    "Pulses per turn"
    <input
      inputmode="decimal"
      aria-label="Pulses per turn"
      aria-describedby="pulses-per-turn-range pulses-per-turn-teeth"
      value={@count}
      on.change={session.adjust(it => it.pulses_per_turn = exactly(value))}
    />
    <small id="pulses-per-turn-range">"0.5 to 3,600, in steps of 0.5"</small>
    <small id="pulses-per-turn-teeth">"Missing teeth count, so a 60-2 wheel has 60."</small>
  </label>
}

fn exactly(count: Halves) -> PulsesPerTurn { PulsesPerTurn.units((count * 10.0).to_int_clamped()) }

// A slider with its value written beside its name. Other attributes go to the input.
pub view Slider(label: Str, shown: Str, hint: Str, ...input) {
  <label class="slider">
    <span>{label}</span>
    <output>{shown}</output>
    <input type="range" aria-label={label} aria-valuetext={shown} .../>
    <small>{hint}</small>
  </label>
}

// A run's number, in the color that it has on every chart.
pub view RunBadge(run: Run) {
  <span class="run-badge hue-of-{run.number % 8}" class.rejected={not run.is_accepted}>
    "{run.number}"
  </span>
}
