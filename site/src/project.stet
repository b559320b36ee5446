// Everything that the engineer has pasted or chosen. All the rest is worked out from this.
import json { Json }
import ./example
import ./pipeline/bands { Width }
import ./pipeline/logs { TimeUnit }
import ./pipeline/peaks { LeastProminence }
import ./pipeline/runs { Choice, Tolerance }
import ./pipeline/speed { WindowMillis }
import ./pipeline/sweeps { LeastRise }
import ./pipeline/turns { PulsesPerTurn }
import ./pipeline/units { Offset }
import ./selection { Selection, Showing }

pub table LogKind | title: Str {
  noise           | "Noise log"
  pulses          | "Pulse log"
}

pub type Cylinders = Int where 1 <= it <= 16

pub data Source { text: Text = "", unit: TimeUnit = :seconds }

pub data Settings {
  pulses_per_turn: PulsesPerTurn = example.pulses_per_turn,
  window: WindowMillis = 200,
  least_rise: LeastRise = 1000,
  tolerance: Tolerance = 25,
  band_width: Width = 50,
  least_prominence: LeastProminence = 2.0,
  cylinders: Cylinders = 4,
}

pub Settings is Json {
  version = 2

  fn upgrade(take old: SettingsV1) -> Settings {
    Settings {
      pulses_per_turn: PulsesPerTurn(old.pulses_per_turn),
      window: old.window,
      least_rise: old.least_rise,
      tolerance: old.tolerance,
      band_width: old.band_width,
      least_prominence: old.least_prominence,
      cylinders: old.cylinders,
    }
  }
}

// The settings as they were saved while the pulses per turn had to be whole.
data SettingsV1 {
  pulses_per_turn: WholePulsesPerTurn = 2,
  window: WindowMillis = 200,
  least_rise: LeastRise = 1000,
  tolerance: Tolerance = 25,
  band_width: Width = 50,
  least_prominence: LeastProminence = 2.0,
  cylinders: Cylinders = 4,
}

type WholePulsesPerTurn = Int where 1 <= it <= 3600

pub SettingsV1 is Json

pub data Project {
  noise: Source = Source {},
  pulses: Source = Source {},
  settings: Settings = Settings {},
  // In microseconds. It's none while the page's estimate is used.
  own_offset: Offset? = none,
  // She has seen that the clocks line up at the estimate, for these logs and pulses per turn.
  is_estimate_checked: Bool = false,
  choices: List<Choice> = [],
  selection: Selection = Selection {},
}

pub Project is Json {
  is_saved = true
  version = 2

  // An offset that's out of range gives way to the estimate, so that the logs aren't lost with it.
  fn upgrade(take old: ProjectV1) -> Project {
    ProjectV1 { noise, pulses, settings, own_offset, choices } = take old
    offset = if own_offset is some(micros) { Offset.of(micros) } else { none }
    Project { noise, pulses, settings, own_offset: offset, choices }
  }
}

// A project as it was saved while the offset had no limit.
data ProjectV1 {
  noise: Source = Source {},
  pulses: Source = Source {},
  settings: Settings = Settings {},
  own_offset: Int? = none,
  choices: List<Choice> = [],
}

pub ProjectV1 is Json

pub fn Project.example() -> Project {
  Project {
    noise: Source { text: example.noise_log() },
    pulses: Source { text: example.pulse_log() },
    is_estimate_checked: true,
  }
}

pub fn Source.is_example(self) -> Bool { @text.starts_with(example.remark) }

pub fn Source.is_own(self) -> Bool { not @text.is_empty() and not @is_example() }

pub fn Project.uses_example(self) -> Bool { @noise.is_example() or @pulses.is_example() }

pub fn Project.has_own_log(self) -> Bool { @noise.is_own() or @pulses.is_own() }

pub fn Project.source(self, kind: LogKind) -> read Source {
  if kind is :noise { @noise } else { @pulses }
}

// The logs can't always settle the offset, so an estimate may be far out however well it fits.
pub fn Project.needs_check(self) -> Bool { @own_offset is none and not @is_estimate_checked }

pub fn Project.check_offset(edit self) {
  claim not @needs_check()

  // It changes nothing else, so it can't move the offset.
  claim identical(self, Project { ..old self, is_estimate_checked: @is_estimate_checked })

  @is_estimate_checked = true
}

// None goes back to the estimate.
pub fn Project.set_offset(edit self, offset: Offset?) {
  claim @own_offset == offset
  claim @needs_check()
    == (offset is none and (old @own_offset is not none or (old self).needs_check()))

  if @own_offset == offset { return }
  (@own_offset, @is_estimate_checked) = (offset, false)
}

// Of the settings, only the pulses per turn can move the estimate.
pub fn Project.set_settings(edit self, settings: Settings) {
  spec is_same = settings.pulses_per_turn == old @settings.pulses_per_turn
  claim identical(self, Project {
    ..old self,
    settings,
    is_estimate_checked: is_same and old @is_estimate_checked,
  })

  if settings.pulses_per_turn != @settings.pulses_per_turn { @is_estimate_checked = false }
  @settings = settings
}

// `count` is how many microphones the noise log has.
pub fn Project.tick_microphone(edit self, column: Int, is_ticked: Bool, count: Size) {
  // It can't touch the offset, its check or her choice of runs, and nor can Show.
  claim identical(self, Project { ..old self, selection: @selection })

  @selection.tick(column, is_ticked, count)
}

pub fn Project.show(edit self, showing: Showing) {
  claim identical(self, Project { ..old self, selection: @selection })

  @selection.show(showing)
}

// Whether a change to this log would drop an offset, a check, or a choice of runs or microphones.
pub fn Project.has_work_on(self, kind: LogKind) -> Bool {
  has_choice = if kind is :noise {
    not @selection.unticked.is_empty()
  } else {
    not @choices.is_empty()
  }

  has_choice or not @needs_check()
}

// An offset or a check describes one pair of logs, a choice describes a run in one pulse log, and
// the selection describes the columns of one noise log. None may be carried over to another
// recording, where it would quietly give a wrong curve.
pub fn Project.set_source(edit self, kind: LogKind, source: Source) {
  claim @source(kind) == source
  claim if (old self).source(kind) != source {
    @needs_check() and if kind is :noise { @selection == Selection {} } else { @choices.is_empty() }
  }

  // Nothing else of hers is lost.
  claim identical(@settings, old @settings)
  claim if kind is :noise {
    @pulses == old @pulses and @choices == old @choices
  } else {
    @noise == old @noise and @selection == old @selection
  }

  claim (old self).has_work_on(kind) or identical(self, Project {
    ..old self,
    noise: @noise,
    pulses: @pulses,
    selection: Selection { ..old @selection, showing: @selection.showing },
  })

  if @source(kind) == source { return }
  (@own_offset, @is_estimate_checked) = (none, false)
  match kind {
    :noise => (@noise, @selection) = (source, Selection {})
    :pulses => (@pulses, @choices) = (source, [])
  }
}

// Both logs go back together, since an offset is only right for the pair. The settings stay.
pub fn Project.undo_typing(edit self, before: Project) {
  claim @noise == before.noise and @pulses == before.pulses
  claim @own_offset == before.own_offset and @choices == before.choices
  claim @selection == before.selection
  claim identical(@settings, old @settings)
  claim @is_estimate_checked
    == (before.is_estimate_checked and @settings.pulses_per_turn == before.settings.pulses_per_turn)

  settings = replace(edit self, before).settings
  @set_settings(settings)
}
