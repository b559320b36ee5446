// The page's state, and the ways to change it.
import widgets/toasts
import ./keeping
import ./saving
import ./pipeline/runs
import ./pipeline/sweeps { Sweep }
import ./pipeline/units { Offset }
import ./project { LogKind, Project, Settings, Source }
import ./selection { Showing }

pub table Stage | title: Str {
  logs          | "Logs"
  pulses        | "Pulses"
  speed         | "Speed"
  clocks        | "Clocks"
  runs          | "Runs"
  curve         | "Curve"
}

pub var project = saving.load() else Project.example()
pub var stage = Stage.curve
pub var is_saved = true

// What offer_typing_undo would bring back, while it's running.
var before_typing = Project {}

// The wait saves a slider's last value, and not each one on the way. The kept curve shares the
// browser's room with the project, so a change to either can make room for the other.
task keep_saved {
  restart on @project, keeping.kept

  await sleep(250ms)
  @is_saved = saving.save(@project)
  keeping.save_again()
}

pub fn show(next: Stage) { @stage = next }

pub fn adjust(change: fn(edit Settings)) {
  var settings = copy @project.settings
  change(edit settings)
  @project.set_settings(settings)
}

// None goes back to the estimate.
pub fn set_offset(offset: Offset?) { @project.set_offset(offset) }

pub fn check_offset() { @project.check_offset() }

pub fn choose(sweep: Sweep, is_accepted: Bool) {
  runs.choose(edit @project.choices, sweep, is_accepted)
}

pub fn forget_choices() { @project.choices.clear() }

pub fn tick_microphone(column: Int, is_ticked: Bool, count: Size) {
  @project.tick_microphone(column, is_ticked, count)
}

pub fn show_curve(showing: Showing) { @project.show(showing) }

// For a change to the whole of a log, which the field's own undo can't take back.
pub fn replace_source(kind: LogKind, source: Source) {
  before = copy @project
  if before.source(kind) == source { return }
  offer_typing_undo.stop()
  set_source(kind, source)
  if before.source(kind).is_own() {
    offer_undo(before, "The {kind.title.lower_ascii()} was changed.")
  }
}

// For a keystroke. The field's own undo brings back the text, but not the work that went with it.
pub fn type_in(kind: LogKind, source: Source) {
  if @project.has_work_on(kind) and @project.source(kind) != source {
    // If she has just lost the offset by typing in the other log, one Undo brings back both.
    is_sequel = offer_typing_undo.running
      and @project.needs_check()
      and @before_typing.source(kind) == @project.source(kind)
    if not is_sequel {
      @before_typing = @project
    } else if kind is :noise {
      @before_typing.selection = @project.selection
    } else {
      @before_typing.choices = @project.choices
    }

    offer_typing_undo(kind)
  }

  set_source(kind, source)
}

fn set_source(kind: LogKind, source: Source) {
  // An Undo that's still on offer would now throw this log away.
  if source.is_own() { offer_undo.stop() }

  (had_offset, had_choices) = (@project.own_offset is not none, not @project.choices.is_empty())
  had_check = @project.is_estimate_checked
  had_unticked = not @project.selection.unticked.is_empty()
  @project.set_source(kind, source)
  if had_offset and @project.own_offset is none {
    toasts.show("The log has changed, so the clock offset is estimated again.")
  }

  if had_check and @project.needs_check() {
    toasts.show("The log has changed, so the clock offset needs checking again.")
  }

  if had_choices and @project.choices.is_empty() {
    toasts.show("The pulse log has changed, so its runs are judged afresh.")
  }

  if had_unticked and @project.selection.unticked.is_empty() {
    toasts.show("The noise log has changed, so every microphone is ticked again.")
  }
}

pub fn swap_logs() {
  offer_typing_undo.stop()
  (noise, pulses) = (copy @project.noise, copy @project.pulses)
  set_source(:noise, pulses)
  set_source(:pulses, noise)
}

pub fn start_afresh() {
  replace_project(Project { settings: @project.settings }, "The logs were cleared.")
  @stage = :logs
}

pub fn load_example() {
  replace_project(Project.example(), "Your logs were replaced by the example.")
  @stage = :curve
}

// If this loses a log of the engineer's own, she's told, and can undo it.
fn replace_project(next: Project, notice: Text) {
  offer_typing_undo.stop()
  before = replace(edit @project, next)
  if before.has_own_log() { offer_undo(before, notice) }
}

action offer_undo(before: Project, notice: Text) {
  restart if running

  if await toasts.show_with_button(notice, "Undo") {
    offer_typing_undo.stop()
    @project = before
  }
}

action offer_typing_undo(kind: LogKind) {
  restart if running

  if await toasts.show_with_button("You typed in the {kind.title.lower_ascii()}.", "Undo") {
    @project.undo_typing(@before_typing)
  }
}
