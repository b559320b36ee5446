// Keeps the curve that's shown, or forgets the kept one.
import ../analysis
import ../keeping
import ../session

pub view KeepingControls() {
  // Keeping, forgetting and their Undo call nothing that changes the current drive.
  claim never uses session.adjust
  claim never uses session.set_offset
  claim never uses session.check_offset
  claim never uses session.choose
  claim never uses session.forget_choices
  claim never uses session.tick_microphone
  claim never uses session.show_curve
  claim never uses session.set_source
  claim never uses session.replace_project

  live refusal = find_refusal()

  <div class="keeping" role="group" aria-label="Before">
    <div class="row">
      <button
        id="keep"
        aria-describedby="keep-hint"
        disabled={@refusal is not none}
        on.click={keeping.keep(analysis.curve_to_keep())}
      >
        "Keep as before"
      </button>
      if keeping.kept is not none {
        <button
          class="ghost"
          on.click={
            keeping.forget()
            Window.focus("keep")
          }
        >
          "Forget before"
        </button>
      }
    </div>
    <small id="keep-hint">{@refusal else offer()}</small>
    if keeping.kept is some(kept) {
      <small>
        "“{kept.name()}” is kept."
        if kept.is_example { " It's from the made-up example." }
      </small>
    }
  </div>
}

fn find_refusal() -> Text? {
  if analysis.shown.points.all(point => point.average is none) {
    is_cabin = analysis.shown.is_overlaid() and not analysis.shown.points.is_empty()
    return "There's no {if is_cabin { "cabin average" } else { "curve" }} to keep yet."
  }

  if analysis.is_offset_unchecked {
    return "Check the clock offset or set it by hand first, since a kept curve can't be moved."
  }

  none
}

fn offer() -> Text {
  what = if analysis.shown.is_overlaid() { "the cabin average" } else { "this curve" }
  "Keeps {what}, to compare your next drive with."
}
