// The kept curve, which the page calls "before". It's no part of the project, so that nothing which
// changes, replaces or restores the project can reach it.
import widgets/toasts
import ./pipeline/kept { KeptCurve }
import ./saving

// Whatever needs to know if there is one asks this.
pub var kept = saving.load_kept()

pub var is_saved = true

pub fn keep(take next: KeptCurve) {
  // A double click mustn't cost her the Undo of its first click.
  if @kept == next { return }
  change_to(next, "The curve that was kept as before was replaced.")
}

pub fn forget() {
  change_to(none, "The curve that was kept as before was forgotten.")
}

// Smaller logs may have made room for it.
pub fn save_again() {
  if not @is_saved { @is_saved = saving.save_kept(@kept) }
}

fn change_to(take next: KeptCurve?, notice: Text) {
  // An Undo that's still on offer would now throw this curve away.
  offer_undo.stop()
  if @kept is some(replaced) { offer_undo(replaced, notice) }
  set_kept(next)
}

fn set_kept(take next: KeptCurve?) {
  @kept = next
  @is_saved = saving.save_kept(@kept)
}

action offer_undo(replaced: KeptCurve, notice: Text) {
  restart if running

  if await toasts.show_with_button(notice, "Undo") { set_kept(replaced) }
}
