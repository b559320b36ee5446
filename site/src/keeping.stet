// The curve that's kept as "before". It's no part of the project, so that nothing which changes,
// replaces or restores the project can reach it.
import widgets/toasts
import ./pipeline/before { Before }
import ./saving

pub var kept = saving.load_before()
pub var is_saved = true

pub fn keep(take next: Before) {
  // A double click mustn't cost her the Undo of its first click.
  if @kept == next { return }
  change_to(next, "The curve that was kept as before was replaced.")
}

pub fn forget() {
  change_to(none, "The curve that was kept as before was forgotten.")
}

// Smaller logs may have made room for it.
pub fn save_again() {
  if not @is_saved { @is_saved = saving.save_before(@kept) }
}

fn change_to(take next: Before?, notice: Text) {
  // An Undo that's still on offer would now throw this curve away.
  offer_undo.stop()
  if @kept is some(earlier) { offer_undo(earlier, notice) }
  set_kept(next)
}

fn set_kept(take next: Before?) {
  @kept = next
  @is_saved = saving.save_before(@kept)
}

action offer_undo(earlier: Before, notice: Text) {
  restart if running

  if await toasts.show_with_button(notice, "Undo") { set_kept(earlier) }
}
