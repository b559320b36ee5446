// Which of several microphones are ticked, and what the Curve stage shows. A microphone goes by its
// column, which counts from 0.

pub type Showing = all | cabin | microphone(column: Int)

pub data Selection { unticked: List<Int> = [], showing: Showing = :all }

pub fn Selection.is_ticked(self, column: Int) -> Bool { not @unticked.has(column) }

// Whether any other of `count` microphones is ticked.
pub fn Selection.can_untick(self, column: Int, count: Size) -> Bool {
  any other in 0..count { other != column and @is_ticked(other) }
}

pub fn Selection.tick(edit self, column: Int, is_ticked: Bool, count: Size) {
  spec is_last = every other in 0..count { other == column or old @unticked.has(other) }
  claim if is_ticked or not is_last { @is_ticked(column) == is_ticked } else { self == old self }
  claim every other: Int {
    other == column or @is_ticked(other) == (old self).is_ticked(other)
  }

  // Unticking the one that's shown goes back to all, and nothing else changes what's shown.
  spec hides_it = old @showing == :microphone(column) and not is_ticked and not is_last
  claim @showing == if hides_it { :all } else { old @showing }

  // She's never left with no microphone, or looking at one that's left out.
  claim if is_usable(old self, count) { is_usable(self, count) }

  if is_ticked {
    @unticked.retain(other => other != column)
  } else if @can_untick(column, count) {
    @unticked.push(column)
    if @showing == :microphone(column) { @showing = :all }
  }
}

pub fn Selection.show(edit self, showing: Showing) {
  claim @unticked == old @unticked
  claim if showing is :microphone(column) and @unticked.has(column) {
    @showing == old @showing
  } else {
    @showing == showing
  }

  if showing is not :microphone(column) or @is_ticked(column) { @showing = showing }
}

spec fn is_usable(selection: Selection, count: Size) -> Bool {
  any column in 0..count { selection.is_ticked(column) }
    and if selection.showing is :microphone(column) { selection.is_ticked(column) }
}
