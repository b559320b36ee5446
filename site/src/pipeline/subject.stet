// Whose a curve is, be it the kept one or the one that's shown. A log of one microphone gives it no
// name, and an older page saved a cabin average without its microphones' names.
pub type Subject =
  | only_microphone
  | microphone(name: Text)
  | cabin(names: List<Text>)
  | unnamed_cabin(count: Size)

// A cabin average of one is no different from that microphone.
pub fn Subject.names(self) -> List<Text>? {
  match self {
    :microphone(name) => [name]
    :cabin(names) => names
    :only_microphone | :unnamed_cabin(_) => none
  }
}

pub fn Subject.count(self) -> Size {
  match self {
    :only_microphone | :microphone(_) => 1
    :cabin(names) => names.size
    :unnamed_cabin(count) => count
  }
}
