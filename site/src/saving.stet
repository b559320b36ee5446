// Saves the project and the kept curve through a reload. They're saved for one tab only, so two
// tabs can show two drives, and a prototype's data doesn't linger on a shared machine.
import json { Json }
import ./pipeline/kept { KeptCurve, Recording }
import ./project { Project }

const key = "project"
const kept_key = "before"

// The kept curve as it's stored. Older pages wrote no `cabin_names`, which is why they're apart
// from the subject here.
data SavedCurve {
  subject: SavedSubject,
  recordings: List<Recording>,
  is_example: Bool,
  cabin_names: List<Text> = [],
} where recordings.size > 0 and recordings.all(it => it.size == recordings[0].size)

SavedCurve is Json { is_saved = true }

type SavedSubject = only_microphone | microphone(name: Text) | cabin

pub fn load() -> Project? { json.try_decode<Project>(try Storage.get(:session, key)) }

pub fn save(project: Project) -> Bool { store(key, json.encode(project)) }

pub fn load_kept() -> KeptCurve? { decode_kept(try Storage.get(:session, kept_key)) }

pub fn save_kept(kept: KeptCurve?) -> Bool { store(kept_key, kept.map(encode_kept)) }

pub fn decode_kept(text: Str) -> KeptCurve? {
  SavedCurve { subject, recordings, is_example, cabin_names } =
    take try json.try_decode<SavedCurve>(text)
  KeptCurve {
    subject: match subject {
      :only_microphone => :only_microphone
      :microphone(name) => :microphone(name)
      :cabin if cabin_names.is_empty() => :unnamed_cabin(recordings.size)
      :cabin => :cabin(cabin_names)
    },
    recordings,
    is_example,
  }
}

pub fn encode_kept(kept: KeptCurve) -> Text {
  json.encode(SavedCurve {
    subject: match kept.subject {
      :only_microphone => :only_microphone
      :microphone(name) => :microphone(name)
      :cabin(_) | :unnamed_cabin(_) => :cabin
    },
    recordings: kept.recordings,
    is_example: kept.is_example,
    cabin_names: if kept.subject is :cabin(names) { names } else { [] },
  })
}

// Returns false if there's no room. The older text is then removed, since it would otherwise come
// back after a reload as if it were this one.
fn store(name: Str, text: Str?) -> Bool {
  if Storage.set(:session, name, text) { return true }
  _ = Storage.set(:session, name, none)
  false
}
