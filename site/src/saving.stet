// Keeps the project and the "before" curve through a reload. They're kept for one tab only, so two
// tabs can show two drives, and a prototype's data doesn't linger on a shared machine.
import json
import ./pipeline/before { Before }
import ./project { Project }

const key = "project"
const before_key = "before"

pub fn load() -> Project? { json.try_decode<Project>(try Storage.get(:session, key)) }

pub fn save(project: Project) -> Bool { store(key, json.encode(project)) }

pub fn load_before() -> Before? {
  json.try_decode<Before>(try Storage.get(:session, before_key))
}

pub fn save_before(kept: Before?) -> Bool { store(before_key, kept.map(it => json.encode(it))) }

// Returns false if there's no room. The older text is then removed, since it would otherwise come
// back after a reload as if it were this one.
fn store(name: Str, text: Str?) -> Bool {
  if Storage.set(:session, name, text) { return true }
  _ = Storage.set(:session, name, none)
  false
}
