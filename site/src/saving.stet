// Keeps the project through a reload. It's kept for one tab only, so two tabs can show two drives,
// and a prototype's data doesn't linger on a shared machine.
import json
import ./project { Project }

const key = "project"

pub fn load() -> Project? { json.try_decode<Project>(try Storage.get(:session, key)) }

// Returns false if there's no room. The older project is then removed, since it would otherwise
// come back after a reload as if it were this one.
pub fn save(project: Project) -> Bool {
  if Storage.set(:session, key, json.encode(project)) { return true }
  _ = Storage.set(:session, key, none)
  false
}
