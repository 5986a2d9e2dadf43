// The names that have been issued to machines.
import error
import ./limits { Dialect }
import ./planner { Name }
import ./state { State }

pub fn issued_to(state: State, machine_id: Str) -> List<Name> {
  state.names.all().under(machine_id).values()
}

// Saves a name, unless it's already saved. Fails with 409 if the name is taken, or its entry has
// another.
pub fn issue(edit state: State, machine_id: Str, dialect: Dialect, name: Name) {
  if not dialect.allows_in_folder(name.local) {
    fail error.new(422, "The path breaks this machine's limits.", code: "illegal_name")
  }

  key = (copy machine_id, dialect.limits.key(name.local))
  if state.names.get(key) == name { return }
  if state.names.has(key) or state.names.has_conflict(key, name) {
    fail error.conflict(
      "That conflicts with an issued name. Ask for a new manifest.",
      code: "name_conflict",
    )
  }

  if not state.is_in_issued_folder(machine_id, dialect.limits, name) {
    panic("a folder is named before what's in it")
  }

  state.names.insert(key, name)
}
