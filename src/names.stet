// The names that have been issued to machines.
import error
import ./access
import ./limits { Dialect, Limits }
import ./meaning
import ./paths { Local, Original }
import ./planner { Entry, Kind, Name }
import ./state { NameKey, State }

pub fn issued_to(state: State, machine_id: Str) -> List<Name> {
  claim every name: Name { result.has(name) == is_issued(state, machine_id, name) }

  state.names.all().under(machine_id).values()
}

pub spec fn is_issued(state: State, machine_id: Str, name: Name) -> Bool {
  any key: NameKey { key.0 == machine_id and state.names.row(key) == name }
}

pub fn issue_all(edit state: State, machine_id: Str, names: [Name]) {
  claim if succeeds {
    every name in names { is_issued(state, machine_id, name) }
  }

  dialect = access.machine(state, machine_id).dialect
  for done, name in names {
    invariant adds_sound_names(old state, state)
    invariant every i in 0..done { is_issued(state, machine_id, names[i]) }

    issue(edit state, machine_id, dialect, name)
  }
}

spec fn adds_sound_names(before: State, after: State) -> Bool {
  every key: NameKey {
    identical(after.names.row(key), before.names.row(key))
      or (before.names.row(key) is none
        and after.names.row(key) is some(name)
        and after.is_sound(key, name))
  }
}

// Saves a name, unless it's already saved. Fails with 409 if the name is taken, or its entry has
// another.
fn issue(edit state: State, machine_id: Str, dialect: Dialect, name: Name) {
  claim if succeeds { is_issued(state, machine_id, name) }

  if not dialect.allows_in_folder(name.local) { fail illegal_name() }

  key = (copy machine_id, dialect.limits.key(name.local))
  if state.names.get(key) == name { return }
  if state.names.has(key) or state.names.has_conflict(key, name) { fail name_conflict() }

  if not state.is_in_issued_folder(machine_id, dialect.limits, name) {
    panic("a folder is named before what's in it")
  }

  state.names.insert(key, name)
}

// `issue` judges every rule of legality. This one is judged ahead of it too, because such a name
// gets 422 even if an original has that path, where any other illegal name gets 409.
pub fn confirm_no_short_names(dialect: Dialect, names: [Name]) {
  if names.any(name => dialect.may_be_short_name(paths.last_name(name.local))) {
    fail illegal_name()
  }
}

// Finds the issued name that a local path spells. Fails with 409 if there's one that only some file
// systems would take it for, since a guess could lead to the wrong original.
pub fn find(state: State, machine_id: Str, limits: Limits, local: Str) -> Name? {
  name = try state.names.get((machine_id, limits.key(local)))
  if not limits.surely_equal(name.local, local) {
    fail error.conflict("That's too like an issued name.", code: "ambiguous_name")
  }

  name
}

// The original that an upload belongs in, and the names that have to be issued for it, from the
// outermost in.
pub data Destination { original: Original, new_names: List<Name> }

// Whatever the machine has made itself keeps its local name in the original tree.
pub fn trace_back(state: State, machine_id: Str, limits: Limits, local: Local) -> Destination {
  claim if succeeds and result.new_names.is_empty() {
    any key: NameKey {
      key.0 == machine_id
        and key.1 == meaning.seen_as(limits, local)
        and state.names.row(key) is not none
    }
  }

  if find(state, machine_id, limits, local) is some(issued) {
    if issued.entry.kind is :folder { fail name_conflict() }
    return Destination { original: issued.entry.path, new_names: [] }
  }

  // The file is new, though some of its folders may have names.
  var at = Name { entry: Entry { path: "", kind: :folder }, local: "" }, new_names = List<Name>()
  parts = local.split('/').list()
  for index, part in parts {
    invariant index < parts.size or not new_names.is_empty()

    kind: Kind = if index == parts.size - 1 { :file } else { :folder }
    next = paths.join(at.local, part)
    if find(state, machine_id, limits, next) is some(issued) {
      if kind is :file or issued.entry.kind is :file { fail name_conflict() }
      at = issued
    } else {
      path = Original.of(paths.join(at.entry.path, part)) else fail error.new(
        422,
        "The original's path would be too long.",
        code: "original_too_long",
      )

      at = Name { entry: Entry { path, kind }, local: next }
      new_names.push(at)
    }
  }

  Destination { original: at.entry.path, new_names }
}

fn illegal_name() -> error.Error {
  error.new(422, "The path breaks this machine's limits.", code: "illegal_name")
}

pub fn name_conflict() -> error.Error {
  error.conflict("That conflicts with an issued name.", code: "name_conflict")
}
