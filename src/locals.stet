// A machine's routes for files, which go by their local paths.
import error
import json { Json }
import server/attachments { File }
import server/http { Request, SignedIn }
import server/rules
import server/verbs { Verbs }
import ./access
import ./conditions { Condition }
import ./downloads
import ./meaning
import ./names { Destination }
import ./paths { Local, Original }
import ./planner { Name }
import ./reach
import ./state { Machine, State, database }
import ./tree
import ./versions { Stamp }

pub fn add_routes(edit router: http.Router<Text>) {
  router.stream("GET /local", download)
  router.write("DELETE /local", remove)
  router.with(http.Options { max_body: tree.max_file_bytes, stream_body: true }, group => {
    group.write_stream("PUT /local", upload)
  })
}

data AtPath is http.Query { path: Local }

fn download(caller: SignedIn<Text>, edit out: http.Stream, request: Request, at: AtPath) {
  name = paths.last_name(at.path)
  downloads.send(request, edit out, name, state => file_named(state, caller.id, at.path))
}

pub fn file_named(state: State, machine_id: Str, local: Local) -> File {
  claim if succeeds {
    identical(state.tree.row(source(state, machine_id, local)), some(:file(result)))
  }

  claim every name: Name {
    if is_usable(state, machine_id, name) and name.local == local {
      succeeds == (state.tree.row(name.entry.path) is some(:file(_)))
    }
  }

  error.found(tree.file_at(state, source(state, machine_id, local)))
}

// Returns the original that a download or a removal is of.
fn source(state: State, machine_id: Str, local: Local) -> Text {
  claim if succeeds {
    state.machines.row(machine_id) is some(caller)
      and reach.covers(caller.folders, result)
      and state.names.row((machine_id, caller.dialect.limits.key(local))) is some(issued)
      and issued.entry.path == result
      and issued.entry.kind is :file
  }

  // A file's name is never refused while the file is in reach.
  claim every name: Name {
    if is_usable(state, machine_id, name) and name.local == local {
      succeeds and result == name.entry.path
    }
  }

  machine = access.machine(state, machine_id)
  name = names.find(state, machine_id, machine.dialect.limits, local) else fail error.not_found()
  if name.entry.kind is :folder or not reach.covers(machine.folders, name.entry.path) {
    fail error.not_found()
  }

  name.entry.path
}

// Whether this name was issued for a file that the machine can still reach.
spec fn is_usable(state: State, machine_id: Str, name: Name) -> Bool {
  state.is_valid()
    and names.is_issued(state, machine_id, name)
    and name.entry.kind is :file
    and state.machines.row(machine_id) is some(machine)
    and reach.covers(machine.folders, name.entry.path)
}

// Whether this name was issued, and the machine might take `local` for it.
spec fn is_spelling_of(state: State, machine_id: Str, local: Str, name: Name) -> Bool {
  limits = state.machines.row(machine_id)?.dialect.limits else return false
  state.is_valid()
    and names.is_issued(state, machine_id, name)
    and meaning.seen_as(limits, local) == meaning.seen_as(limits, name.local)
}

type NoPurge = Bool where not it, "is only for the owner"
data Removal is http.Query { path: Local, purge: NoPurge = false }

fn remove(caller: SignedIn<Text>, request: Request, at: Removal) -> http.Response {
  condition = Condition(request)
  database.write(request, caller, (state, tx) => {
    remove_named(edit state, tx.user_id, at.path, condition, access.stamp(tx))
    http.empty(204)
  })
}

pub fn remove_named(
  edit state: State,
  machine_id: Str,
  local: Local,
  condition: Condition,
  stamp: Stamp,
) {
  claim if succeeds {
    original = source(old state, machine_id, local)
    condition.holds(tree.file_at(old state, original))
      and tree.file_at(state, original) is none
      and tree.differs_only_at(old state, state, original)
  }

  original = source(state, machine_id, local)
  tree.remove(edit state, original, condition, stamp)
}

data Receipt is Json { original: Text, size: Int, sha256: Text }

fn upload(caller: SignedIn<Text>, edit out: http.Stream, request: Request, at: AtPath) {
  condition = Condition(request)
  intended = database.read(request, state => admit(state, caller.id, at.path, condition).original)
  attachments.receive(
    request,
    rules.caller(caller),
    database.upload_folder(),
    tree.max_file_bytes,
    edit out,
    database,
    (_, tx) => tx.user_id,
    (state, tx, file) => {
      status = tree.status_for_storing(state, intended)
      save(edit state, tx.user_id, at.path, intended, file, condition, access.stamp(tx))
      receipt = Receipt { original: intended, size: file.blob.size, sha256: file.sha256 }
      http.json_of(status, receipt)
    },
  )
}

// Returns where an upload may be saved. It's asked before the body is read, and again by `save`.
//
// An upload gets the first of these refusals that applies. `admit` gives:
// 1. not_a_machine
// 2. ambiguous_name, name_conflict or original_too_long, if the path leads to no one original
// 3. out_of_reach
// 4. illegal_name, for a new name with a short name's shape
// 5. the condition's refusal, or else not_in_manifest, if a new name leads to a path that's in use
//
// `save` goes on with:
// 6. name_conflict, if the path has come to lead elsewhere while the body was read
// 7. illegal_name or name_conflict, for each new name from the outermost in
// 8. the condition's refusal, and then is_a_folder, not_a_folder or over_quota
pub fn admit(state: State, machine_id: Str, local: Local, condition: Condition) -> Destination {
  // A file's name is never refused while the file is in reach.
  claim every name: Name {
    if is_usable(state, machine_id, name) and name.local == local {
      succeeds and result.original == name.entry.path and result.new_names.is_empty()
    }
  }

  claim every name: Name {
    if succeeds and is_spelling_of(state, machine_id, local, name) {
      name.entry.kind is :file and result.original == name.entry.path
    }
  }

  machine = access.machine(state, machine_id)
  destination = names.trace_back(state, machine_id, machine.dialect.limits, local)
  confirm_in_reach(machine, destination.original)
  names.confirm_no_short_names(machine.dialect, destination.new_names)
  confirm_replaces_nothing_unseen(state, destination, condition)
  destination
}

fn confirm_in_reach(machine: Machine, original: Str) {
  if not reach.covers(machine.folders, original) {
    fail error.new(403, "That's outside this machine's folders.", code: "out_of_reach")
  }
}

// A machine that has no name for an original has never been told of it, so it can't be sending a
// new version. If it said that it expected something else there, it gets the 412 that it asked for.
fn confirm_replaces_nothing_unseen(state: State, destination: Destination, condition: Condition) {
  if destination.new_names.is_empty() or not state.tree.has(destination.original) { return }
  condition.confirm(tree.file_at(state, destination.original))
  fail error.conflict("That path is in use. Ask for a new manifest.", code: "not_in_manifest")
}

// `intended` is where the local path led when the upload began. If it was a new name then, a
// manifest may since have issued it for another file.
fn save(
  edit state: State,
  machine_id: Str,
  local: Local,
  intended: Original,
  file: File,
  condition: Condition,
  stamp: Stamp,
) {
  claim if succeeds { identical(state.tree.row(intended), some(:file(file))) }
  claim if succeeds { condition.holds(tree.file_at(old state, intended)) }

  // An upload under an issued name, however it's spelled, goes to that name's original.
  claim every name: Name {
    if succeeds and is_spelling_of(old state, machine_id, local, name) {
      name.entry.kind is :file and name.entry.path == intended
    }
  }

  // No other name will replace a file.
  claim if succeeds and (old state).is_valid() and (old state).tree.row(intended) is not none {
    any name: Name { is_spelling_of(old state, machine_id, local, name) }
  }

  // No other file is added, changed or removed.
  claim every path: Text {
    if path != intended
        and ((old state).tree.row(path) is some(:file(_))
          or state.tree.row(path) is some(:file(_))) {
      identical(state.tree.row(path), (old state).tree.row(path))
    }
  }

  destination = admit(state, machine_id, local, condition)
  if destination.original != intended { fail names.name_conflict() }
  names.issue_all(edit state, machine_id, destination.new_names)
  tree.put(edit state, destination.original, file, condition, stamp)
}
