// Proves that what a machine is told doesn't depend on what's outside its folders. Nothing calls
// this code.
import ./conditions { Condition }
import ./locals
import ./manifest
import ./names
import ./paths { Local }
import ./planner { Name }
import ./reach
import ./state { Archived, Node, State }
import ./tree
import ./versions { Stamp }

// Adds, replaces or removes one file or folder, and its earlier versions.
pub data Change { path: Text, node: Node?, archived: Archived? }

type Outcome<T, E> = replied(T) | refused(E)

fn outcome<T, E>(ask: fn() -> T fails E) -> Outcome<T, E> {
  :replied(ask() catch refusal { return :refused(refusal) })
}

fn make_if_hidden(edit state: State, machine_id: Str, change: Change) {
  if state.machines.get(machine_id) is some(machine)
      and reach.covers(machine.folders, change.path) {
    return
  }

  if change.node is some(node) {
    state.tree.put(change.path, node)
  } else {
    state.tree.remove(change.path)
  }

  if change.archived is some(archived) {
    state.archive.put(change.path, archived)
  } else {
    state.archive.remove(change.path)
  }
}

pub fn download_keeps_secrets(
  edit state: State,
  machine_id: Str,
  local: Local,
  change: Change,
) -> ProofOnly<Bool> fails nothing {
  claim result

  before = outcome(() => locals.file_named(state, machine_id, local))
  make_if_hidden(edit state, machine_id, change)
  after = outcome(() => locals.file_named(state, machine_id, local))
  proof_only(identical(before, after))
}

pub fn destination_keeps_secrets(
  edit state: State,
  machine_id: Str,
  local: Local,
  condition: Condition,
  change: Change,
) -> ProofOnly<Bool> fails nothing {
  claim result

  before = outcome(() => locals.admit(state, machine_id, local, condition))
  make_if_hidden(edit state, machine_id, change)
  after = outcome(() => locals.admit(state, machine_id, local, condition))
  proof_only(identical(before, after))
}

pub fn removal_keeps_secrets(
  edit state: State,
  machine_id: Str,
  local: Local,
  condition: Condition,
  stamp: Stamp,
  change: Change,
) -> ProofOnly<Bool> fails nothing {
  claim result

  var unchanged = copy state

  // allow(lost-edit): only the reply is compared.
  before = outcome(() => locals.remove_named(edit unchanged, machine_id, local, condition, stamp))
  make_if_hidden(edit state, machine_id, change)
  prove if state.machines.row(machine_id) is some(machine) {
    every path: Text {
      if reach.covers(machine.folders, path) {
        identical(tree.file_at(old state, path), tree.file_at(state, path))
      }
    }
  }

  after = outcome(() => locals.remove_named(edit state, machine_id, local, condition, stamp))
  proof_only(identical(before, after))
}

pub fn manifest_keeps_secrets(edit state: State, machine_id: Str, change: Change) -> ProofOnly<Bool>
    fails nothing {
  claim result

  before = outcome(() => manifest.draft(state, machine_id))
  make_if_hidden(edit state, machine_id, change)
  after = outcome(() => manifest.draft(state, machine_id))

  // A draft reads the files in reach, the issued names and their removals. None of them changes.
  spec folders = state.machines.row(machine_id)?.folders else []
  spec files_before = tree.files_in(old state, folders)
  spec files_after = tree.files_in(state, folders)
  proof same_members_sorted(files_before, files_after, (a, b) => a.0 < b.0)

  spec issued = names.issued_to(state, machine_id)
  prove identical(names.issued_to(old state, machine_id), issued)
  proof removals_agree(old state, state, folders, issued)
  proof_only(identical(before, after))
}

// Two lists of removals agree if they do for each name.
proof fn removals_agree(one: State, other: State, folders: reach.Folders, issued: [Name]) {
  require every name: Name {
    identical(manifest.removal_of(one, folders, name), manifest.removal_of(other, folders, name))
  }

  claim identical(
    issued.filter_map(name => manifest.removal_of(one, folders, name)),
    issued.filter_map(name => manifest.removal_of(other, folders, name)),
  )

  if issued.size > 0 {
    removals_agree(one, other, folders, issued[..issued.size - 1])
  }
}
