// Proves that what a machine is told doesn't depend on what's outside its folders. Nothing calls
// this code.
import ./conditions { Condition }
import ./locals
import ./manifest
import ./names
import ./paths { Local }
import ./reach
import ./state { Node, State }
import ./tree

// Adds, replaces or removes one file or folder.
pub data Change { path: Text, node: Node? }

type Outcome<T, E> = replied(T) | refused(E)

fn outcome<T, E>(ask: fn() -> T fails E) -> Outcome<T, E> {
  :replied(ask() catch refusal { return :refused(refusal) })
}

fn make_if_hidden(edit state: State, machine_id: Str, change: Change) {
  if state.machines.get(machine_id) is some(machine)
      and reach.covers(machine.folders, change.path) {
    return
  }

  if change.node is some(node) {
    state.tree.put(change.path, node)
  } else {
    state.tree.remove(change.path)
  }
}

pub fn download_keeps_secrets(
  edit state: State,
  machine_id: Str,
  local: Local,
  change: Change,
) -> ProofOnly<Bool> fails nothing {
  claim result

  before = outcome(() => locals.file_named(state, machine_id, local))
  make_if_hidden(edit state, machine_id, change)
  after = outcome(() => locals.file_named(state, machine_id, local))
  proof_only(identical(before, after))
}

pub fn destination_keeps_secrets(
  edit state: State,
  machine_id: Str,
  local: Local,
  condition: Condition,
  change: Change,
) -> ProofOnly<Bool> fails nothing {
  claim result

  before = outcome(() => locals.destination(state, machine_id, local, condition))
  make_if_hidden(edit state, machine_id, change)
  after = outcome(() => locals.destination(state, machine_id, local, condition))
  proof_only(identical(before, after))
}

pub fn manifest_keeps_secrets(edit state: State, machine_id: Str, change: Change) -> ProofOnly<Bool>
    fails nothing {
  claim result

  before = outcome(() => manifest.draft(state, machine_id))
  make_if_hidden(edit state, machine_id, change)
  after = outcome(() => manifest.draft(state, machine_id))
  prove if state.machines.row(machine_id) is some(machine) {
    identical(tree.rows_in(old state, machine.folders), tree.rows_in(state, machine.folders))
  }

  prove identical(names.issued_to(old state, machine_id), names.issued_to(state, machine_id))
  proof_only(identical(before, after))
}
