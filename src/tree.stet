// Edits to the original tree. Each takes its request's condition, so that it's judged in the very
// change that it guards.
import error
import server/attachments { File }
import ./conditions { Condition }
import ./paths { Original }
import ./reach
import ./state { Node, State }

pub const max_file_bytes = 4 << 30

// Files and folders together. This is what keeps a manifest to a size that can be sent whole.
const max_nodes = 100_000

// Adds or replaces a file, and makes the folders above it.
pub fn put(
  edit state: State,
  path: Original,
  file: File,
  condition: Condition,
  quota: Int = max_nodes,
) {
  claim if not condition.holds(file_at(old state, path)) { fails and identical(state, old state) }

  condition.confirm(file_at(state, path))
  if state.tree.get(path) is some(:folder) {
    fail error.conflict("A folder has that path.", code: "is_a_folder")
  }

  for folder in paths.ancestors(path) {
    match state.tree.get(folder) {
      none => state.tree.insert(folder, :folder)
      some(:folder) => break
      some(:file(_)) => fail error.conflict("A file is in the way.", code: "not_a_folder")
    }
  }

  state.tree.put(path, :file(file))
  if state.tree.size() > quota {
    fail error.new(403, "The store has too many files and folders.", code: "over_quota")
  }
}

pub fn file_at(state: State, path: Str) -> File? {
  if state.tree.get(path) is some(:file(file)) { file } else { none }
}

// Returns the files and folders that are inside these folders, in the order of their paths.
pub fn rows_in(state: State, folders: reach.Folders) -> List<(Text, Node)> {
  claim identical(result, state.tree.entries().filter(row => reach.is_covered(folders, row.0)))

  var rows = state.tree.all().to_list()
  rows.retain(row => reach.covers(folders, row.0))
  rows
}

// Removes a file, and the folders that this leaves empty.
pub fn remove(edit state: State, path: Str, condition: Condition) {
  claim if not condition.holds(file_at(old state, path)) { fails and identical(state, old state) }

  condition.confirm(file_at(state, path))
  if file_at(state, path) is none { fail error.not_found() }
  state.tree.remove(path)
  for folder in paths.ancestors(path) {
    if state.tree.count_prefix("{folder}/") > 0 { break }
    state.tree.remove(folder)
  }
}
