// Edits to the original tree. Each takes its request's condition, so that it's judged in the very
// change that it guards.
import error
import server/attachments { File }
import ./conditions { Condition, unconditional }
import ./paths { Original }
import ./reach
import ./state { Archived, State }
import ./versions { Stamp, Version }

pub const max_file_bytes = 4 << 30

// Files, folders and removed originals that have versions, together. This is what keeps a manifest
// to a size that can be sent whole.
const max_nodes = 100_000

// Adds or replaces a file, and makes the folders above it.
pub fn put(edit state: State, path: Original, file: File, condition: Condition, stamp: Stamp) {
  claim if not condition.holds(file_at(old state, path)) { fails and identical(state, old state) }
  claim differs_only_at(old state, state, path)
  claim if succeeds {
    versions.are_all_kept(
      versions_at(old state, path),
      file_at(old state, path),
      versions_at(state, path),
      file_at(state, path),
    )
  }

  condition.confirm(file_at(state, path))
  if state.tree.get(path) is some(:folder) {
    fail error.conflict("A folder has that path.", code: "is_a_folder")
  }

  for folder in paths.ancestors(path) {
    match state.tree.get(folder) {
      none => state.tree.insert(folder, :folder)
      some(:folder) => break
      some(:file(_)) => fail error.conflict("A file is in the way.", code: "not_a_folder")
    }
  }

  set_file(edit state, path, file, stamp)
  if state.tree.size() + state.archive.count_by(it => it.is_removed, true) > max_nodes {
    fail error.new(403, "The store has too many files and folders.", code: "over_quota")
  }
}

// The status for a request that's about to store a file at `path`. Ask before the change is made.
pub fn status_for_storing(state: State, path: Str) -> u16 {
  if state.tree.has(path) { 200 } else { 201 }
}

// Makes one of an original's versions current, and returns it.
pub fn restore(
  edit state: State,
  path: Original,
  sha256: Str,
  condition: Condition,
  stamp: Stamp,
) -> File {
  claim if succeeds {
    condition.holds(file_at(old state, path))
      and result.sha256 == sha256
      and find_version(old state, path, sha256) == result
      and file_at(state, path) == result
  }

  claim differs_only_at(old state, state, path)

  file = error.found(find_version(state, path, sha256))
  put(edit state, path, file, condition, stamp)
  file
}

// Gives an original new contents, or none, and keeps what it held as an earlier version.
fn set_file(edit state: State, path: Str, now: File?, stamp: Stamp, moved_to: Text? = none) {
  kept = versions.after_change(versions_at(state, path), file_at(state, path), now, stamp)
  if kept.is_empty() {
    state.archive.remove(path)
  } else {
    state.archive.put(path, Archived { versions: kept, is_removed: now is none, moved_to })
  }

  if now is some(file) { state.tree.put(path, :file(file)) } else { state.tree.remove(path) }
}

pub fn versions_at(state: State, path: Str) -> List<Version> {
  state.archive.get(path)?.versions else []
}

// Finds an original's current contents, or an earlier version, by its hash.
pub fn find_version(state: State, path: Str, sha256: Str) -> File? {
  claim if result is some(found) { found.sha256 == sha256 and is_version(state, path, found) }
  claim every file: File {
    if is_version(state, path, file) and file.sha256 == sha256 { result is not none }
  }

  if file_at(state, path) is some(file) and file.sha256 == sha256 { return file }
  versions_at(state, path).first_where(version => version.file.sha256 == sha256)?.file
}

pub fn file_at(state: State, path: Str) -> File? {
  if state.tree.get(path) is some(:file(file)) { file } else { none }
}

// Returns the files that are inside these folders, in the order of their paths.
pub fn files_in(state: State, folders: reach.Folders) -> List<(Text, File)> {
  claim result.strictly_sorted((a, b) => a.0 < b.0)
  claim every (path, file) in result {
    reach.is_covered(folders, path) and identical(state.tree.row(path), some(:file(file)))
  }

  claim every path: Text {
    if reach.is_covered(folders, path) and state.tree.row(path) is some(:file(file)) {
      result.has((path, file))
    }
  }

  // Each row is tested as it's read, so that those out of reach take no memory.
  var files = List<(Text, File)>()
  for row in state.tree.all() {
    invariant files.strictly_sorted((a, b) => a.0 < b.0)
    invariant every (key, file) in files {
      reach.is_covered(folders, key)
        and identical(state.tree.row(key), some(:file(file)))
        and every later: Text { _rest.rows_left().get(later) is none or key < later }
    }

    invariant every key: Text {
      if reach.is_covered(folders, key) and state.tree.row(key) is some(:file(file)) {
        _rest.rows_left().get(key) is not none or files.has((key, file))
      }
    }

    path = row.key()
    if reach.covers(folders, path) and row.value() is :file(file) { files.push((path, file)) }
  }

  files
}

// Removes a file, and the folders that this leaves empty.
pub fn remove(edit state: State, path: Str, condition: Condition, stamp: Stamp) {
  claim if not condition.holds(file_at(old state, path)) { fails and identical(state, old state) }
  claim succeeds == (file_at(old state, path) is some(file) and condition.holds(file))
  claim if succeeds { file_at(state, path) is none }
  claim differs_only_at(old state, state, path)

  condition.confirm(file_at(state, path))
  if file_at(state, path) is none { fail error.not_found() }
  set_file(edit state, path, none, stamp)
  remove_empty_folders_above(edit state, path)
}

fn remove_empty_folders_above(edit state: State, path: Str) {
  claim every original: Text { is_unchanged_at(old state, state, original) }

  for folder in paths.ancestors(path) {
    if not state.is_vacant(folder) { break }
    if file_at(state, folder) is not none { panic("nothing is inside a file") }
    state.tree.remove(folder)
  }
}

// Gives a file another path, and returns it. Its versions stay behind, as after a removal.
pub fn move(
  edit state: State,
  path: Original,
  to: Original,
  condition: Condition,
  stamp: Stamp,
) -> File {
  // It never replaces a file.
  claim if file_at(old state, to) is not none { fails and identical(state, old state) }

  claim if succeeds {
    file_at(old state, path) == result
      and condition.holds(result)
      and file_at(state, to) == (find_version(old state, to, result.sha256) else result)
      and file_at(state, path) is none
      and versions_at(state, path).first()?.file == result
      and state.archive.row(path)?.moved_to == to
  }

  // Any stored file may be the last good copy, so one with the same hash is no substitute. Only the
  // 20th version at `path` may go, as in any removal.
  claim if succeeds {
    every original: Text {
      every sha256: Text {
        if find_version(old state, original, sha256) is some(stored) {
          is_version(state, original, stored)
            or (original == path and is_next_to_go(old state, path, stored))
        }
      }
    }
  }

  claim every other: Text {
    if other != path and other != to { is_unchanged_at(old state, state, other) }
  }

  condition.confirm(file_at(state, path))
  file = error.found(file_at(state, path))
  if file_at(state, to) is not none {
    fail error.conflict("A file has that path.", code: "already_exists")
  }

  // If `to` has its own copy of these contents, it keeps that, since either copy may be damaged.
  arriving = find_version(state, to, file.sha256) else file

  // Storing comes first, since `to` is judged by the tree as it was before the move.
  put(edit state, to, arriving, unconditional, stamp)
  prove every sha256: Text {
    if find_version(old state, to, sha256) is some(stored) { is_version(state, to, stored) }
  }

  spec at_both_paths = state
  set_file(edit state, path, none, stamp, moved_to: to)
  remove_empty_folders_above(edit state, path)

  // The prover needs each end shown by itself to have kept its stored files.
  prove is_unchanged_at(at_both_paths, state, to)
  prove every stored: File {
    if is_version(at_both_paths, to, stored) { is_version(state, to, stored) }
  }

  prove every stored: File {
    if is_version(old state, path, stored) {
      is_version(state, path, stored) or is_next_to_go(old state, path, stored)
    }
  }

  file
}

pub fn discard_versions(edit state: State, path: Str, condition: Condition) {
  claim succeeds == condition.holds(file_at(old state, path))
  claim if fails { identical(state, old state) } else { versions_at(state, path).is_empty() }
  claim identical(state.tree, (old state).tree) and differs_only_at(old state, state, path)

  condition.confirm(file_at(state, path))
  state.archive.remove(path)
}

// Removes an original and its versions for good, or just the versions if it's already removed.
pub fn purge(edit state: State, path: Str, condition: Condition) {
  claim succeeds
    == (condition.holds(file_at(old state, path))
      and (file_at(old state, path) is not none or not versions_at(old state, path).is_empty()))
  claim if succeeds {
    file_at(state, path) is none and versions_at(state, path).is_empty()
  }

  claim differs_only_at(old state, state, path)

  file = file_at(state, path)
  condition.confirm(file)
  if file is none and not state.archive.has(path) { fail error.not_found() }
  state.archive.remove(path)

  // Without a file there, the path may be a folder's, which has to stay.
  if file is not none {
    state.tree.remove(path)
    remove_empty_folders_above(edit state, path)
  }
}

// ## Terms for the claims

spec fn is_version(state: State, path: Str, file: File) -> Bool {
  state.tree.row(path) == some(:file(file))
    or (state.archive.row(path) is some(archived) and archived.versions.any(it => it.file == file))
}

// Whether this is the oldest version of an original that has as many as it can keep.
spec fn is_next_to_go(state: State, path: Str, file: File) -> Bool {
  versions_at(state, path).get(versions.promised_versions - 1)?.file == file
}

// Whether every other original has the same contents and versions. Folders may come and go.
pub spec fn differs_only_at(before: State, after: State, changed: Str) -> Bool {
  every path: Text {
    if path != changed { is_unchanged_at(before, after, path) }
  }
}

spec fn is_unchanged_at(before: State, after: State, path: Str) -> Bool {
  identical(file_at(after, path), file_at(before, path))
    and identical(after.archive.row(path), before.archive.row(path))
}
