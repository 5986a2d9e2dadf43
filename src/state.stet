// The stored data, and the rules that every change to it has to follow.
import error
import server/attachments
import server/saved_state { Tx }
import server/store
import ./limits { Dialect, Limits }
import ./meaning
import ./paths
import ./planner { Name }
import ./reach
import ./tree { file_at, versions_at }
import ./versions { Version, max_versions }

pub const owner_role = 1
pub const machine_role = 0

pub type Node = folder | file(attachments.File)

// `is_removed` repeats what the tree shows, so that removed originals can be counted and listed.
// `moved_to` is where the file went, if it was a move that removed it.
pub data Archived { versions: List<Version>, is_removed: Bool, moved_to: Text? = none }
  where 1 <= versions.size <= max_versions

pub data ArchiveIndexes { is_removed: store.Index<Bool> }

pub ArchiveIndexes is store.Indexes<Text, Archived> {
  fn add_keys(edit self, _path: Text, archived: Archived) {
    if archived.is_removed { @is_removed.add(true) }
  }
}

pub type Label = Text where 1 <= it.size <= 200

pub data Machine { label: Label, dialect: Dialect, folders: reach.Folders, token_hash: Text }
pub data MachineIndexes { token_hash: store.Index<Text> }

pub MachineIndexes is store.Indexes<Text, Machine> {
  fn add_keys(edit self, _id: Text, machine: Machine) { @token_hash.add_unique(machine.token_hash) }
}

// A machine's id, and the `Limits.key` of a local path. Names that the machine would treat as equal
// have the same key, so the table can't hold two of them.
pub type NameKey = (Text, Text)

pub data NameIndexes { entry: store.Index<(Text, Text, Text)> }

pub NameIndexes is store.Indexes<NameKey, Name> {
  fn add_keys(edit self, key: NameKey, name: Name) {
    @entry.add_unique((key.0, name.entry.path, name.entry.kind.name))
  }
}

// A machine that has been removed, and whose names haven't all been yet.
pub data Retired { sweep_at: Moment }
pub data RetiredIndexes { sweep: store.Due }

pub RetiredIndexes is store.Indexes<Text, Retired> {
  fn add_keys(edit self, _id: Text, retired: Retired) { @sweep.add(retired.sweep_at) }
}

pub type State {
  // The original tree, by path. A folder is here for as long as it holds a file.
  pub tree: store.Table<Text, Node> = store.Table(),
  // The earlier versions of each original that has any, by path.
  pub archive: store.Table<Text, Archived, store.InMemory, ArchiveIndexes> = store.Table(),
  pub machines: store.Table<Text, Machine, store.InMemory, MachineIndexes> = store.Table(),
  // A name outlives its file, since the machine may still have a copy to upload.
  pub names: store.Table<NameKey, Name, store.InMemory, NameIndexes> = store.Table(),
  pub retired: store.Table<Text, Retired, store.InMemory, RetiredIndexes> = store.Table(),
}

pub State is store.Tables

pub const database = saved_state.Database<State>.new()

pub State is saved_state.Stored {
  keeps_files = true

  // A token that was revoked while its upload was on the way saves nothing.
  fn check_caller(self, user: saved_state.AppUser, _now: Moment) {
    hash = user.key_hash else return
    if @machines.get(user.id)?.token_hash != hash { fail error.new(401, code: "token_revoked") }
  }

  fn rules(before: State, after: State, edit tx: Tx) {
    State { tree, archive, machines, names, retired: _ } = after

    same_limits = machines.all_changes(before.machines, (_, was, now) => match (was, now) {
      (some(earlier), some(later)) => earlier.dialect == later.dialect
      else => true
    })

    kept_limits = tx.keeps_rule("a machine's limits never change", same_limits)
    proved require kept_limits

    are_stable =
      names.all_changes(before.names, (key, was, _) => was is none or not machines.has(key.0))
    kept_stable = tx.keeps_rule("a name lasts as long as its machine", are_stable)
    proved require kept_stable

    are_sound = names.all_changes(before.names, (key, _, now) => {
      if now is some(name) { after.is_sound(key, name) } else { true }
    })

    kept_sound = tx.keeps_rule("a name is legal, distinct and in its folder", are_sound)
    proved require kept_sound

    is_in_reach = tree.all_changes(before.tree, (path, was, now) => match (was, now) {
      (some(:file(_)), some(:folder)) => false
      (some(:file(_)), _) | (_, some(:file(_))) => before.reaches(tx.user_id, path)
      // The folders above a machine's own come and go with its files.
      else => true
    }) and archive.all_changes(before.archive, (path, _, _) => before.reaches(tx.user_id, path))

    kept_reach =
      tx.keeps_rule("a machine writes only in its folders", tx.role == owner_role or is_in_reach)
    proved require kept_reach

    were_vacant = tree.all_changes(before.tree, (path, was, _) => {
      was is not some(:folder) or after.is_vacant(path)
    })

    tx.guard_rule("a folder goes only once it's empty", were_vacant)

    may_discard = tx.role == owner_role
    are_recoverable = tree.all_changes(
      before.tree,
      (path, _, _) => loses_nothing(before, after, path, may_discard),
    )
      and archive.all_changes(before.archive, (path, _, _) => {
        loses_nothing(before, after, path, may_discard)
      })

    kept_recoverable = tx.keeps_rule("contents stay recoverable", are_recoverable)
    proved require kept_recoverable

    if not tx.skips_proof {
      proved require if before.is_valid() { after.is_valid() }
    }
  }
}

// The rules above judge one name at a time, with the code's own tests. This is what they add up to,
// in terms of the limits as the owner gave them. A new store has it, and every change keeps it.
pub spec fn State.is_valid(self) -> Bool {
  every id: Text {
    if @machines.row(id) is some(machine) { machine.dialect.matches_limits() }
  }
    and every key: NameKey {
      if @machines.row(key.0) is some(machine) and @names.row(key) is some(name) {
        meaning.is_legal_path(machine.dialect.limits, name.local)
          and key.1 == meaning.seen_as(machine.dialect.limits, name.local)
      }
    }
}

pub proof fn a_new_store_is_valid() { claim State {}.is_valid() }

pub proof fn no_two_names_are_seen_alike(state: State, one: NameKey, other: NameKey) {
  require state.is_valid() and one.0 == other.0 and one != other

  claim if state.machines.row(one.0) is some(machine)
      and state.names.row(one) is some(a)
      and state.names.row(other) is some(b) {
    meaning.seen_as(machine.dialect.limits, a.local)
      != meaning.seen_as(machine.dialect.limits, b.local)
  }
}

// A discard leaves an original no versions, and its file the same or gone.
fn loses_nothing(before: State, after: State, path: Str, may_discard: Bool) -> Bool {
  (was, now) = (file_at(before, path), file_at(after, path))
  kept = versions_at(after, path)
  (may_discard and kept.is_empty() and (now is none or now == was))
    or versions.are_all_kept(versions_at(before, path), was, kept, now)
}

fn State.reaches(self, machine_id: Str, path: Str) -> Bool {
  @machines.get(machine_id) is some(machine) and reach.covers(machine.folders, path)
}

pub fn State.is_vacant(self, folder: Str) -> Bool { @tree.count_prefix("{folder}/") == 0 }

pub fn State.is_sound(self, key: NameKey, name: Name) -> Bool {
  machine = @machines.get(key.0) else return false
  machine.dialect.allows_in_folder(name.local)
    and key.1 == machine.dialect.limits.key(name.local)
    and @is_in_issued_folder(key.0, machine.dialect.limits, name)
}

// Whether the local path's folder is exactly the name that was issued for the original's folder.
pub fn State.is_in_issued_folder(self, machine_id: Str, limits: Limits, name: Name) -> Bool {
  if not name.local.has('/') { return not name.entry.path.has('/') }
  local_folder = paths.parent(name.local)
  folder = @names.get((machine_id, limits.key(local_folder))) else return false
  folder.local == local_folder
    and folder.entry.kind is :folder
    and folder.entry.path == paths.parent(name.entry.path)
}
