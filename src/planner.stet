// Chooses local paths for the files that a machine has no names for yet. It only makes proposals,
// which the store checks as it saves them.
import ./budget
import ./limits { Dialect }
import ./paths { Original }
import ./siblings { Siblings }
import ./spelling { Spelling }

pub type Kind = file | folder

// A file may be removed and a folder made at its path. They're different entries, each with its own
// local name.
pub data Entry { path: Text, kind: Kind }

pub data Name { entry: Entry, local: Text }

pub type Obstacle =
  | too_deep      // Even one-letter names would make the path too long.
  | no_room       // Folder names that were already issued leave too little room.
  | no_free_name  // Other names have taken all the numbers that fit.

pub type Outcome = named(Text) | impossible(Obstacle)

pub data Plan {
  new_names: List<Name>,    // A folder comes before what's in it.
  outcomes: List<Outcome>,  // for each entry that was wanted, in the same order
}

pub fn plan(dialect: Dialect, issued: [Name], wanted: [Entry]) -> Plan {
  claim result.outcomes.size == wanted.size

  // Each path is one that was issued for its entry, or is about to be.
  claim every i in 0..wanted.size {
    if result.outcomes[i] is :named(local) {
      issued.has(Name { entry: wanted[i], local })
        or result.new_names.has(Name { entry: wanted[i], local })
    }
  }

  // An entry that has a name is never impossible.
  claim every i in 0..wanted.size {
    if issued.any(name => name.entry == wanted[i]) { result.outcomes[i] is :named(_) }
  }

  var planner = Planner { dialect }
  for done, name in issued {
    invariant every entry, local in planner.locals { issued.has(Name { entry, local }) }
    invariant every i in 0..done { planner.locals.has(issued[i].entry) }

    planner.recall(name)
  }

  for folder, length in planner.queue_files(wanted) { planner.queue_folders(folder, length) }
  new_names = planner.name_queued()
  Plan { new_names, outcomes: wanted.map(entry => planner.outcome(entry)) }
}

// An entry that's waiting for a name. `length` is what it would like, and `share` the most that it
// can have without crowding out what's below it.
data Queued { spelling: Spelling, length: u16, share: Int }

// Each Text key is an original folder's path.
type Planner {
  dialect: Dialect,
  locals: Map<Entry, Text> = Map(),
  issued_in: Map<Text, List<Text>> = Map(),
  queue: Map<Entry, Queued> = Map(),
  blocked: Map<Text, Obstacle> = Map(),
}

fn Planner.recall(edit self, name: Name) {
  @locals[name.entry] = name.local
  @issued_in.get_or_insert(paths.parent(name.entry.path), []).push(paths.last_name(name.local))
}

// The folder that has to have room for a file, if this entry is to be of any use.
fn Entry.home(self) -> Str {
  if @kind is :folder { @path } else { paths.parent(@path) }
}

// Queues the files that have no name, and returns the length of the longest in each folder.
fn Planner.queue_files(edit self, wanted: [Entry]) -> Map<Text, u16> {
  var longest = Map<Text, u16>()
  for entry in wanted {
    if @locals.has(entry) { continue }
    edit length = longest.get_or_insert(entry.home(), 1)
    if entry.kind is :file {
      queued = Queued(@dialect, entry.path)
      length = max(length, queued.length)
      @queue[entry] = queued
    }
  }

  longest
}

fn Queued.new(dialect: Dialect, path: Str) -> Queued {
  spelling = Spelling(dialect, paths.last_name(path))
  share = dialect.limits.max_name_length
  Queued { length: u16(min(dialect.limits.length(spelling.text()), share)), spelling, share }
}

// Queues `home` and the unnamed folders above it, leaving room for a file of the given length.
fn Planner.queue_folders(edit self, home: Str, file_length: u16) {
  var unnamed = List<(Entry, Queued)>(), folder = home
  while folder != "" {
    entry = Entry { path: folder, kind: :folder }
    if @locals.has(entry) { break }
    queued = copy @queue.get(entry) else Queued(@dialect, folder)
    unnamed.push((entry, queued))
    folder = paths.parent(folder)
  }

  room = @room_in(@local_folder(folder) else panic("the loop stops at a folder that has a name"))
  shares = budget.share(unnamed.map(((_, queued)) => queued.length), file_length, room) else {
    could_fit = budget.least_room(home.split('/').count()) <= @dialect.limits.max_path_length
    @blocked[home] = if could_fit { :no_room } else { :too_deep }
    return
  }

  for index, (entry, queued) in take unnamed {
    @queue[entry] = Queued { ..queued, share: min(queued.share, shares[index]) }
  }
}

fn Planner.local_folder(self, folder: Str) -> Text? {
  if folder == "" { "" } else { copy @locals.get(Entry { path: folder, kind: :folder }) }
}

fn Planner.room_in(self, local_folder: Str) -> Int {
  limits = @dialect.limits
  limits.max_path_length - if local_folder == "" { 0 } else { limits.length(local_folder) + 1 }
}

fn Planner.name_queued(edit self) -> List<Name> {
  claim every entry, _ in old @locals { @locals.has(entry) }
  claim every entry, local in @locals {
    (old @locals).get(entry) == local or result.has(Name { entry, local })
  }

  children = @queue.keys().group_by(entry => copy paths.parent(entry.path))
  var new_names = List<Name>()

  // A path sorts before any that it begins, so each folder is named before its own turn comes.
  for folder in children.keys().sorted() {
    for name in take @name_children(folder, children[folder]) {
      @locals[name.entry] = name.local
      new_names.push(name)
    }
  }

  new_names
}

fn Planner.name_children(self, folder: Str, children: [Entry]) -> List<Name> {
  local_folder = @local_folder(folder) else return []
  room = @room_in(local_folder)
  var siblings = Siblings(@dialect, @issued_in.get(folder) else [])
  var names = List<Name>(), to_alter = List<Entry>()

  // Those that can keep their own names go first, so that no altered name takes one of them.
  for entry in children {
    name = paths.last_name(entry.path)
    if siblings.keep(@dialect, name, min(room, @queue[entry].share)) {
      names.push(Name { entry, local: paths.join(local_folder, name) })
    } else {
      to_alter.push(entry)
    }
  }

  for entry in to_alter {
    queued = @queue[entry]
    name = siblings.add(@dialect, queued.spelling, min(room, queued.share)) else continue
    names.push(Name { entry, local: paths.join(local_folder, name) })
  }

  names
}

fn Planner.outcome(self, entry: Entry) -> Outcome {
  if @locals.get(entry) is some(local) { return :named(local) }
  :impossible(@blocked.get(entry.home()) else :no_free_name)
}
