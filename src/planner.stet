// Chooses local paths for the files that a machine has no names for yet. It only makes proposals,
// which the store checks as it saves them.
import ./budget
import ./limits { Dialect }
import ./paths { Original }
import ./siblings { Siblings }
import ./spelling { Spelling }

pub type Kind = file | folder

// A file may be removed and a folder made at its path. They're different entries, each with its own
// local name.
pub data Entry { path: Text, kind: Kind }

pub data Name { entry: Entry, local: Text }

pub type Obstacle =
  | too_deep      // Even one-letter names would make the path too long.
  | no_room       // Folder names that were already issued leave too little room.
  | no_free_name  // Other names have taken all the numbers that fit.

pub type Outcome = named(Text) | impossible(Obstacle)

pub data Plan {
  new_names: List<Name>,    // A folder comes before what's in it.
  outcomes: List<Outcome>,  // for each entry that was wanted, in the same order
}

pub fn plan(dialect: Dialect, issued: [Name], wanted: [Entry]) -> Plan {
  claim result.outcomes.size == wanted.size

  // Each path is one that was issued for its entry, or is about to be.
  claim every i in 0..wanted.size {
    if result.outcomes[i] is :named(local) {
      issued.has(Name { entry: wanted[i], local })
        or result.new_names.has(Name { entry: wanted[i], local })
    }
  }

  // An entry that has a name is never impossible.
  claim every i in 0..wanted.size {
    if issued.any(name => name.entry == wanted[i]) { result.outcomes[i] is :named(_) }
  }

  var planner = Planner { dialect }
  for done, name in issued {
    invariant every entry, local in planner.locals { issued.has(Name { entry, local }) }
    invariant every i in 0..done { planner.locals.has(issued[i].entry) }

    planner.recall(name)
  }

  homes = planner.queue_files(wanted)
  for home in homes { planner.queue_folders(home) }

  // Collisions are settled before any length is shared out, since a number takes room too.
  planner.choose_full_names()
  planner.share_room(homes)
  new_names = planner.name_queued()
  Plan { new_names, outcomes: wanted.map(entry => planner.outcome(entry)) }
}

// An entry that's waiting for a name. `name` is what it would like, and `share` the longest that it
// can have without crowding out what's below it.
data Queued { spelling: Spelling, name: Text, share: Int }

// Each Text key is an original folder's path.
type Planner {
  dialect: Dialect,
  locals: Map<Entry, Text> = Map(),
  issued_in: Map<Text, List<Text>> = Map(),
  queue: Map<Entry, Queued> = Map(),
  blocked: Map<Text, Obstacle> = Map(),
}

fn Planner.recall(edit self, name: Name) {
  @locals[name.entry] = name.local
  @issued_in.get_or_insert(paths.parent(name.entry.path), []).push(paths.last_name(name.local))
}

// The folder that has to have room for a file, if this entry is to be of any use.
fn Entry.home(self) -> Str {
  if @kind is :folder { @path } else { paths.parent(@path) }
}

// Queues the files that have no name, and returns the homes of all the entries that have none.
fn Planner.queue_files(edit self, wanted: [Entry]) -> Set<Text> {
  var homes = Set<Text>()
  for entry in wanted {
    if @locals.has(entry) { continue }
    homes.add(entry.home())
    if entry.kind is :file { @queue[entry] = Queued(@dialect, entry.path) }
  }

  homes
}

fn Queued.new(dialect: Dialect, path: Str) -> Queued {
  name = paths.last_name(path)
  Queued { spelling: Spelling(dialect, name), name, share: dialect.limits.max_name_length }
}

// Queues `home` and the unnamed folders above it, unless no file could fit there.
fn Planner.queue_folders(edit self, home: Str) {
  if home != "" and budget.least_room(home.count("/") + 1) > @dialect.limits.max_path_length {
    @blocked[home] = :too_deep
    return
  }

  (folders, room) = @unnamed_folders(home)
  if room < budget.least_room(folders.size) {
    @blocked[home] = :no_room
    return
  }

  for entry in take folders {
    if @queue.has(entry) { break }
    @queue[entry] = Queued(@dialect, entry.path)
  }
}

// Returns the folders from `home` outward that have no name, and the room for them and a file.
fn Planner.unnamed_folders(self, home: Str) -> (List<Entry>, Int) {
  var folders = List<Entry>(), folder = home
  loop {
    if @local_folder(folder) is some(local) { return (folders, @room_in(local)) }
    folders.push(Entry { path: folder, kind: :folder })
    folder = paths.parent(folder)
  }
}

// Has each entry ask for the name that it would get if paths could be of any length.
fn Planner.choose_full_names(edit self) {
  for folder, children in @queued_by_folder() {
    for (entry, name) in take @name_children(folder, children, room: Int.max_value()) {
      @queue[entry].name = name
    }
  }
}

// Lowers the shares of the folders that lead to each home, until its longest file has room.
fn Planner.share_room(edit self, homes: Set<Text>) {
  var longest = Map<Text, u16>()
  for entry, _ in @queue {
    if entry.kind is :file {
      edit length = longest.get_or_insert(entry.home(), 1)
      length = max(length, @full_length(entry))
    }
  }

  for home in homes {
    if @blocked.has(home) { continue }
    (folders, room) = @unnamed_folders(home)
    shares = budget.share(folders.map(entry => @full_length(entry)), longest.get(home) else 1, room)
      else panic("a home with too little room is blocked")
    for index, entry in folders {
      edit share = @queue[entry].share
      share = min(share, shares[index])
    }
  }
}

fn Planner.full_length(self, entry: Entry) -> u16 {
  u16(min(@dialect.limits.length(@queue[entry].name), @dialect.limits.max_name_length))
}

fn Planner.queued_by_folder(self) -> Map<Text, List<Entry>> {
  @queue.keys().group_by(entry => copy paths.parent(entry.path))
}

fn Planner.local_folder(self, folder: Str) -> Text? {
  if folder == "" { "" } else { copy @locals.get(Entry { path: folder, kind: :folder }) }
}

fn Planner.room_in(self, local_folder: Str) -> Int {
  limits = @dialect.limits
  limits.max_path_length - if local_folder == "" { 0 } else { limits.length(local_folder) + 1 }
}

fn Planner.name_queued(edit self) -> List<Name> {
  claim every entry, _ in old @locals { @locals.has(entry) }
  claim every entry, local in @locals {
    (old @locals).get(entry) == local or result.has(Name { entry, local })
  }

  children = @queued_by_folder()
  var new_names = List<Name>()

  // A path sorts before any that it begins, so each folder is named before its own turn comes.
  for folder in children.keys().sorted() {
    local_folder = @local_folder(folder) else continue
    for (entry, own) in take @name_children(folder, children[folder], @room_in(local_folder)) {
      name = Name { entry, local: paths.join(local_folder, own) }
      @locals[name.entry] = name.local
      new_names.push(name)
    }
  }

  new_names
}

// Returns a name of its own for each child that can have one, given the room that's left in a path.
fn Planner.name_children(self, folder: Str, children: [Entry], room: Int) -> List<(Entry, Text)> {
  var siblings = Siblings(@dialect, @issued_in.get(folder) else [])
  var names = List<(Entry, Text)>(), to_alter = List<Entry>()

  // Those that can have the names they'd like go first, so that no altered name takes one of them.
  for entry in children {
    queued = @queue[entry]
    if siblings.keep(@dialect, queued.name, min(queued.share, @widest(entry, room))) {
      names.push((entry, queued.name))
    } else {
      to_alter.push(entry)
    }
  }

  for entry in to_alter {
    (queued, widest) = (@queue[entry], @widest(entry, room))

    // A folder oversteps its share as little as it can, rather than leave all its files unnamed.
    for length in min(queued.share, widest)..=widest {
      name = siblings.add(@dialect, queued.spelling, length) else continue
      names.push((entry, name))
      break
    }
  }

  names
}

// The longest name that's any use. A folder's has to leave room for a slash and a one-letter file.
fn Planner.widest(self, entry: Entry, room: Int) -> Int {
  min(@dialect.limits.max_name_length, if entry.kind is :folder { room - 2 } else { room })
}

fn Planner.outcome(self, entry: Entry) -> Outcome {
  if @locals.get(entry) is some(local) { return :named(local) }
  :impossible(@blocked.get(entry.home()) else :no_free_name)
}
