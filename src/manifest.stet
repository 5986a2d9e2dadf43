// The route that tells a machine which files to download, what to call them, and which have gone.
import json { Json }
import server/attachments { File }
import server/http { Request, SignedIn }
import server/saved_state
import server/verbs { Verbs }
import ./access
import ./limits { Dialect }
import ./names
import ./planner { Entry, Kind, Name, Obstacle }
import ./reach
import ./state { Machine, State, database }
import ./tree

// Other writers wait for a change, so a large tree's names are saved in several.
const names_per_change = 500

pub fn add_routes(edit router: http.Router<Text>) {
  // These allow for a full tree of the longest paths.
  router.with(http.Options { time_limit: 5m, cpu: 10s, memory: 4 << 30 }, group => {
    group.write("POST /manifest", produce)
  })
}

data NamedFile { original: Text, local: Text, size: Int, sha256: Text }
data NamedFolder { original: Text, local: Text }
data Impossible { original: Text, kind: Kind, reason: Obstacle }

// `sha256` is that of the last contents, or none if no version is kept.
pub data Removed { original: Text, local: Text, sha256: Text?, moved_to: Text? }
Removed is Json { writes_null = true }

data Manifest is Json {
  files: List<NamedFile>,
  folders: List<NamedFolder>,  // those that the token reaches, so that it can fill an empty one
  impossible: List<Impossible>,
  removed: List<Removed>,
}

// A manifest that mustn't be sent until `new_names` are saved.
pub type Draft { manifest: Manifest, new_names: List<Name> }

pub fn draft(state: State, machine_id: Str) -> Draft {
  claim succeeds == (state.machines.row(machine_id) is not none)

  // No file in reach is left out.
  claim if succeeds {
    every path: Text {
      reachable(state, machine_id, path) is none or result.manifest.accounts_for(path)
    }
  }

  // A listed file is in reach, and its name is saved or about to be.
  claim if succeeds {
    every listed in result.manifest.files {
      reachable(state, machine_id, listed.original) is some(file)
        and listed.describes(file)
        and (names.is_issued(state, machine_id, listed.name())
          or result.new_names.has(listed.name()))
    }
  }

  // An impossible file is in reach, and was never given a name.
  claim if succeeds {
    every item in result.manifest.impossible {
      (item.kind is :folder or reachable(state, machine_id, item.original) is not none)
        and every name: Name {
          if names.is_issued(state, machine_id, name) { name.entry != item.entry() }
        }
    }
  }

  // `removed` has just the issued names whose files are in reach and gone.
  claim if succeeds {
    every item in result.manifest.removed {
      names.is_issued(state, machine_id, item.name()) and is_gone(state, machine_id, item.original)
    }
  }

  claim if succeeds {
    every name: Name {
      if names.is_issued(state, machine_id, name)
          and name.entry.kind is :file
          and is_gone(state, machine_id, name.entry.path) {
        result.manifest.removed.any(item => item.name() == name)
      }
    }
  }

  // A machine is told where a file went if, and only if, that's in its folders.
  claim if succeeds {
    every item in result.manifest.removed {
      item.moved_to == move_in_reach(state, machine_id, item.original)
    }
  }

  machine = access.machine(state, machine_id)
  var items = file_items(tree.files_in(state, machine.folders))
  items.append(folder_items(machine))
  issued = names.issued_to(state, machine_id)
  removals = issued.filter_map(name => removal_of(state, machine.folders, name))
  prove every name in issued {
    if removal_of(state, machine.folders, name) is some(removal) { removals.has(removal) }
  }

  compose(machine.dialect, issued, items, removals)
}

// Returns this name's entry in `removed`, if it has one. It's public for the proof in privacy.stet.
pub fn removal_of(state: State, folders: reach.Folders, name: Name) -> Removed? {
  original = name.entry.path
  if name.entry.kind is :folder or tree.file_at(state, original) is not none { return none }
  if not reach.covers(folders, original) { return none }
  sha256 = tree.versions_at(state, original).first()?.file.sha256
  Removed { original, local: name.local, sha256, moved_to: visible_move(state, folders, original) }
}

// To a machine, a move out of its folders has to look like a plain removal.
fn visible_move(state: State, folders: reach.Folders, original: Str) -> Text? {
  to = try state.archive.get(original)?.moved_to
  if reach.covers(folders, to) { to } else { none }
}

// What a manifest has to account for: a file in reach, or one of the machine's own folders.
data Item { entry: Entry, contents: File? } where (entry.kind is :file) == (contents is not none)

fn file_items(files: [(Text, File)]) -> List<Item> {
  files.map(((path, file)) => Item { entry: Entry { path, kind: :file }, contents: file })
}

fn folder_items(machine: Machine) -> List<Item> {
  Set.of(machine.folders)
    .keys()
    .filter(path => path != reach.whole_tree)
    .map(path => Item { entry: Entry { path, kind: :folder }, contents: none })
}

// This isn't given the State, so that files out of reach can't affect a manifest.
fn compose(dialect: Dialect, issued: [Name], items: [Item], take removals: List<Removed>) -> Draft {
  claim result.manifest.answers(items, issued, result.new_names)
  claim every item: Removed {
    result.manifest.removed.has(item) == (old removals).has(item)
  }

  plan = planner.plan(dialect, issued, items.map(item => copy item.entry))
  var manifest = Manifest { files: [], folders: [], impossible: [], removed: [] }
  for index, item in items {
    // Each outcome goes in one of the three lists, so no file is dropped.
    invariant manifest.answers(items[..index], issued, plan.new_names)

    manifest.add(item.entry, item.contents, plan.outcomes[index])
  }

  manifest.removed = removals
  manifest.removed.sort_by(item => item.original[..])
  Draft { manifest, new_names: plan.new_names }
}

fn Manifest.add(edit self, entry: Entry, contents: File?, outcome: planner.Outcome) {
  original = entry.path
  match (outcome, contents) {
    (:named(local), some(file)) =>
      @files.push(NamedFile { original, local, size: file.blob.size, sha256: file.sha256 })
    (:named(local), none) => @folders.push(NamedFolder { original, local })
    (:impossible(reason), _) => @impossible.push(Impossible { original, kind: entry.kind, reason })
  }
}

// The manifest shows the tree at one moment. If another of the machine's requests takes one of its
// names before they're saved, this fails with 409, and the machine asks again.
fn produce(caller: SignedIn<Text>, request: Request) -> http.Response {
  // It isn't sent if a batch of its names couldn't be saved.
  claim if succeeds { saved_state.Database.change never failed }

  (body, new_names) = database.read(request, state => {
    made = draft(state, caller.id)
    (json.encode(made.manifest), made.new_names)
  })

  for batch in new_names.chunks(names_per_change) {
    database.change(caller, (state, tx) => names.issue_all(edit state, tx.user_id, batch))
  }

  http.json(200, body)
}

// ## Terms for the claims

spec fn reachable(state: State, machine_id: Str, path: Str) -> File? {
  machine = try state.machines.row(machine_id)
  if state.tree.row(path) is some(:file(file)) and reach.covers(machine.folders, path) {
    file
  } else {
    none
  }
}

spec fn is_gone(state: State, machine_id: Str, path: Str) -> Bool {
  state.machines.row(machine_id) is some(machine)
    and reach.covers(machine.folders, path)
    and state.tree.row(path) is not some(:file(_))
}

spec fn move_in_reach(state: State, machine_id: Str, path: Str) -> Text? {
  machine = try state.machines.row(machine_id)
  to = try state.archive.row(path)?.moved_to
  if reach.is_covered(machine.folders, to) { to } else { none }
}

spec fn Manifest.accounts_for(self, path: Str) -> Bool {
  @files.any(file => file.original == path)
    or @impossible.any(item => item.original == path and item.kind is :file)
}

spec fn Manifest.answers(self, items: [Item], issued: [Name], new_names: [Name]) -> Bool {
  every each in items {
    if each.entry.kind is :file { @accounts_for(each.entry.path) }
  }
    and every listed in @files {
      (issued.has(listed.name()) or new_names.has(listed.name())) and any each in items {
        each.entry.path == listed.original
          and each.contents is some(file)
          and listed.describes(file)
      }
    }
    and every item in @impossible {
      items.any(each => each.entry == item.entry())
        and not issued.any(name => name.entry == item.entry())
    }
}

spec fn NamedFile.name(self) -> Name {
  Name { entry: Entry { path: @original, kind: :file }, local: @local }
}

spec fn NamedFile.describes(self, file: File) -> Bool {
  @size == file.blob.size and @sha256 == file.sha256
}

spec fn Impossible.entry(self) -> Entry { Entry { path: @original, kind: @kind } }

spec fn Removed.name(self) -> Name {
  Name { entry: Entry { path: @original, kind: :file }, local: @local }
}
