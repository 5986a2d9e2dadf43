// The route that tells a machine which files to download, and what to call them.
import json { Json }
import server/attachments { File }
import server/http { Request, SignedIn }
import server/verbs { Verbs }
import ./access
import ./names
import ./planner { Entry, Kind, Name, Obstacle }
import ./reach
import ./state { State, database }

// Other writers wait for a change, so a large tree's names are saved in several.
const names_per_change = 500

pub fn add_routes(edit router: http.Router<Text>) {
  // These allow for a full tree of the longest paths.
  router.with(http.Options { time_limit: 5m, cpu: 10s, memory: 4 << 30 }, group => {
    group.write("POST /manifest", produce)
  })
}

data NamedFile { original: Text, local: Text, size: Int, sha256: Text }
data NamedFolder { original: Text, local: Text }
data Impossible { original: Text, kind: Kind, reason: Obstacle }

data Manifest is Json {
  files: List<NamedFile>,
  folders: List<NamedFolder>,  // those that the token reaches, so that it can fill an empty one
  impossible: List<Impossible>,
}

// A manifest that mustn't be sent until `new_names` are saved.
data Draft { manifest: Manifest, new_names: List<Name> }

fn draft(state: State, machine_id: Str) -> Draft {
  machine = access.machine(state, machine_id)
  var wanted = List<Entry>(), contents = List<File?>()
  for row in state.tree.all() {
    if row.value() is :file(file) and reach.covers(machine.folders, row.key()) {
      wanted.push(Entry { path: row.key(), kind: :file })
      contents.push(file)
    }
  }

  for path in Set.of(machine.folders) {
    if path == reach.whole_tree { continue }
    wanted.push(Entry { path, kind: :folder })
    contents.push(none)
  }

  plan = planner.plan(machine.dialect, names.issued_to(state, machine_id), wanted)
  var manifest = Manifest { files: [], folders: [], impossible: [] }
  for index, entry in wanted { manifest.add(entry, contents[index], plan.outcomes[index]) }
  Draft { manifest, new_names: plan.new_names }
}

fn Manifest.add(edit self, entry: Entry, contents: File?, outcome: planner.Outcome) {
  original = entry.path
  match (outcome, contents) {
    (:named(local), some(file)) =>
      @files.push(NamedFile { original, local, size: file.blob.size, sha256: file.sha256 })
    (:named(local), none) => @folders.push(NamedFolder { original, local })
    (:impossible(reason), _) => @impossible.push(Impossible { original, kind: entry.kind, reason })
  }
}

// The manifest shows the tree at one moment. If another of the machine's requests takes one of its
// names before they're saved, this fails with 409, and the machine asks again.
fn produce(caller: SignedIn<Text>, request: Request) -> http.Response {
  (body, new_names) = database.read(request, state => {
    made = draft(state, caller.id)
    (json.encode(made.manifest), made.new_names)
  })

  for batch in new_names.chunks(names_per_change) {
    database.change(caller, (state, tx) => names.issue_all(edit state, tx.user_id, batch))
  }

  http.json(200, body)
}
