// Plays generated histories through the routes, and compares each reply with a plain model. The
// model doesn't choose names. It learns them from manifests, and then holds the server to them.
import json { Json }
import random
import server/scenarios { power_loss, start }
import ./clients {
  Headers, Registered, discard_versions, fetch, fetch_version, hash, move, owner, purge, register,
  registered_by, remove, removed_originals, restore, store, tag, version_line, versions_of,
  with_server,
}
import ./models { Model }

with scenarios

// ## The model

data Known { original: Text, local: Text, is_file: Bool }

type Laptop { model: Model, remote: Registered, folders: List<Text>, known: List<Known> = [] }

fn Laptop.new(model: Model) -> Laptop {
  Laptop { model, remote: register(model.limits()), folders: ["/"] }
}

fn Laptop.reaches(self, original: Str) -> Bool {
  @folders.any(folder => folder == "/" or original.starts_with("{folder}/"))
}

fn Laptop.meaning(self, local: Str) -> Known? {
  seen = @model.sees(local)
  copy @known.first_where(name => @model.sees(name.local) == seen)
}

// Remembers a name and its folders' names, which have to agree with all that came before.
fn Laptop.learn(edit self, name: Known) {
  if @known.has(name) { return }
  expect @model.accepts(name.local) and @meaning(name.local) is none
  expect not @has_name_for(name.original, name.is_file)
  expect name.local.count("/") == name.original.count("/")
  @known.push(name)
  if name.local.cut_last('/') is (local, some(_)) {
    @learn(Known { original: name.original.cut_last('/').0, local, is_file: false })
  }
}

fn Laptop.has_name_for(self, original: Str, is_file: Bool) -> Bool {
  @known.any(name => name.original == original and name.is_file == is_file)
}

// What each part of a local path stands for, from the outermost in.
fn Laptop.follow(self, local: Str) -> List<Known> {
  var trail = List<Known>(), original = "", spelled = ""
  for part in local.split('/') {
    is_file = trail.size == local.count("/")
    name = @meaning(spelled + part)
      else Known { original: original + part, local: spelled + part, is_file }
    original = "{name.original}/"
    spelled = "{name.local}/"
    trail.push(name)
  }

  trail
}

// A request's conditions, and the status that they call for if they forbid the change.
data Condition { headers: Headers = [], refusal: Int? = none }

data Earlier { contents: Text, by: Text }

type World {
  laptops: List<Laptop>,
  files: Map<Text, Text> = Map(),
  earlier: Map<Text, List<Earlier>> = Map(),  // the most recently displaced first
  moves: Map<Text, Text> = Map(),             // where each file went, if a move was its last change
  upload_count: Int = 0,
  endings: Set<Text> = Set(),  // how changes ended, and why files were impossible
}

fn World.has_folder(self, path: Str) -> Bool {
  @files.any((file, _) => file.starts_with("{path}/"))
}

fn World.is_below_file(self, path: Str) -> Bool {
  @files.any((file, _) => path.starts_with("{file}/"))
}

// Every third upload has the same bytes, so that contents come back, and originals share them.
fn World.new_contents(edit self) -> Text {
  @upload_count += 1
  if @upload_count % 3 == 0 { "version 0" } else { "version {@upload_count}" }
}

fn World.earlier_of(self, path: Str) -> List<Earlier> { @earlier.get(path) else [] }

// Gives an original these contents, or removes it.
fn World.change(edit self, path: Str, contents: Text?, by: Str) {
  if @files.get(path) == contents { return }
  _ = @moves.swap_remove(path)
  edit kept = @earlier.get_or_insert(path, [])
  if kept.find_where(it => contents == it.contents) is some(at) { _ = kept.remove(at) }
  if @files.swap_remove(path) is some(held) { kept.insert(0, Earlier { contents: held, by }) }
  if kept.size == 21 {
    _ = kept.pop()
    @endings.add("dropped")
  }

  if contents is some(text) { @files[path] = text }
}

// Every reason to refuse an upload. README.md doesn't say which of several is given.
fn World.refusals(self, laptop: Laptop, trail: [Known], condition: Condition) -> List<Str> {
  target = trail[trail.size - 1]
  new_names = trail.filter(name => not laptop.known.has(name))
  is_folder = @has_folder(target.original)
  [
    ("out_of_reach", not laptop.reaches(target.original)),
    ("illegal_name", not laptop.model.accepts(target.local)),
    ("name_conflict", trail.find_where(name => name.is_file) != trail.size - 1),
    ("name_conflict", new_names.any(name => laptop.has_name_for(name.original, name.is_file))),
    ("not_in_manifest", not new_names.is_empty() and (@files.has(target.original) or is_folder)),
    ("is_a_folder", new_names.is_empty() and is_folder),
    ("not_a_folder", @is_below_file(target.original)),
    ("bad_condition", condition.refusal == 412 and laptop.reaches(target.original)),
    ("malformed_condition", condition.refusal == 400 and laptop.reaches(target.original)),
  ].filter_map(((code, applies)) => if applies { some(code) } else { none })
}

// ## Steps

fn World.store(edit self, path: Str, condition: Condition = Condition {}) {
  contents = @new_contents()
  @expect_stored(path, contents, condition, store(path, contents, condition.headers).status())
}

fn World.restore(edit self, path: Str, contents: Text, condition: Condition) {
  status = restore(path, contents, condition.headers).status()
  if @files.get(path) == contents or @earlier_of(path).any(it => it.contents == contents) {
    @expect_stored(path, contents, condition, status)
  } else {
    expect status == 404
  }
}

fn World.expect_stored(edit self, path: Str, contents: Text, condition: Condition, status: Int) {
  if condition.refusal is some(refusal) {
    expect status == refusal
  } else if @has_folder(path) or @is_below_file(path) {
    expect status == 409
  } else {
    expect status == if @files.has(path) { 200 } else { 201 }
    @change(path, contents, "owner")
  }
}

fn World.remove(edit self, path: Str, condition: Condition = Condition {}) {
  @expect_removed(path, "owner", condition, remove(path, condition.headers).status())
}

fn World.purge(edit self, path: Str, condition: Condition) {
  status = purge(path, condition.headers).status()
  if @earlier_of(path).is_empty() or @files.has(path) {
    @expect_removed(path, "owner", condition, status)
  } else {
    expect status == (condition.refusal else 204)
  }

  if status == 204 { @earlier[path] = [] }
}

fn World.move(edit self, path: Str, to: Str, condition: Condition) {
  reply = move(path, to, condition.headers)
  if condition.refusal is some(refusal) {
    expect reply.status() == refusal
  } else if not @files.has(path) {
    expect reply.status() == 404
  } else if @obstacle_at(to) is some(code) {
    expect reply.status() == 409 and reply.text_at("error") == code
    @endings.add("move: {code}")
  } else {
    expect reply.status() == 201
    @change(to, @files[path], "owner")
    @change(path, none, "owner")
    @moves[path] = to
    @endings.add("move: 201")
  }
}

fn World.obstacle_at(self, path: Str) -> Text? {
  if @files.has(path) { return "already_exists" }
  if @has_folder(path) { return "is_a_folder" }
  if @is_below_file(path) { "not_a_folder" } else { none }
}

fn World.discard_versions(edit self, path: Str, condition: Condition) {
  expect discard_versions(path, condition.headers).status() == (condition.refusal else 204)
  if condition.refusal is none { @earlier[path] = [] }
}

fn World.remove_local(edit self, laptop: Laptop, local: Str, condition: Condition) {
  status = laptop.remote.remove(local, condition.headers).status()
  if laptop.meaning(local) is some(name) and name.is_file and laptop.reaches(name.original) {
    @expect_removed(name.original, laptop.remote.id, condition, status)
  } else {
    expect status == 404
  }
}

fn World.expect_removed(edit self, path: Str, by: Str, condition: Condition, status: Int) {
  if condition.refusal is some(refusal) {
    expect status == refusal
  } else {
    expect status == if @files.has(path) { 204 } else { 404 }
    @change(path, none, by)
  }
}

// Puts a folder where a file was, or a file where a folder was.
fn World.swap_kind(edit self, path: Str) {
  was_file = @files.has(path)
  for file in @files.keys() {
    if file == path or file.starts_with("{path}/") { @remove(file) }
  }

  @store(if was_file { "{path}/a" } else { copy path })
}

fn World.ask_for_manifest(edit self, who: Int) {
  manifest = json.decode<Manifest>(@laptops[who].remote.manifest().body)
  @learn_files(who, manifest.files)
  @learn_folders(who, manifest.folders)
  @expect_impossible(who, manifest.impossible)
  expect manifest.originals() == @originals_for(@laptops[who])
  expect manifest.removed == @removed_for(@laptops[who])
}

fn World.upload(edit self, who: Int, local: Str, condition: Condition = Condition {}) {
  contents = @new_contents()
  reply = @laptops[who].remote.upload(local, contents, condition.headers)
  trail = @laptops[who].follow(local)
  refusals = @refusals(@laptops[who], trail, condition)
  if refusals.is_empty() {
    target = trail[trail.size - 1]
    expect reply.status() == if @files.has(target.original) { 200 } else { 201 }
    expect reply.text_at("original") == target.original
    @change(target.original, contents, @laptops[who].remote.id)
    @laptops[who].learn(target)
    @endings.add("{reply.status()}")
  } else {
    expect refusals.has(reply.text_at("error"))
    @endings.add(reply.text_at("error"))
  }
}

fn World.download(self, laptop: Laptop, local: Str) {
  reply = laptop.remote.download(local)
  if laptop.meaning(local) is some(name)
      and name.is_file
      and laptop.reaches(name.original)
      and @files.get(name.original) is some(contents) {
    expect reply.status() == 200 and reply.body == contents
  } else {
    expect reply.status() == 404
  }
}

// Ends a machine's token, by replacing it or by retiring the machine and registering it again.
fn World.end_token(edit self, who: Int, retires: Bool) {
  edit laptop = @laptops[who]
  ended = copy laptop.remote
  if retires {
    expect owner().delete("/machines/{ended.id}").status() == 204
    laptop = Laptop(laptop.model)
  } else {
    laptop.remote = registered_by(owner().post("/machines/{ended.id}/token", ""))
  }

  expect ended.manifest().status() == 401
}

// Reads every version, and every file by its original path and by each name that it was ever given.
fn World.audit(edit self) {
  expect owner().get("/files").int_at("files.size") == @files.size
  for path, contents in @files { expect fetch(path).body == contents }
  for path, kept in @earlier {
    expect versions_of(path) == kept.map(it => version_line(it.contents, it.by))
    for version in kept {
      expect fetch_version(path, version.contents).body == version.contents
    }
  }

  removed = @earlier.keys().filter(path => not (@files.has(path) or @earlier[path].is_empty()))
  expect removed_originals() == removed.sorted()
  for who in 0..@laptops.size {
    @ask_for_manifest(who)
    for name in @laptops[who].known { @download(@laptops[who], name.local) }
  }
}

// ## Manifests

// A manifest as README.md describes it, with none of the server's own types.
data ListedFile { original: Text, local: Text, size: Int }
data ListedFolder { original: Text, local: Text }
data Impossible { original: Text, kind: Text, reason: Text }
data Removed { original: Text, local: Text, sha256: Text?, moved_to: Text? }

data Manifest is Json {
  files: List<ListedFile>,
  folders: List<ListedFolder>,
  impossible: List<Impossible>,
  removed: List<Removed>,
}

fn World.learn_files(edit self, who: Int, files: [ListedFile]) {
  for file in files {
    expect file.size == @files.get(file.original)?.size
    @laptops[who].learn(Known { original: file.original, local: file.local, is_file: true })
  }
}

fn World.learn_folders(edit self, who: Int, folders: [ListedFolder]) {
  for folder in folders {
    @laptops[who].learn(Known { original: folder.original, local: folder.local, is_file: false })
  }
}

fn World.expect_impossible(edit self, who: Int, items: [Impossible]) {
  for item in items {
    is_file = item.kind == "file"
    shortest = 2 * item.original.count("/") + if is_file { 1 } else { 3 }
    expect (item.reason == "too_deep") == (shortest > @laptops[who].model.max_path)
    expect not @laptops[who].has_name_for(item.original, is_file)
    @endings.add(item.reason)
  }
}

// Each original that's named or impossible, in order, and whether it's a file.
fn Manifest.originals(self) -> List<(Text, Bool)> {
  files = @files.map(file => (copy file.original, true))
  folders = @folders.map(folder => (copy folder.original, false))
  impossible = @impossible.map(item => (copy item.original, item.kind == "file"))
  (files + folders + impossible).sorted()
}

// The same for all that a machine's manifest has to account for.
fn World.originals_for(self, laptop: Laptop) -> List<(Text, Bool)> {
  files = @files.keys().filter(path => laptop.reaches(path)).map(path => (copy path, true))
  folders =
    Set.of(laptop.folders).keys().filter(path => path != "/").map(path => (copy path, false))
  (files + folders).sorted()
}

fn World.removed_for(self, laptop: Laptop) -> List<Removed> {
  gone = laptop.known.filter(name => {
    name.is_file and laptop.reaches(name.original) and not @files.has(name.original)
  })

  gone.sorted_by(name => name.original[..]).map(name => Removed {
    original: name.original,
    local: name.local,
    sha256: @earlier_of(name.original).first().map(it => hash(it.contents)),
    moved_to: @move_told_to(laptop, name.original),
  })
}

fn World.move_told_to(self, laptop: Laptop, path: Str) -> Text? {
  to = try @moves.get(path)
  if @earlier_of(path).is_empty() or not laptop.reaches(to) { none } else { to }
}

// ## Histories

// Fewer than the planner's tests use, since steps have to meet at the same paths.
const names: List<Text> = ["a", "A", "a:", "a_", "a~2", "é", "e\u{301}", "con", "a long name"]

fn pick(edit rng: random.Rng, choices: [Text]) -> Text { copy rng.choice(choices) else "a" }

// Returns one of the paths that are in use, or one near it.
fn path_near(edit rng: random.Rng, used: [Text]) -> Text {
  (path, name) = (pick(edit rng, used), pick(edit rng, names))
  match rng.below(8) {
    0 => name
    1 => "{name}/{path}"
    2 => "{path}/{name}"
    3 => "{path.cut_last('/').0}/{name}"
    4 => path.cut_last('/').0
    5 => path.upper_ascii().replace("é", "e\u{301}")
    else => path
  }
}

// Returns a header's value, and whether it names what the file holds now.
fn World.draw_hashes(self, edit rng: random.Rng, original: Str) -> (Text, Bool) {
  if rng.below(3) == 0 { return ("*", @files.has(original)) }
  listed = List.filled_by(1 + rng.below(3), _ => {
    if rng.below(3) == 0 and @files.get(original) is some(current) { return copy current }

    // any that has been sent, or the one that's about to be
    "version {rng.below(@upload_count + 2)}"
  })

  (listed.map(contents => tag(contents)).join(", "), listed.any(it => @files.get(original) == it))
}

fn World.draw_condition(self, edit rng: random.Rng, original: Str) -> Condition {
  var condition = Condition {}
  for (header, has_to_match) in [("if-match", true), ("if-none-match", false)] {
    if rng.below(3) == 0 { continue }
    (value, matches) = @draw_hashes(edit rng, original)
    if rng.below(10) == 0 {
      condition.headers.push((header, " {value[1..]}"))  // The client would omit an empty one.
      return Condition { ..condition, refusal: 400 }
    }

    condition.headers.push((header, value))
    if matches != has_to_match { condition.refusal = 412 }
  }

  condition
}

// A step that keeps, restores or discards versions.
fn World.take_undoing_step(edit self, edit rng: random.Rng, who: Int, local: Str) {
  if rng.below(3) == 0 {
    target = @laptops[who].follow(local)[local.count("/")]
    return @remove_local(@laptops[who], local, @draw_or_omit_condition(edit rng, target.original))
  }

  original = pick(edit rng, @earlier.keys())
  condition = @draw_or_omit_condition(edit rng, original)
  match rng.below(20) {
    0 => for _ in 0..30 { @store(original) }
    1 | 2 => @discard_versions(original, condition)
    3..=6 => @purge(original, condition)
    else => {
      choices = @earlier_of(original).map(it => copy it.contents) + ["version 0"]
      @restore(original, pick(edit rng, choices), condition)
    }
  }
}

fn World.draw_or_omit_condition(self, edit rng: random.Rng, original: Str) -> Condition {
  if rng.below(3) == 0 { @draw_condition(edit rng, original) } else { Condition {} }
}

fn World.take_step(edit self, edit rng: random.Rng) {
  who = rng.below(@laptops.size)
  originals = @files.keys() + @laptops[who].known.map(name => copy name.original)
  original = path_near(edit rng, originals)
  local = path_near(edit rng, @laptops[who].known.map(name => copy name.local) + [original])
  match rng.below(41) {
    0..=5 => @store(original)
    6 | 7 => @remove(original)
    8 | 9 => @swap_kind(original)
    10..=13 => @ask_for_manifest(who)
    14..=19 => @upload(who, local)
    20 | 21 => {
      folders = List.filled_by(rng.below(4), _ => {
        if rng.below(3) == 0 { "/" } else { copy path_near(edit rng, originals).cut_last('/').0 }
      })

      @laptops[who].remote.grant(folders)
      @laptops[who].folders = folders
    }
    22 => @end_token(who, retires: rng.below(2) == 0)
    23 | 24 => @store(original, @draw_condition(edit rng, original))
    25 => @remove(original, @draw_condition(edit rng, original))
    26..=28 => {
      target = @laptops[who].follow(local)[local.count("/")]
      @upload(who, local, @draw_condition(edit rng, target.original))
    }
    29..=35 => @take_undoing_step(edit rng, who, local)
    36..=39 => {
      path = if rng.below(4) == 0 {
        path_near(edit rng, originals)
      } else {
        pick(edit rng, @files.keys())
      }

      @move(path, original, @draw_or_omit_condition(edit rng, path))
    }
    else => {
      power_loss()
      start([])
    }
  }

  @download(@laptops[who], local)
}

// Each step is drawn from what the earlier ones left, so a history is given by its seed.
fn play(machines: [Model], seed: Int, steps: Int) -> World {
  var world = World { laptops: machines.map(model => Laptop(model)) }, rng = random.new(seed)
  for _ in 0..steps { world.take_step(edit rng) }
  world.audit()
  world
}

const roomy = Model {
  ignores_case: true,
  ignores_normalization: true,
  unit: :utf16,
  max_name: 8,
  max_path: 40,
  has_short_names: false,
}

test "the server agrees with the model through any history" (one: Model, other: Model, seed: Int) {
  set_time_limit(120s)
  with_server(() => { _ = play([roomy, one, other], seed, steps: 140) })
}

test "a long history meets each way that an upload or a move can end, and a file can be impossible" {
  set_time_limit(120s)
  with_server(() => {
    shallow = Model { ..roomy, ignores_case: false, max_path: 5, has_short_names: true }
    cramped = Model { ..roomy, max_name: 1 }
    endings = play([roomy, shallow, cramped], seed: 1, steps: 2050).endings
    expect endings.keys().sorted() == [
      "200",
      "201",
      "bad_condition",
      "dropped",
      "illegal_name",
      "is_a_folder",
      "malformed_condition",
      "move: 201",
      "move: already_exists",
      "move: is_a_folder",
      "move: not_a_folder",
      "name_conflict",
      "no_free_name",
      "no_room",
      "not_a_folder",
      "not_in_manifest",
      "out_of_reach",
      "too_deep",
    ]
  })
}
