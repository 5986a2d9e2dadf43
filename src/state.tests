// These tests break each rule in `State.rules` on purpose. The routes never do, so nothing else
// would notice if one were weakened.
import ./limits { Limits }
import ./samples { file_name, folder_name, linux, stamp, windows }

fn machine_with(limits: Limits) -> Machine {
  Machine {
    label: "Laptop",
    dialect: Dialect(limits),
    folders: ["work", "drafts"],
    token_hash: "hash",
  }
}

const twenty: List<Text> = List.filled_by(20, n => "{n}")

fn sample_state() -> State {
  var sample = State {}
  sample.machines.insert("laptop", machine_with(windows(12)))
  sample.names.insert(("laptop", "w"), folder_name("work", "w"))
  sample.names.insert(("laptop", "w/a"), file_name("work/a", "w/a"))
  for path in ["work/a", "drafts/a", "secret"] {
    sample.tree.insert(path, :file(attachments.fake_file(path)))
  }

  sample.tree.insert("work", :folder)
  sample.archive.insert("drafts/a", archived(twenty))
  sample
}

fn archived(all_contents: [Text], is_removed: Bool = false) -> Archived {
  versions = all_contents.map(it => Version { file: attachments.fake_file(it), displaced: stamp })
  Archived { versions, is_removed }
}

// Gives a path new contents, and keeps any that the sample has there.
fn State.replace_file(edit self, path: Str) {
  if @tree.has(path) { @archive.put(path, archived([path])) }
  @tree.put(path, :file(attachments.fake_file("new")))
}

// Removes one of the sample's files, and keeps its version.
fn State.archive_file(edit self, path: Str) {
  @tree.remove(path)
  @archive.put(path, archived([path], is_removed: true))
}

fn is_allowed(user_id: Str, make_edit: fn(edit State)) -> Bool {
  before = sample_state()
  role = if user_id == "owner" { owner_role } else { machine_role }
  var after = copy before, tx = saved_state.fake_tx(user_id, Moment.epoch(), role)
  make_edit(edit after)
  saved_state.run_rules(before, after, edit tx)
  tx.broken_rule is none
}

test "a machine's limits never change" {
  expect not is_allowed("owner", state => state.machines.put("laptop", machine_with(linux())))
  moved = Machine { ..machine_with(windows(12)), folders: [] }
  expect is_allowed("owner", state => state.machines.put("laptop", moved))
}

fn may_save(key: Str, name: Name) -> Bool {
  is_allowed("laptop", state => state.names.put(("laptop", key), name))
}

test "an issued name never changes" {
  expect not may_save("w/a", file_name("work/b", "w/a"))
  expect not may_save("w/a", file_name("work/a", "w/A"))
  expect not is_allowed("owner", state => state.names.remove(("laptop", "w/a")))
}

test "a retired machine's names may be removed" {
  expect is_allowed("owner", state => {
    state.machines.remove("laptop")
    state.names.remove(("laptop", "w/a"))
  })
}

test "a new name meets its machine's limits" {
  expect may_save("w/just right", file_name("work/b", "w/Just right"))
  local = each("w/is too long", "w/con", "w/b?")
  expect not may_save(local, file_name("work/b", local))
}

test "a name can't be saved beside one that's equal to it" {
  expect not may_save("w/A", file_name("work/b", "w/A"))
}

test "a name is inside its folder's name" {
  (path, local) =
    each(("work/b", "b"), ("b", "w/b"), ("play/b", "w/b"), ("work/b", "W/b"), ("work/a/b", "w/a/b"))
  expect not may_save(local.lower_ascii(), file_name(path, local))
}

test "a machine changes and removes files only in its folders" {
  expect is_allowed("laptop", state => state.replace_file("work/a"))
  expect is_allowed("owner", state => state.replace_file("secret"))
  expect not is_allowed("", state => state.replace_file("work/a"))
  path = each("secret", "work2/a")
  expect not is_allowed("laptop", state => state.replace_file(path))
  expect not is_allowed("laptop", state => {
    state.archive_file("secret")
    state.tree.put("secret", :folder)
  })

  expect is_allowed("laptop", state => state.archive_file("work/a"))
  expect not is_allowed("laptop", state => state.archive_file("secret"))
  expect not is_allowed("laptop", state => state.archive.put("secret", archived(["old"])))
}

test "a machine removes a folder only once it's empty" {
  expect not is_allowed("laptop", state => state.tree.remove("work"))
  expect is_allowed("laptop", state => {
    state.archive_file("work/a")
    state.tree.remove("work")
  })
}

test "what's replaced or removed is kept, unless the owner purges it" {
  file = Node.file(attachments.fake_file("new"))
  user = each("owner", "laptop")
  expect not is_allowed(user, state => state.tree.put("work/a", file))
  expect is_allowed(user, state => state.tree.remove("work/a")) == (user == "owner")
}

test "only the owner discards versions, and only the oldest of 20 is dropped" {
  user = each("owner", "laptop")
  expect is_allowed(user, state => state.archive.remove("drafts/a")) == (user == "owner")
  dropped = each(0, 18, 19)
  expect (dropped == 19) == is_allowed(user, state => {
    state.tree.put("drafts/a", :file(attachments.fake_file("new")))
    state.archive.put("drafts/a", archived(["drafts/a"] + twenty.filter(it => it != "{dropped}")))
  })

  expect not is_allowed(user, state => state.archive.put("drafts/a", archived(twenty[..19])))
}
