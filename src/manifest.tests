import error
import tasks
import server/scenarios { power_loss, start }
import ./clients { lines_of, owner, register, remove, store_all, with_server }
import ./conditions { unconditional }
import ./limits { Dialect }
import ./samples { file_name, linux, stamp, windows }
import ./state { Machine }

test "a draft whose name has since been taken isn't saved, and the next one avoids that name" {
  var state = State {}
  laptop = Machine { label: "Laptop", dialect: Dialect(windows()), folders: ["/"], token_hash: "" }
  state.machines.insert("laptop", laptop)
  tree.put(edit state, "a:", attachments.fake_file(), unconditional, stamp)
  stale = draft(state, "laptop")

  names.issue_all(edit state, "laptop", [file_name("a_", "a_")])
  expect names.issue_all(edit state, "laptop", stale.new_names) fails error.Error {
    status: 409,
    ..,
  }

  expect draft(state, "laptop").new_names == [file_name("a:", "a_~2")]
}

type Bulk = files | replaced_files | removed_files | others_names

test "a manifest's memory doesn't grow with anything that isn't the machine's own" {
  var state = State {}
  for (id, folder) in [("laptop", "Small"), ("desktop", "/")] {
    dialect = Dialect(windows())
    state.machines.insert(id, Machine { label: id, dialect, folders: [folder], token_hash: id })
  }

  tree.put(edit state, "Small/a", attachments.fake_file(), unconditional, stamp)
  alone = draft(state, "laptop")

  // These sort before and after the machine's own, and their paths alone come to 4 MB.
  bulk = each(Bulk.all)
  for n in 0..4000 {
    path = "{["Acme", "Small-", "Smaller"][n % 3]}/{n.zero_pad(1000)}"
    if bulk is :others_names {
      state.names.insert(("desktop", path), file_name(path, path))
      continue
    }

    tree.put(edit state, path, attachments.fake_file("x"), unconditional, stamp)
    if bulk is :removed_files { tree.remove(edit state, path, unconditional, stamp) }
    if bulk is :replaced_files {
      tree.put(edit state, path, attachments.fake_file("y"), unconditional, stamp)
    }
  }

  limits = tasks.Limits { memory: 512 << 10 }
  expect tasks.isolated(limits: limits, () => draft(state, "laptop")) == alone
}

// ## Through the route

test "each machine gets names that suit it" with scenarios {
  with_server(() => {
    store_all(["A", "a", "q:/con"])
    expect lines_of(register(linux()).manifest()) == ["A => A", "a => a", "q:/con => q:/con"]
    expect lines_of(register(windows()).manifest()) == ["A => A", "a => a~2", "q:/con => q_/_con"]
    expect owner().post("/manifest", "").status() == 403
  })
}

test "a manifest accounts for all that the token reaches, and nothing else" with scenarios {
  with_server(() => {
    store_all(["w:/a", "w:/b/c/d", "w:x/secret", "secret"])
    manifest = register(windows(6), ["w:", "w:", "new?", "e/f/g"]).manifest()
    expect lines_of(manifest) == ["w:/a => w_/a"] and not manifest.contains("secret")
    expect manifest.int_at("files.0.size") == 4
    expect manifest.json_at("folders")
      == `[{"original":"w:","local":"w_"},{"original":"new?","local":"new_"}]`
    expect manifest.int_at("impossible.size") == 2
    expect manifest.json_at("impossible.0")
      == `{"original":"w:/b/c/d","kind":"file","reason":"too_deep"}`
    expect manifest.json_at("impossible.1")
      == `{"original":"e/f/g","kind":"folder","reason":"too_deep"}`
  })
}

test "a manifest reports each kind of impossible file, every time" with scenarios {
  with_server(() => {
    laptop = register(windows(5))
    store_all(["abc/a"])
    _ = laptop.manifest()
    for n in 1..=9 { store_all(["abc/a{n}"]) }
    store_all(["abc/d/e", "w/x/y/z"])
    for _ in 0..2 {
      manifest = laptop.manifest()
      expect manifest.int_at("files.size") == 9 and manifest.int_at("impossible.size") == 3
      for index, (original, reason) in [
        ("abc/a9", "no_free_name"),
        ("abc/d/e", "no_room"),
        ("w/x/y/z", "too_deep"),
      ] {
        expect manifest.text_at("impossible.{index}.original") == original
        expect manifest.text_at("impossible.{index}.reason") == reason
      }
    }
  })
}

test "a name outlasts new files, a power loss and its own file" with scenarios {
  with_server(() => {
    laptop = register(windows())
    store_all(["a:b"])
    expect lines_of(laptop.manifest()) == ["a:b => a_b"]
    power_loss()
    start([])
    store_all(["a_b"])
    expect lines_of(laptop.manifest()) == ["a:b => a_b", "a_b => a_b~2"]

    expect remove("a:b").status() == 204
    store_all(["a:b/c"])
    expect lines_of(laptop.manifest()) == ["a:b/c => a_b~3/c", "a_b => a_b~2"]
  })
}

// ## Races and failures

test "a manifest that takes several changes to save is sent only once all are saved"
    with scenarios {
  set_time_limit(120s)
  with_server(() => {
    laptop = register(linux())
    files = List.filled_by(13, n => "{n}/{"d/".repeat(38)}a")  // 520 names
    for path in files { store_all([path]) }
    manifest = simulate(() => laptop.manifest())
    if manifest.end is not :status(200) { expect laptop.manifest().status() == 200 }
    power_loss()
    start([])
    for path in files { expect laptop.download(path).body == path }
  })
}

test "whatever fails, the names that were sent stay" with scenarios {
  with_server(() => {
    laptop = register(windows())
    store_all(["d/a"])
    first = simulate(() => laptop.manifest())
    store_all(["D/A"])
    later = lines_of(laptop.manifest())
    expect later.size == 2
    if first.end is :status(200) { expect later == ["D/A => D~2/A", "d/a => d/a"] }
  })
}

test "manifests that are asked for at once agree, while the owner adds a file" with scenarios {
  with_server(() => {
    store_all(["d/a"])
    laptop = register(windows())
    replies = simulate(only: [], () => tasks.map_index(3, index => {
      if index > 0 { store_all([["D/a", "d/A"][index - 1]]) }
      laptop.manifest()
    }))

    last = lines_of(laptop.manifest())
    expect last.size == 3 and replies.any(reply => reply.status() == 200)
    for reply in replies {
      if reply.status() == 200 {
        expect lines_of(reply).all(line => last.has(line))
      } else {
        expect reply.text_at("error") == "name_conflict"
      }
    }
  })
}
