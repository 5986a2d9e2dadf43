// These tests run the real server on a simulated network, disk and clock.
import tasks
import server/scenarios { Reply, set_disk_fault, start, stored_rows, wait }
import ./clients {
  Registered, bearer, fetch, if_match, if_none_match, lines_of, owner, register, remove, store,
  store_all, tag, with_server,
}
import ./samples { linux, mac, windows }

with scenarios

test "the server won't start with an owner's token of under 16 bytes" {
  scenarios.run(main, autostart: false, () => {
    expect scenarios.run_command(each("", "OWNER_TOKEN={"k".repeat(15)}")).exit_code == 2
    start(["OWNER_TOKEN={"k".repeat(16)}"])
    expect bearer("owner", "k".repeat(16)).get("/files").status() == 200
  })
}

// ## Local names

test "files travel to a machine and come back to their own originals" {
  with_server(() => {
    files = ["Client: A/PLAN.txt", "Client: A/aux", "Client: A/plan.txt", "Client? A/plan.txt"]
    store_all(files)
    laptop = register(each(linux(), windows(), windows(12), windows(3)))
    manifest = laptop.manifest()
    for index, path in files {
      local = manifest.text_at("files.{index}.local")
      expect laptop.download(local).body == path
      receipt = laptop.upload(local, "edited {path}")
      expect receipt.status() == 200 and receipt.text_at("original") == path
    }

    for path in files { expect fetch(path).body == "edited {path}" }
    expect lines_of(laptop.manifest()) == lines_of(manifest)
  })
}

test "replies describe a file by its size and hash, and a download has its local name" {
  with_server(() => {
    laptop = register(windows())
    abc = `"size":3,"sha256":"ba7816bf8f01cfea414140de5dae2223b00361a396177a9cb410ff61f20015ad"`
    for reply in [
      store("a:b", "abc"),
      owner().get("/files"),
      laptop.manifest(),
      laptop.upload("a_b", "abc"),
    ] {
      expect reply.body.contains(abc)
    }

    expect laptop.download("a_b").header("content-disposition").contains(`"a_b"`)
  })
}

test "a machine's new file joins the original folder, and keeps its local name" {
  with_server(() => {
    laptop = register(windows(), ["q:"])
    expect laptop.manifest().text_at("folders.0.local") == "q_"
    receipt = laptop.upload("Q_/new/a")
    expect receipt.status() == 201 and fetch("q:/new/a").body == "uploaded"
    store_all(["q:/NEW"])
    expect lines_of(laptop.manifest()) == ["q:/NEW => q_/NEW~2", "q:/new/a => q_/new/a"]
  })
}

test "another spelling leads to the same original, unless that would be a guess" {
  with_server(() => {
    store_all(["café", "straße"])
    laptop = register(mac())
    _ = laptop.manifest()
    expect laptop.upload("CAFE\u{301}").text_at("original") == "café"
    expect laptop.upload("strasse").text_at("error") == "ambiguous_name"
    expect fetch("straße").body == "straße"
  })
}

test "an upload never replaces an original that its name wasn't issued for" {
  with_server(() => {
    store_all(["a long name"])
    laptop = register(windows(6))
    _ = laptop.manifest()
    store_all(["unseen"])
    for path in ["a long name", "unseen"] {
      expect laptop.upload(path).text_at("error") == "not_in_manifest" and fetch(path).body == path
    }
  })
}

test "a removed file's name still leads to it" {
  with_server(() => {
    store_all(["d:/a"])
    laptop = register(windows())
    _ = laptop.manifest()
    expect remove("d:/a").status() == 204
    store_all(["d_/a"])
    expect laptop.download("d_/a").status() == 404
    expect laptop.upload("d_/a").text_at("original") == "d:/a" and fetch("d_/a").body == "d_/a"
  })
}

test "a folder's name doesn't lead to a file that later takes the folder's path" {
  with_server(() => {
    store_all(["d/a"])
    laptop = register(windows())
    _ = laptop.manifest()
    expect remove("d/a").status() == 204
    store_all(["d"])
    expect lines_of(laptop.manifest()) == ["d => d~2"]
    expect laptop.download("d").status() == 404
    expect laptop.upload("d").text_at("error") == "name_conflict"
    expect laptop.upload("d/a").text_at("error") == "not_a_folder"
    expect laptop.download("d~2").body == "d"
  })
}

test "an upload that's refused leaves no file and no name behind" {
  with_server(() => {
    store_all(["d/a"])
    laptop = register(windows(20))
    _ = laptop.manifest()
    for local in ["new/con", "new/a:b/c", "new/{"x".repeat(17)}", "new/{"x".repeat(8188)}"] {
      expect laptop.upload(local).status() == 422
    }

    for local in ["D", "d/a/b"] {
      expect laptop.upload(local).text_at("error") == "name_conflict"
    }

    expect laptop.upload("d/../b").status() == 400
    expect laptop.download("ΐ".repeat(4096)).status() == 404
    store_all(["NEW"])
    expect lines_of(laptop.manifest()) == ["NEW => NEW", "d/a => d/a"]
  })
}

test "a token reaches only the folders that it has now" {
  with_server(() => {
    store_all(["acme/a", "ACME/a", "rival/a"])
    laptop = register(windows(), ["acme"])
    _ = laptop.manifest()
    expect laptop.download("ACME/a").body == "acme/a"
    for local in ["rival/a", "rival/b", "acme2/a", "a"] {
      expect laptop.download(local).status() == 404 and laptop.upload(local).status() == 403
    }

    laptop.grant([])
    expect laptop.download("acme/a").status() == 404 and laptop.upload("acme/a").status() == 403
    laptop.grant(["ACME", "acme"])
    expect lines_of(laptop.manifest()) == ["ACME/a => ACME~2/a", "acme/a => acme/a"]
  })
}

// ## Conditions

test "a stale copy doesn't replace a later edit" {
  with_server(() => {
    laptop = register(windows(230), ["Acme"])
    expect store("Acme/Plan?.txt", "v1").status() == 201
    expect lines_of(laptop.manifest()) == ["Acme/Plan?.txt => Acme/Plan_.txt"]
    expect store("Acme/Plan?.txt", "v2", if_match(tag("v1"))).status() == 200

    stale = laptop.upload("Acme/Plan_.txt", "v3", if_match(tag("v1")))
    expect stale.status() == 412 and stale.text_at("error") == "bad_condition"
    expect fetch("Acme/Plan?.txt").body == "v2"

    either = if_match("{tag("v1")}, {tag("v2")}")
    expect laptop.upload("acme/PLAN_.TXT", "v3", either).status() == 200
    expect fetch("Acme/Plan?.txt").body == "v3"
  })
}

test "a new file doesn't replace an original whose manifest was lost" {
  with_server(() => {
    laptop = register(windows(230), ["Acme"])
    expect store("Acme/notes:1.txt", "mine").status() == 201
    _ = laptop.manifest()
    expect laptop.upload("Acme/notes_1.txt", "new", if_none_match("*")).status() == 412
    expect fetch("Acme/notes:1.txt").body == "mine"
    for status in [201, 412] {
      expect laptop.upload("Acme/new.txt", "new", if_none_match("*")).status() == status
    }
  })
}

test "a removal has a condition too, and an edit doesn't undo one" {
  with_server(() => {
    laptop = register(windows(230), ["Acme"])
    expect store("Acme/a.txt", "v1").status() == 201
    _ = laptop.manifest()
    expect remove("Acme/a.txt", if_match(tag("v2"))).status() == 412
    expect remove("Acme/a.txt", if_match(tag("v1"))).status() == 204
    expect laptop.upload("Acme/a.txt", "v2", if_match(tag("v1"))).status() == 412
    expect fetch("Acme/a.txt").status() == 404
    expect laptop.upload("Acme/a.txt").status() == 201
  })
}

test "a condition tells nothing of a file out of reach, and a false one issues no name" {
  with_server(() => {
    laptop = register(windows(230), ["Acme"])
    expect store("Other/a.txt", "secret").status() == 201
    plain = laptop.upload("Other/a.txt")
    for condition in [
      if_match(tag("secret")),
      if_match(tag("v1")),
      if_none_match("*"),
      if_match("?"),
    ] {
      refusal = laptop.upload("Other/a.txt", "v2", condition)
      expect refusal.status() == 403 and refusal.body == plain.body
    }

    expect laptop.upload("Acme/NEW.txt", "v1", if_match("*")).status() == 412
    expect stored_rows("names").is_empty()
    store_all(["Acme/new.txt"])
    expect lines_of(laptop.manifest()) == ["Acme/new.txt => Acme/new.txt"]
  })
}

test "a condition is judged when the upload is saved, and not when it begins" {
  with_server(() => {
    laptop = register(windows(230), ["Acme"])
    expect store("Acme/a", "v1").status() == 201
    _ = laptop.manifest()
    (expected, status, kept) = each(("v1", 412, "v2"), ("v2", 200, "v3"))
    head = "PUT /local?path=Acme/a HTTP/1.1\r\nhost: 127.0.0.1\r\nif-match: {tag(expected)}\r\n"
      + "authorization: {laptop.client.headers[0].1}\r\ncontent-length: 2\r\n\r\n"
    expect scenarios.write("upload", "{head}v", 2s)[0].end is :gave_up
    expect store("Acme/a", "v2").status() == 200
    expect scenarios.write("upload", "3", 2s)[0].status() == status
    expect fetch("Acme/a").body == kept
  })
}

// ## Races and failures

// The owner has stored "a:", which a manifest would call "a_", and the machine makes its own "a_".
// Returns the upload's reply and then the manifest's. A negative `head_start` is the manifest's.
fn Registered.race_for_name(self, head_start: Duration) -> List<Reply> {
  tasks.map_index(2, index => {
    wait(max(if index == 0 { 0s - head_start } else { head_start }, 0s))
    if index == 0 { @upload("a_") } else { @manifest() }
  })
}

fn Registered.expect_one_meaning(self, replies: [Reply]) {
  last = lines_of(@manifest())
  match replies[0].status() {
    201 => expect last == ["a: => a_~2", "a_ => a_"] and fetch("a:").body == "a:"
    200 => expect last == ["a: => a_"] and fetch("a:").body == "uploaded"
    else => {
      expect replies[0].text_at("error") == "name_conflict"
      expect last == ["a: => a_"] and fetch("a:").body == "a:"
    }
  }

  if replies[1].status() == 200 {
    expect lines_of(replies[1]) == last
  } else {
    expect replies[1].text_at("error") == "name_conflict" and replies[0].status() == 201
  }
}

test "when a manifest and an upload want the same name, it gets one meaning" {
  with_server(() => {
    store_all(["a:"])
    laptop = register(windows())
    laptop.expect_one_meaning(simulate(only: [], () => laptop.race_for_name(0s)))
  })
}

// A slow disk holds each request between its reading and its saving.
test "that race can end in four ways, and each leaves the name one meaning" {
  with_server(() => {
    var endings = List<(Int, Int)>()
    for step in -8..16 {
      store_all(["a:"])
      laptop = register(windows())
      wait(1m)  // Freeing the last round's files on a disk this slow can make an upload get 503.
      set_disk_fault(:slow(1s))
      replies = laptop.race_for_name(250ms + 500ms * step)
      set_disk_fault(:ok)
      laptop.expect_one_meaning(replies)
      endings.push_unique((replies[0].status(), replies[1].status()))
      for path in ["a:", "a_"] { _ = remove(path) }
    }

    expect endings == [(200, 200), (409, 200), (201, 409), (201, 200)]
  })
}

test "of two machines that make the same file at once, one is refused" {
  with_server(() => {
    laptops = [register(windows()), register(mac())]
    replies = simulate(
      only: [],
      () => tasks.map_index(2, index => laptops[index].upload("d/a", "from {index}")),
    )
    winner = if replies[0].status() == 201 { 0 } else { 1 }
    expect replies[winner].status() == 201 and fetch("d/a").body == "from {winner}"
    expect replies[1 - winner].text_at("error") == "not_in_manifest"
  })
}

test "of changes that race from one version, just one is made" {
  with_server(() => {
    store_all(["a"])
    laptops = [register(windows()), register(mac())]
    for laptop in laptops { _ = laptop.manifest() }
    replies = simulate(only: [], () => tasks.map_index(4, index => match index {
      0 | 1 => laptops[index].upload("a", "from {index}", if_match(tag("a")))
      2 => store("a", "from 2", if_match(tag("a")))
      else => remove("a", if_match(tag("a")))
    }))

    expect replies.count(reply => reply.status() == 412) == 3
    match replies.find_where(reply => reply.status() == 200) {
      some(winner) => expect fetch("a").body == "from {winner}"
      none => expect replies[3].status() == 204 and fetch("a").status() == 404
    }
  })
}

test "of uploads that race to make a file or to replace one version, just one is saved" {
  with_server(() => {
    laptops = [register(windows()), register(mac())]
    (condition, status) = each((if_none_match("*"), 201), (if_match(tag("a")), 200))
    if status == 200 { store_all(["a"]) }
    for laptop in laptops { _ = laptop.manifest() }
    statuses = simulate(only: [], () => tasks.map_index(3, index => match index {
      0 | 1 => laptops[index].upload("a", "from {index}", condition).status()
      else => store("a", "from 2", condition).status()
    }))

    expect statuses.sorted() == [status, 412, 412]
    expect statuses.find(status) is some(winner) and fetch("a").body == "from {winner}"
  })
}

// Starts a slow upload, and does something else while its body is on the way.
fn Registered.upload_during(self, local: Str, interruption: concurrent fn() -> Reply) -> Reply {
  slow = Registered { ..self, client: @client.with_slow_body(10s) }
  tasks.map_index(2, index => {
    if index == 0 { return slow.upload(local) }
    wait(2s)
    interruption()
  })[0]
}

test "a new file doesn't replace an original that gets its name during the upload" {
  with_server(() => {
    store_all(["a:"])
    laptop = register(windows())
    expect laptop.upload_during("a_", () => laptop.manifest()).status() == 409
    expect fetch("a:").body == "a:"
  })
}

test "an upload saves nothing if its token or its folder is taken away meanwhile" {
  with_server(() => {
    laptop = register(windows())
    (method, part, status) = each(("POST", "token", 401), ("PUT", "folders", 403))
    reply = laptop.upload_during(
      "a",
      () => owner().call(method, "/machines/{laptop.id}/{part}", `{"folders":[]}`),
    )
    expect reply.status() == status and fetch("a").status() == 404
  })
}

test "whatever fails, an upload and its name are saved together" {
  with_server(() => {
    laptop = register(windows())
    reply = simulate(() => laptop.upload("a"))
    store_all(["A"])
    lines = lines_of(laptop.manifest())
    if reply.end is :status(201) or lines != ["A => A"] {
      expect lines == ["A => A~2", "a => a"] and laptop.download("a").body == "uploaded"
    }
  })
}
