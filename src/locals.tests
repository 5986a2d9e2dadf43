import tasks
import server/scenarios { Reply, anonymous, wait }
import ./clients {
  Headers, Registered, fetch, if_match, if_none_match, laptop_and_mac, lines_of, move, owner, purge,
  refusal_of, register, removal, removed_originals, restore, store, store_all, tag, version_line,
  versions_of, with_server,
}
import ./samples { linux, mac, readme_laptop, windows, windows_with_short_names }

with scenarios

// ## Downloads and uploads

test "files travel to a machine and come back to their own originals" {
  with_server(() => {
    files = ["Client: A/PLAN.txt", "Client: A/aux", "Client: A/plan.txt", "Client? A/plan.txt"]
    store_all(files)
    laptop = register(each(linux(), windows(), windows(12), windows(3)))
    manifest = laptop.manifest()
    for index, path in files {
      local = manifest.text_at("files.{index}.local")
      expect laptop.download(local).body == path
      receipt = laptop.upload(local, "edited {path}")
      expect receipt.status() == 200 and receipt.text_at("original") == path
    }

    for path in files { expect fetch(path).body == "edited {path}" }
    expect lines_of(laptop.manifest()) == lines_of(manifest)
  })
}

test "replies describe a file by its size and hash, and a download has its local name" {
  with_server(() => {
    laptop = register(windows())
    abc = `"size":3,"sha256":"ba7816bf8f01cfea414140de5dae2223b00361a396177a9cb410ff61f20015ad"`
    for reply in [
      store("a:b", "abc"),
      owner().get("/files"),
      laptop.manifest(),
      laptop.upload("a_b", "abc"),
    ] {
      expect reply.body.contains(abc)
    }

    expect laptop.download("a_b").header("content-disposition").contains(`"a_b"`)
  })
}

test "a machine's new file joins the original folder, and keeps its local name" {
  with_server(() => {
    laptop = register(windows(), ["q:"])
    expect laptop.manifest().text_at("folders.0.local") == "q_"
    receipt = laptop.upload("Q_/new/a")
    expect receipt.status() == 201 and fetch("q:/new/a").body == "uploaded"
    store_all(["q:/NEW"])
    expect lines_of(laptop.manifest()) == ["q:/NEW => q_/NEW~2", "q:/new/a => q_/new/a"]
  })
}

test "another spelling leads to the same original, unless that would be a guess" {
  with_server(() => {
    store_all(["café", "straße"])
    laptop = register(mac())
    _ = laptop.manifest()
    expect laptop.upload("CAFE\u{301}").text_at("original") == "café"
    expect laptop.upload("strasse").text_at("error") == "ambiguous_name"
    expect fetch("straße").body == "straße"
  })
}

test "an upload never replaces an original that its name wasn't issued for" {
  with_server(() => {
    store_all(["a long name"])
    laptop = register(windows(6))
    _ = laptop.manifest()
    store_all(["unseen"])
    for path in ["a long name", "unseen"] {
      expect laptop.upload(path).text_at("error") == "not_in_manifest" and fetch(path).body == path
    }
  })
}

test "a removed file's name still leads to it" {
  with_server(() => {
    store_all(["d:/a"])
    laptop = register(windows())
    _ = laptop.manifest()
    expect clients.remove("d:/a").status() == 204
    store_all(["d_/a"])
    expect laptop.download("d_/a").status() == 404
    expect laptop.upload("d_/a").text_at("original") == "d:/a" and fetch("d_/a").body == "d_/a"
  })
}

test "a folder's name doesn't lead to a file that later takes the folder's path" {
  with_server(() => {
    store_all(["d/a"])
    laptop = register(windows())
    _ = laptop.manifest()
    expect clients.remove("d/a").status() == 204
    store_all(["d"])
    expect lines_of(laptop.manifest()) == ["d => d~2"]
    expect laptop.download("d").status() == 404
    expect laptop.upload("d").text_at("error") == "name_conflict"
    expect laptop.upload("d/a").text_at("error") == "not_a_folder"
    expect laptop.download("d~2").body == "d"
  })
}

test "an upload that's refused leaves no file and no name behind" {
  with_server(() => {
    store_all(["d/a"])
    laptop = register(windows(20))
    _ = laptop.manifest()
    for local in ["new/con", "new/a:b/c", "new/{"x".repeat(17)}", "new/{"x".repeat(8188)}"] {
      expect laptop.upload(local).status() == 422
    }

    for local in ["D", "d/a/b"] {
      expect laptop.upload(local).text_at("error") == "name_conflict"
    }

    expect laptop.upload("d/../b").status() == 400
    expect laptop.download("ΐ".repeat(4096)).status() == 404
    store_all(["NEW"])
    expect lines_of(laptop.manifest()) == ["NEW => NEW", "d/a => d/a"]
  })
}

// Each of these has two or more faults. The order is the one that's listed above `admit`.
test "an upload gets the first refusal that applies" {
  with_server(() => {
    store_all(["Acme/d:/a", "Other/straße"])
    laptop = register(readme_laptop())
    _ = laptop.manifest()
    laptop.grant(["Acme"])
    store_all(["Acme/B~1", "Acme/a?", "Acme/file"])
    for (local, plain, with_false_condition) in [
      ("Other/strasse", "ambiguous_name", "ambiguous_name"),
      ("Other/B~1", "out_of_reach", "out_of_reach"),
      ("Acme/B~1", "illegal_name", "illegal_name"),
      ("Acme/a?", "not_in_manifest", "bad_condition"),
      ("Acme/d:/b", "illegal_name", "illegal_name"),
      ("Acme/file/a?", "illegal_name", "illegal_name"),
      ("Acme/file/a", "not_a_folder", "bad_condition"),
    ] {
      expect laptop.upload(local).text_at("error") == plain
      expect laptop.upload(local, "v2", if_match(tag("v1"))).text_at("error")
        == with_false_condition
    }
  })
}

test "an illegal name that's an original's path gets 422 only if it has a short name's shape" {
  with_server(() => {
    stored = ["Acme/Plan?.txt", "Acme/B~1.XLS"]
    for path in stored { expect store(path, "v1").status() == 201 }
    (laptop, _) = laptop_and_mac()
    cases: List<(Headers, Text)> = [
      ([], "409 not_in_manifest"),
      (if_none_match("*"), "412 bad_condition"),
      (if_match("x"), "400 malformed_condition"),
    ]

    for (condition, refusal) in cases {
      expect refusal_of(laptop.upload("Acme/Plan?.txt", "v2", condition)) == refusal
      for local in ["Acme/Other?.txt", "Acme/B~1.XLS"] {
        expect refusal_of(laptop.upload(local, "v2", condition)) == "422 illegal_name"
      }
    }

    expect owner().get("/files").int_at("files.size") == 2
    for path in stored { expect fetch(path).body == "v1" }
  })
}

// ## Removals

test "a machine removes just the original that its name leads to" {
  with_server(() => {
    expect store("Acme/Plan.txt", "one").status() == 201
    expect store("Acme/plan.txt", "two").status() == 201
    (laptop, mac) = laptop_and_mac()
    for (contents, status) in [("one", 412), ("two", 204), ("two", 412)] {
      expect laptop.remove("ACME/PLAN_2.TXT", if_match(tag(contents))).status() == status
    }

    expect laptop.remove("ACME/PLAN_2.TXT").status() == 404
    expect fetch("Acme/Plan.txt").body == "one" and removed_originals() == ["Acme/plan.txt"]
    expect versions_of("Acme/plan.txt") == [version_line("two", laptop.id)]
    expect mac.removed() == [removal("Acme/plan.txt", "two", local: "Acme/plan~2.txt")]
    expect laptop.removed() == [removal("Acme/plan.txt", "two", local: "Acme/plan_2.txt")]
    expect register(windows_with_short_names(), ["Acme"]).removed().is_empty()

    expect restore("Acme/plan.txt", "two").status() == 201 and removed_originals().is_empty()
    expect laptop.removed().is_empty() and mac.removed().is_empty()
    expect laptop.download("Acme/plan_2.txt").body == "two"
    expect mac.download("Acme/plan~2.txt").body == "two"
  })
}

test "a machine can't purge, or remove what it couldn't download" {
  with_server(() => {
    store_all(["Acme/a.txt", "Acme/straße", "Other/b.txt"])
    laptop = register(windows_with_short_names(), ["Acme", "Other"])
    _ = laptop.manifest()
    laptop.grant(["Acme"])
    store_all(["Acme/new.txt"])

    missing = laptop.download("none").body
    conditions: List<Headers> = [[], if_match(tag("y")), if_match("?")]
    for condition in conditions {
      for local in ["Other/b.txt", "Other/none.txt", "Acme/new.txt", "Acme"] {
        refusal = laptop.remove(local, condition)
        expect refusal.status() == 404 and refusal.body == missing
      }

      expect laptop.remove("Acme/strasse", condition).text_at("error") == "ambiguous_name"
    }

    expect laptop.client.delete("/local?path=Acme/a.txt&purge=true").status() == 400
    expect owner().delete("/local?path=Acme/a.txt").status() == 403
    expect anonymous().delete("/local?path=Acme/a.txt").status() == 401
    expect owner().get("/files").int_at("files.size") == 4
  })
}

test "a machine's removal takes the emptied folders, and its upload brings the file back" {
  with_server(() => {
    laptop = register(windows_with_short_names(), ["clients/a:"])
    store_all(["clients/a:/b"])
    _ = laptop.manifest()
    expect laptop.remove("clients/a_/b").status() == 204
    expect store("clients", "x").status() == 201 and purge("clients").status() == 204
    expect laptop.upload("clients/a_/b").status() == 201
      and fetch("clients/a:/b").body == "uploaded"
  })
}

test "a machine is told of a removal only while it reaches the original" {
  with_server(() => {
    store_all(["Other/b.txt"])
    laptop = register(windows_with_short_names(), ["Acme", "Other"])
    _ = laptop.manifest()
    laptop.grant(["Acme"])
    expect clients.remove("Other/b.txt").status() == 204 and laptop.removed().is_empty()
    laptop.grant(["Acme", "Other"])
    expect laptop.removed() == [removal("Other/b.txt", "Other/b.txt")]
  })
}

test "a file is still reported as removed when a folder has taken its path" {
  with_server(() => {
    expect store("Acme/notes", "old").status() == 201
    (laptop, _) = laptop_and_mac()
    expect laptop.remove("Acme/notes").status() == 204
    store_all(["Acme/notes/a.txt"])
    expect laptop.manifest().text_at("files.0.local") == "Acme/notes_2/a.txt"
    expect laptop.removed() == [removal("Acme/notes", "old")]

    refusal = restore("Acme/notes", "old")
    expect refusal.status() == 409 and refusal.text_at("error") == "is_a_folder"
    expect clients.remove("Acme/notes/a.txt").status() == 204
      and restore("Acme/notes", "old").status() == 201
  })
}

test "a purged file is reported as removed, with a null hash" {
  with_server(() => {
    expect store("Acme/a.txt", "v1").status() == 201 and store("Acme/a.txt", "v2").status() == 200
    (laptop, _) = laptop_and_mac()
    expect purge("Acme/a.txt").status() == 204
    expect laptop.removed() == [removal("Acme/a.txt", none)]
  })
}

test "a change of case that's sent as an upload and a removal removes the file" {
  with_server(() => {
    expect store("Acme/plan.txt", "v1").status() == 201
    (laptop, _) = laptop_and_mac()
    receipt = laptop.upload("Acme/Plan.txt", "v1")
    expect receipt.status() == 200 and receipt.text_at("original") == "Acme/plan.txt"
    expect laptop.remove("Acme/plan.txt", if_match(tag("v1"))).status() == 204
    expect owner().get("/files").int_at("files.size") == 0

    expect restore("Acme/plan.txt", "v1").status() == 201
    expect move("Acme/plan.txt", "Acme/Plan.txt").status() == 201
    expect laptop.manifest().text_at("files.0.local") == "Acme/Plan_2.txt"
  })
}

// ## Races

test "of two machines that make the same file at once, one is refused" {
  with_server(() => {
    laptops = [register(windows()), register(mac())]
    replies = simulate(
      only: [],
      () => tasks.map_index(2, index => laptops[index].upload("d/a", "from {index}")),
    )
    winner = if replies[0].status() == 201 { 0 } else { 1 }
    expect replies[winner].status() == 201 and fetch("d/a").body == "from {winner}"
    expect replies[1 - winner].text_at("error") == "not_in_manifest"
  })
}

// Starts a slow upload, and does something else while its body is on the way.
fn Registered.upload_during(self, local: Str, interruption: concurrent fn() -> Reply) -> Reply {
  slow = Registered { ..self, client: @client.with_slow_body(10s) }
  tasks.map_index(2, index => {
    if index == 0 { return slow.upload(local) }
    wait(2s)
    interruption()
  })[0]
}

test "a new file doesn't replace an original that gets its name during the upload" {
  with_server(() => {
    store_all(["a:"])
    laptop = register(windows())
    expect laptop.upload_during("a_", () => laptop.manifest()).status() == 409
    expect fetch("a:").body == "a:"
  })
}

test "an upload saves nothing if its token or its folder is taken away meanwhile" {
  with_server(() => {
    laptop = register(windows())
    (method, part, status) = each(("POST", "token", 401), ("PUT", "folders", 403))
    reply = laptop.upload_during(
      "a",
      () => owner().call(method, "/machines/{laptop.id}/{part}", `{"folders":[]}`),
    )
    expect reply.status() == status and fetch("a").status() == 404
  })
}

test "of removals, a restore and an upload that race from one version, just one is made" {
  with_server(() => {
    expect store("Acme/a", "v1").status() == 201 and store("Acme/a", "v2").status() == 200
    (laptop, mac) = laptop_and_mac()
    seen = if_match(tag("v2"))
    statuses = simulate(only: [], () => tasks.map_index(4, index => match index {
      0 => laptop.remove("Acme/a", seen).status()
      1 => mac.remove("Acme/a", seen).status()
      2 => restore("Acme/a", "v1", seen).status()
      else => mac.upload("Acme/a", "v3", seen).status()
    }))

    expect statuses.count(status => status == 412) == 3
    actors: List<Text> = [laptop.id, mac.id, "owner", mac.id]
    expect statuses.find_where(status => status < 300) is some(winner)
      and versions_of("Acme/a")[0] == version_line("v2", actors[winner])
  })
}
