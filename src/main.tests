// These tests run the real server on a simulated network, disk and clock.
import tasks
import server/scenarios { Reply, start, wait }
import ./clients {
  Registered, bearer, fetch, lines_of, owner, register, remove, store, store_all, with_server,
}
import ./samples { linux, mac, windows }

with scenarios

test "the server won't start with an owner's token of under 16 bytes" {
  scenarios.run(main, autostart: false, () => {
    expect scenarios.run_command(each("", "OWNER_TOKEN={"k".repeat(15)}")).exit_code == 2
    start(["OWNER_TOKEN={"k".repeat(16)}"])
    expect bearer("owner", "k".repeat(16)).get("/files").status() == 200
  })
}

// ## Local names

test "files travel to a machine and come back to their own originals" {
  with_server(() => {
    files = ["Client: A/PLAN.txt", "Client: A/aux", "Client: A/plan.txt", "Client? A/plan.txt"]
    store_all(files)
    laptop = register(each(linux(), windows(), windows(12), windows(3)))
    manifest = laptop.manifest()
    for index, path in files {
      local = manifest.text_at("files.{index}.local")
      expect laptop.download(local).body == path
      receipt = laptop.upload(local, "edited {path}")
      expect receipt.status() == 200 and receipt.text_at("original") == path
    }

    for path in files { expect fetch(path).body == "edited {path}" }
    expect lines_of(laptop.manifest()) == lines_of(manifest)
  })
}

test "replies describe a file by its size and hash, and a download has its local name" {
  with_server(() => {
    laptop = register(windows())
    abc = `"size":3,"sha256":"ba7816bf8f01cfea414140de5dae2223b00361a396177a9cb410ff61f20015ad"`
    for reply in [
      store("a:b", "abc"),
      owner().get("/files"),
      laptop.manifest(),
      laptop.upload("a_b", "abc"),
    ] {
      expect reply.body.contains(abc)
    }

    expect laptop.download("a_b").header("content-disposition").contains(`"a_b"`)
  })
}

test "a machine's new file joins the original folder, and keeps its local name" {
  with_server(() => {
    laptop = register(windows(), ["q:"])
    expect laptop.manifest().text_at("folders.0.local") == "q_"
    receipt = laptop.upload("Q_/new/a")
    expect receipt.status() == 201 and fetch("q:/new/a").body == "uploaded"
    store_all(["q:/NEW"])
    expect lines_of(laptop.manifest()) == ["q:/NEW => q_/NEW~2", "q:/new/a => q_/new/a"]
  })
}

test "another spelling leads to the same original, unless that would be a guess" {
  with_server(() => {
    store_all(["café", "straße"])
    laptop = register(mac())
    _ = laptop.manifest()
    expect laptop.upload("CAFE\u{301}").text_at("original") == "café"
    expect laptop.upload("strasse").text_at("error") == "ambiguous_name"
    expect fetch("straße").body == "straße"
  })
}

test "an upload never replaces an original that its name wasn't issued for" {
  with_server(() => {
    store_all(["a long name"])
    laptop = register(windows(6))
    _ = laptop.manifest()
    store_all(["unseen"])
    for path in ["a long name", "unseen"] {
      expect laptop.upload(path).text_at("error") == "not_in_manifest" and fetch(path).body == path
    }
  })
}

test "a removed file's name still leads to it" {
  with_server(() => {
    store_all(["d:/a"])
    laptop = register(windows())
    _ = laptop.manifest()
    expect remove("d:/a").status() == 204
    store_all(["d_/a"])
    expect laptop.download("d_/a").status() == 404
    expect laptop.upload("d_/a").text_at("original") == "d:/a" and fetch("d_/a").body == "d_/a"
  })
}

test "a folder's name doesn't lead to a file that later takes the folder's path" {
  with_server(() => {
    store_all(["d/a"])
    laptop = register(windows())
    _ = laptop.manifest()
    expect remove("d/a").status() == 204
    store_all(["d"])
    expect lines_of(laptop.manifest()) == ["d => d~2"]
    expect laptop.download("d").status() == 404
    expect laptop.upload("d").text_at("error") == "name_conflict"
    expect laptop.upload("d/a").text_at("error") == "not_a_folder"
    expect laptop.download("d~2").body == "d"
  })
}

test "an upload that's refused leaves no file and no name behind" {
  with_server(() => {
    store_all(["d/a"])
    laptop = register(windows(20))
    _ = laptop.manifest()
    for local in ["new/con", "new/a:b/c", "new/{"x".repeat(17)}", "new/{"x".repeat(8188)}"] {
      expect laptop.upload(local).status() == 422
    }

    for local in ["D", "d/a/b"] {
      expect laptop.upload(local).text_at("error") == "name_conflict"
    }

    expect laptop.upload("d/../b").status() == 400
    expect laptop.download("ΐ".repeat(4096)).status() == 404
    store_all(["NEW"])
    expect lines_of(laptop.manifest()) == ["NEW => NEW", "d/a => d/a"]
  })
}

test "a token reaches only the folders that it has now" {
  with_server(() => {
    store_all(["acme/a", "ACME/a", "rival/a"])
    laptop = register(windows(), ["acme"])
    _ = laptop.manifest()
    expect laptop.download("ACME/a").body == "acme/a"
    for local in ["rival/a", "rival/b", "acme2/a", "a"] {
      expect laptop.download(local).status() == 404 and laptop.upload(local).status() == 403
    }

    laptop.grant([])
    expect laptop.download("acme/a").status() == 404 and laptop.upload("acme/a").status() == 403
    laptop.grant(["ACME", "acme"])
    expect lines_of(laptop.manifest()) == ["ACME/a => ACME~2/a", "acme/a => acme/a"]
  })
}

// ## Races and failures

test "of two machines that make the same file at once, one is refused" {
  with_server(() => {
    laptops = [register(windows()), register(mac())]
    replies = simulate(
      only: [],
      () => tasks.map_index(2, index => laptops[index].upload("d/a", "from {index}")),
    )
    winner = if replies[0].status() == 201 { 0 } else { 1 }
    expect replies[winner].status() == 201 and fetch("d/a").body == "from {winner}"
    expect replies[1 - winner].text_at("error") == "not_in_manifest"
  })
}

// Starts a slow upload, and does something else while its body is on the way.
fn Registered.upload_during(self, local: Str, interruption: concurrent fn() -> Reply) -> Reply {
  slow = Registered { ..self, client: @client.with_slow_body(10s) }
  tasks.map_index(2, index => {
    if index == 0 { return slow.upload(local) }
    wait(2s)
    interruption()
  })[0]
}

test "a new file doesn't replace an original that gets its name during the upload" {
  with_server(() => {
    store_all(["a:"])
    laptop = register(windows())
    expect laptop.upload_during("a_", () => laptop.manifest()).status() == 409
    expect fetch("a:").body == "a:"
  })
}

test "an upload saves nothing if its token or its folder is taken away meanwhile" {
  with_server(() => {
    laptop = register(windows())
    (method, part, status) = each(("POST", "token", 401), ("PUT", "folders", 403))
    reply = laptop.upload_during(
      "a",
      () => owner().call(method, "/machines/{laptop.id}/{part}", `{"folders":[]}`),
    )
    expect reply.status() == status and fetch("a").status() == 404
  })
}
