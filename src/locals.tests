import tasks
import server/scenarios { anonymous }
import ./clients {
  Headers, fetch, if_match, if_none_match, laptop_and_mac, move, owner, purge, refusal_of, register,
  removed_originals, restore, store, store_all, tag, version_line, versions_of, with_server,
}
import ./samples { windows_with_short_names }

with scenarios

// A manifest's `removed`, if it has just this entry, which wasn't moved.
fn just(original: Str, local: Str, last_contents: Str?) -> Text {
  sha256 = if last_contents is some(contents) { tag(contents) } else { "null" }
  "[\{\"original\":\"{original}\",\"local\":\"{local}\",\"sha256\":{sha256},\"moved_to\":null\}]"
}

test "a machine removes just the original that its name leads to" {
  with_server(() => {
    expect store("Acme/Plan.txt", "one").status() == 201
    expect store("Acme/plan.txt", "two").status() == 201
    (laptop, mac) = laptop_and_mac()
    for (contents, status) in [("one", 412), ("two", 204), ("two", 412)] {
      expect laptop.remove("ACME/PLAN_2.TXT", if_match(tag(contents))).status() == status
    }

    expect laptop.remove("ACME/PLAN_2.TXT").status() == 404
    expect fetch("Acme/Plan.txt").body == "one" and removed_originals() == ["Acme/plan.txt"]
    expect versions_of("Acme/plan.txt") == [version_line("two", laptop.id)]
    expect mac.removed() == just("Acme/plan.txt", "Acme/plan~2.txt", "two")
    expect laptop.removed() == just("Acme/plan.txt", "Acme/plan_2.txt", "two")
    expect register(windows_with_short_names(), ["Acme"]).removed() == "[]"

    expect restore("Acme/plan.txt", "two").status() == 201 and removed_originals().is_empty()
    expect laptop.removed() == "[]" and mac.removed() == "[]"
    expect laptop.download("Acme/plan_2.txt").body == "two"
    expect mac.download("Acme/plan~2.txt").body == "two"
  })
}

test "a machine can't purge, or remove what it couldn't download" {
  with_server(() => {
    store_all(["Acme/a.txt", "Acme/straße", "Other/b.txt"])
    laptop = register(windows_with_short_names(), ["Acme", "Other"])
    _ = laptop.manifest()
    laptop.grant(["Acme"])
    store_all(["Acme/new.txt"])

    missing = laptop.download("none").body
    conditions: List<Headers> = [[], if_match(tag("y")), if_match("?")]
    for condition in conditions {
      for local in ["Other/b.txt", "Other/none.txt", "Acme/new.txt", "Acme"] {
        refusal = laptop.remove(local, condition)
        expect refusal.status() == 404 and refusal.body == missing
      }

      expect laptop.remove("Acme/strasse", condition).text_at("error") == "ambiguous_name"
    }

    expect laptop.client.delete("/local?path=Acme/a.txt&purge=true").status() == 400
    expect owner().delete("/local?path=Acme/a.txt").status() == 403
    expect anonymous().delete("/local?path=Acme/a.txt").status() == 401
    expect owner().get("/files").int_at("files.size") == 4
  })
}

test "a machine's removal takes the emptied folders, and its upload brings the file back" {
  with_server(() => {
    laptop = register(windows_with_short_names(), ["clients/a:"])
    store_all(["clients/a:/b"])
    _ = laptop.manifest()
    expect laptop.remove("clients/a_/b").status() == 204
    expect store("clients", "x").status() == 201 and purge("clients").status() == 204
    expect laptop.upload("clients/a_/b").status() == 201
      and fetch("clients/a:/b").body == "uploaded"
  })
}

test "a machine is told of a removal only while it reaches the original" {
  with_server(() => {
    store_all(["Other/b.txt"])
    laptop = register(windows_with_short_names(), ["Acme", "Other"])
    _ = laptop.manifest()
    laptop.grant(["Acme"])
    expect clients.remove("Other/b.txt").status() == 204 and laptop.removed() == "[]"
    laptop.grant(["Acme", "Other"])
    expect laptop.removed() == just("Other/b.txt", "Other/b.txt", "Other/b.txt")
  })
}

test "a file is still reported as removed when a folder has taken its path" {
  with_server(() => {
    expect store("Acme/notes", "old").status() == 201
    (laptop, _) = laptop_and_mac()
    expect laptop.remove("Acme/notes").status() == 204
    store_all(["Acme/notes/a.txt"])
    expect laptop.manifest().text_at("files.0.local") == "Acme/notes_2/a.txt"
    expect laptop.removed() == just("Acme/notes", "Acme/notes", "old")

    refusal = restore("Acme/notes", "old")
    expect refusal.status() == 409 and refusal.text_at("error") == "is_a_folder"
    expect clients.remove("Acme/notes/a.txt").status() == 204
      and restore("Acme/notes", "old").status() == 201
  })
}

test "a purged file is reported as removed, with a null hash" {
  with_server(() => {
    expect store("Acme/a.txt", "v1").status() == 201 and store("Acme/a.txt", "v2").status() == 200
    (laptop, _) = laptop_and_mac()
    expect purge("Acme/a.txt").status() == 204
    expect laptop.removed() == just("Acme/a.txt", "Acme/a.txt", none)
  })
}

test "of removals, a restore and an upload that race from one version, just one is made" {
  with_server(() => {
    expect store("Acme/a", "v1").status() == 201 and store("Acme/a", "v2").status() == 200
    (laptop, mac) = laptop_and_mac()
    seen = if_match(tag("v2"))
    statuses = simulate(only: [], () => tasks.map_index(4, index => match index {
      0 => laptop.remove("Acme/a", seen).status()
      1 => mac.remove("Acme/a", seen).status()
      2 => restore("Acme/a", "v1", seen).status()
      else => mac.upload("Acme/a", "v3", seen).status()
    }))

    expect statuses.count(status => status == 412) == 3
    actors: List<Text> = [laptop.id, mac.id, "owner", mac.id]
    expect statuses.find_where(status => status < 300) is some(winner)
      and versions_of("Acme/a")[0] == version_line("v2", actors[winner])
  })
}

test "a change of case that's sent as an upload and a removal removes the file" {
  with_server(() => {
    expect store("Acme/plan.txt", "v1").status() == 201
    (laptop, _) = laptop_and_mac()
    receipt = laptop.upload("Acme/Plan.txt", "v1")
    expect receipt.status() == 200 and receipt.text_at("original") == "Acme/plan.txt"
    expect laptop.remove("Acme/plan.txt", if_match(tag("v1"))).status() == 204
    expect owner().get("/files").int_at("files.size") == 0

    expect restore("Acme/plan.txt", "v1").status() == 201
    expect move("Acme/plan.txt", "Acme/Plan.txt").status() == 201
    expect laptop.manifest().text_at("files.0.local") == "Acme/Plan_2.txt"
  })
}

test "an illegal name that's an original's path gets 422 only if it has a short name's shape" {
  with_server(() => {
    stored = ["Acme/Plan?.txt", "Acme/B~1.XLS"]
    for path in stored { expect store(path, "v1").status() == 201 }
    (laptop, _) = laptop_and_mac()
    cases: List<(Headers, Text)> = [
      ([], "409 not_in_manifest"),
      (if_none_match("*"), "412 bad_condition"),
      (if_match("x"), "400 malformed_condition"),
    ]

    for (condition, refusal) in cases {
      expect refusal_of(laptop.upload("Acme/Plan?.txt", "v2", condition)) == refusal
      for local in ["Acme/Other?.txt", "Acme/B~1.XLS"] {
        expect refusal_of(laptop.upload(local, "v2", condition)) == "422 illegal_name"
      }
    }

    expect owner().get("/files").int_at("files.size") == 2
    for path in stored { expect fetch(path).body == "v1" }
  })
}
