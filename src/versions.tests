import tasks
import time
import server/scenarios { kill, power_loss, start, wait }
import ./clients {
  count_up, counted_down, discard_versions, fetch, fetch_version, hash, if_match, if_none_match,
  laptop_and_mac, owner, purge, register, removal, remove, removed_originals, restore, store,
  store_in_turn, tag, version_line, versions_of, with_server,
}
import ./disk { count_on_disk }
import ./samples { windows }

with scenarios

// ## Keeping

test "a version says when it was replaced or removed, and by whom" {
  with_server(() => {
    laptop = register(windows())
    expect laptop.upload("a", "first").status() == 201
    expect versions_of("a").is_empty() and versions_of("none").is_empty()
    wait(1h)
    replaced = Clock.now()
    expect laptop.upload("a", "second").status() == 200
    wait(1h)
    removed = Clock.now()
    expect remove("a").status() == 204
    power_loss()
    start([])

    expect versions_of("a") == [version_line("second"), version_line("first", laptop.id)]
    for index, moment in [removed, replaced] {
      until = owner().get("/versions?path=a").text_at("versions.{index}.until")
      expect until.ends_with("Z")
        and time.parse(until) is some(at)
        and moment - 1s < at < moment + 1s
    }
  })
}

test "versions differ from each other and from the current contents" {
  with_server(() => {
    store_in_turn("f", ["a", "a", "b", "a", "b"])
    expect versions_of("f") == [version_line("a")]
    before = owner().get("/versions?path=f").body
    wait(1h)
    store_in_turn("f", ["b"])
    expect owner().get("/versions?path=f").body == before
  })
}

test "a 21st version drops the oldest, and contents that come back drop none" {
  with_server(() => {
    count_up("g", 22)
    expect versions_of("g") == counted_down(21, 2)
    store_in_turn("g", ["22", "21"])
    expect versions_of("g") == [version_line("22")] + counted_down(20, 2)
    expect remove("g").status() == 204
    expect versions_of("g") == [version_line("21"), version_line("22")] + counted_down(20, 3)
  })
}

test "uploads that race lose no version" {
  set_time_limit(120s)
  with_server(() => {
    store_in_turn("Acme/a", ["first"])
    (laptop, _) = laptop_and_mac()
    sent = simulate(only: [], () => tasks.map_index(4, client => List.filled_by(5, turn => {
      contents = "{turn} from {client}"
      reply = if client < 2 { store("Acme/a", contents) } else { laptop.upload("Acme/a", contents) }
      expect reply.status() == 200
      contents
    })))

    (current, earlier) = (fetch("Acme/a").body, versions_of("Acme/a"))
    expect earlier.size == 20
    for contents in sent.flat_map(turns => copy turns) + ["first"] {
      expect (contents == current) != earlier.any(line => line.starts_with(hash(contents)))
      expect fetch_version("Acme/a", contents).body == contents
    }
  })
}

test "whatever fails, a change loses no version" {
  with_server(() => {
    store_in_turn("a", ["v1", "v2"])
    change = each(0..3)
    reply = simulate(() => match change {
      0 => store("a", "v3")
      1 => restore("a", "v1")
      else => remove("a")
    })

    for contents in ["v1", "v2"] { expect fetch_version("a", contents).body == contents }
    if reply.end is :status(200 | 204) { expect versions_of("a")[0] == version_line("v2") }
  })
}

test "removed originals are listed in pages, with their last contents, while they have versions" {
  with_server(() => {
    for path in ["d/é", "back", "d/Z", "discarded", "there"] { store_in_turn(path, ["old", path]) }
    for path in ["d/é", "back", "d/Z", "discarded"] { expect remove(path).status() == 204 }
    expect store("back", "new").status() == 201 and discard_versions("discarded").status() == 204
    expect store("d/Z/a", "in a folder that took its path").status() == 201
    expect removed_originals() == ["d/Z", "d/é"]

    first = owner().get("/files?removed=true&limit=1")
    second = owner().get("/files?removed=true&from={first.text_at("next").percent_encode()}")
    expect first.int_at("files.size") == 1 and first.int_at("files.0.size") == 3
    expect second.text_at("files.0.sha256") == hash("d/é") and second.json_at("next") == "null"
    expect owner().get("/files?removed=false").body == owner().get("/files").body
  })
}

// ## Restoring

test "an edit that a stale upload replaced is brought back" {
  with_server(() => {
    plan = "Acme/Plan?.txt"
    store_in_turn(plan, ["v1"])
    (laptop, mac) = laptop_and_mac()
    expect mac.upload(plan, "work").status() == 200
    expect laptop.upload("Acme/Plan_.txt", "stale").status() == 200
    displaced = [version_line("work", laptop.id), version_line("v1", mac.id)]
    expect versions_of(plan) == displaced and fetch_version(plan, "work").body == "work"

    expect restore(plan, "work", if_match(tag("v1"))).status() == 412
    expect versions_of(plan) == displaced and fetch(plan).body == "stale"
    receipt = restore(plan, "work", if_match(tag("stale")))
    expect receipt.status() == 200 and receipt.text_at("path") == plan
    expect receipt.int_at("size") == 4 and receipt.text_at("sha256") == hash("work")
    restored = owner().get("/versions?path={plan.percent_encode()}").body

    expect owner().delete("/machines/{mac.id}").status() == 204
    wait(1m)
    kill()
    start([])
    expect owner().get("/versions?path={plan.percent_encode()}").body == restored
    expect versions_of(plan) == [version_line("stale"), version_line("v1", mac.id)]
    expect laptop.download("Acme/Plan_.txt").body == "work"
  })
}

test "only an original's own versions are downloaded or restored, whatever the condition" {
  with_server(() => {
    store_in_turn("f", ["a", "b"])
    count_up("g", 22)
    for contents in ["1", "a"] {
      expect fetch_version("g", contents).status() == 404 and restore("g", contents).status() == 404
      for value in [tag("22"), tag("21"), "?"] {
        expect restore("g", contents, if_match(value)).status() == 404
      }
    }

    for sha256 in [hash("2").upper_ascii(), "2", ""] {
      expect owner().get("/file?path=g&sha256={sha256}").status() == 404
      expect owner().post("/restore?path=g&sha256={sha256}", "").status() == 404
    }
  })
}

test "restoring the current version changes nothing, and restoring the oldest drops none" {
  with_server(() => {
    count_up("g", 22)
    expect restore("g", "22").status() == 200 and fetch_version("g", "22").body == "22"
    expect versions_of("g") == counted_down(21, 2)
    expect restore("g", "2").status() == 200 and fetch("g").body == "2"
    expect versions_of("g") == counted_down(22, 3)
  })
}

test "a restore is refused while a folder or a file is in the way, and the version stays" {
  with_server(() => {
    store_in_turn("d/a", ["old"])
    expect remove("d/a").status() == 204
    (obstacle, code) = each(("d/a/b", "is_a_folder"), ("d", "not_a_folder"))
    store_in_turn(obstacle, ["x"])
    expect restore("d/a", "old").text_at("error") == code
    expect remove(obstacle).status() == 204
    expect restore("d/a", "old").status() == 201 and fetch("d/a").body == "old"
  })
}

// ## Discarding

test "a purge keeps nothing, and discarding versions leaves the file" {
  with_server(() => {
    for path in ["a", "b"] { store_in_turn(path, ["v1", "v2"]) }
    expect purge("a", if_match(tag("v1"))).status() == 412
    expect versions_of("a") == [version_line("v1")]
    expect purge("a").status() == 204
    expect versions_of("a").is_empty() and fetch_version("a", "v2").status() == 404
    expect removed_originals().is_empty()

    expect fetch_version("b", "v1").body == "v1"
    for path in ["b", "b", "none"] { expect discard_versions(path).status() == 204 }
    expect fetch_version("b", "v1").status() == 404 and fetch("b").body == "v2"
  })
}

test "a purge of a file that has 20 versions keeps none of the 21" {
  with_server(() => {
    count_up("Acme/a", 21)
    (laptop, _) = laptop_and_mac()
    expect versions_of("Acme/a").size == 20 and purge("Acme/a").status() == 204
    expect versions_of("Acme/a").is_empty() and removed_originals().is_empty()
    for n in 1..=21 { expect fetch_version("Acme/a", "{n}").status() == 404 }
    expect laptop.removed() == [removal("Acme/a", none)]
  })
}

test "versions are discarded only if the condition holds of the current file" {
  with_server(() => {
    store_in_turn("a", ["v1", "v2"])
    expect discard_versions("a", if_match(tag("v1"))).status() == 412
    expect discard_versions("a", if_none_match("*")).status() == 412
    malformed = discard_versions("a", if_match("x"))
    expect malformed.status() == 400 and malformed.text_at("error") == "malformed_condition"
    expect versions_of("a") == [version_line("v1")]
    expect discard_versions("a", if_match(tag("v2"))).status() == 204
    expect fetch("a").body == "v2" and versions_of("a").is_empty()

    expect remove("a").status() == 204
    expect discard_versions("a", if_match(tag("v2"))).status() == 412
    expect versions_of("a") == [version_line("v2")]
    expect discard_versions("a", if_none_match("*")).status() == 204 and versions_of("a").is_empty()
    expect discard_versions("a").status() == 204
    expect discard_versions("a", if_match("*")).status() == 412
  })
}

test "a removal discards nothing unless it's a purge" {
  with_server(() => {
    store_in_turn("a", ["v1"])
    for value in ["", "maybe"] {
      expect owner().delete("/file?path=a&purge={value}").status() == 400
    }

    expect owner().delete("/file?path=a&purge=false").status() == 204
    expect remove("a").status() == 404 and fetch_version("a", "v1").body == "v1"
  })
}

test "a removed original is purged as a file that doesn't exist, even if a folder has its path" {
  with_server(() => {
    store_in_turn("a", ["v1", "v2"])
    expect remove("a").status() == 204
    other = each("b", "a/b")
    store_in_turn(other, ["v1", "v2"])
    for (value, status) in [(tag("v2"), 412), ("*", 412), ("?", 400)] {
      expect purge("a", if_match(value)).status() == status and versions_of("a").size == 2
    }

    expect purge("a", if_none_match("*")).status() == 204
    expect versions_of("a").is_empty() and removed_originals().is_empty()
    expect purge("a").status() == 404
    expect fetch(other).body == "v2" and versions_of(other) == [version_line("v1")]
  })
}

test "a version's disk space is freed when it's dropped, uploaded again, discarded or purged" {
  with_server(() => {
    for n in 1..=25 { store_in_turn("a", ["kept {n}"]) }
    store_in_turn("a", ["kept 25", "kept 10"])
    expect count_on_disk() == 21
    expect discard_versions("a").status() == 204 and count_on_disk() == 1
    store_in_turn("a", ["kept 1"])
    expect purge("a").status() == 204 and count_on_disk() == 0
  })
}
