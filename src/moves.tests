// The owner's moves, as the owner and machines see them.
import tasks
import server/scenarios { kill, power_loss, start, stored_rows, wait }
import ./clients {
  count_up, counted_down, discard_versions, fetch, fetch_version, hash, if_match, if_none_match,
  laptop_and_mac, move, owner, purge, refusal_of, removal, remove, removed_originals, store,
  store_all, store_in_turn, tag, version_line, versions_of, with_server,
}
import ./disk { count_on_disk, flip_a_bit, store_blob }

with scenarios

test "a moved file gets a new name, and its versions stay behind" {
  with_server(() => {
    (draft, plan) = ("Acme/draft.txt", "Acme/Final/Plan?.txt")
    expect store(draft, "v1").status() == 201 and store(draft, "v2").status() == 200
    (laptop, _) = laptop_and_mac()
    receipt = move(draft, plan)
    expect receipt.status() == 201 and receipt.text_at("path") == plan
    expect receipt.int_at("size") == 2 and receipt.text_at("sha256") == hash("v2")

    for _ in 0..2 {
      manifest = laptop.manifest()
      expect manifest.int_at("files.size") == 1
      expect manifest.text_at("files.0.local") == "Acme/Final/Plan_.txt"
      expect laptop.download("Acme/Final/Plan_.txt").body == "v2"
      expect laptop.removed() == [removal(draft, "v2", plan)]
      expect versions_of(draft) == [version_line("v2"), version_line("v1")]
      expect versions_of(plan).is_empty() and removed_originals() == [draft]
      kill()
      start([])
    }
  })
}

test "a move gets the first refusal that applies, and then changes nothing" {
  with_server(() => {
    (a, b, c) = ("Acme/a.txt", "Acme/d/b.txt", "Acme/c.txt")
    expect store(a, "one").status() == 201 and store(b, "two").status() == 201
    (laptop, _) = laptop_and_mac()
    before = stored_rows("tree")

    for to in [b, a] { expect refusal_of(move(a, to)) == "409 already_exists" }

    for path in [a, b] { expect refusal_of(move(path, "Acme/d")) == "409 is_a_folder" }

    for to in ["{a}/x", "{b}/x/y"] { expect refusal_of(move(a, to)) == "409 not_a_folder" }
    for query in ["path={a}&to=Acme/../x", "path={a}", "path={a}&to=", "to={c}"] {
      expect owner().post("/move?{query}", "").status() == 400
    }

    for path in ["Acme/d", "Acme/none"] {
      expect move(path, a).status() == 404
      expect refusal_of(move(path, a, if_match("*"))) == "412 bad_condition"
      expect refusal_of(move(path, a, if_match("?"))) == "400 malformed_condition"
      expect move(path, "x".repeat(1025), if_match("*")).status() == 400
    }

    expect laptop.client.post("/move?path={a}&to={c}", "").status() == 403
    expect move(a, c, if_match(tag("two"))).status() == 412
    expect move(a, c, if_none_match("*")).status() == 412
    expect stored_rows("tree") == before and stored_rows("archive").is_empty()
    expect move(a, c, if_match(tag("one"))).status() == 201
  })
}

test "a machine is told of each move as it was made, until a file is back at the old path" {
  with_server(() => {
    (a, b, c) = ("Acme/a.txt", "Acme/b.txt", "Acme/c.txt")
    expect store(a, "x").status() == 201
    (laptop, _) = laptop_and_mac()
    expect move(a, b).status() == 201 and laptop.removed() == [removal(a, "x", b)]
    expect move(b, c).status() == 201
    expect laptop.removed() == [removal(a, "x", b), removal(b, "x", c)]

    expect move(c, a).status() == 201
    expect laptop.manifest().text_at("files.0.local") == a and versions_of(a).is_empty()
    others: List<Text> = [removal(b, "x", c), removal(c, "x", a)]
    expect laptop.removed() == others
    expect laptop.remove(a).status() == 204
    expect laptop.removed() == [removal(a, "x")] + others
  })
}

test "moved_to may name a path that now holds another file" {
  with_server(() => {
    expect store("Acme/a", "one").status() == 201
    (laptop, _) = laptop_and_mac()
    expect move("Acme/a", "Acme/b").status() == 201
    expect move("Acme/b", "Acme/c").status() == 201
    expect store("Acme/b", "two").status() == 201

    manifest = laptop.manifest()
    expect manifest.json_at("removed") == "[{removal("Acme/a", "one", "Acme/b")}]"
    expect manifest.int_at("files.size") == 2
    for index, (original, contents) in [("Acme/b", "two"), ("Acme/c", "one")] {
      expect manifest.text_at("files.{index}.original") == original
      expect manifest.text_at("files.{index}.sha256") == hash(contents)
    }
  })
}

test "a move is forgotten with the old path's versions, and the moved file stays" {
  with_server(() => {
    (a, b) = ("Acme/a.txt", "Acme/b.txt")
    expect store(a, "x").status() == 201
    (laptop, _) = laptop_and_mac()
    expect move(a, b).status() == 201
    expect purge(a, if_match(tag("x"))).status() == 412
    reply = if each(true, false) { purge(a) } else { discard_versions(a) }
    expect reply.status() == 204 and purge(a).status() == 404
    for _ in 0..2 {
      expect laptop.removed() == [removal(a, none)]
      expect fetch(b).body == "x" and laptop.download(b).body == "x"
      kill()
      start([])
    }
  })
}

test "a move changes the versions at each end as a removal and an upload would" {
  with_server(() => {
    count_up("a", 21)
    count_up("b", 22)
    expect remove("b").status() == 204 and move("a", "b").status() == 201
    expect versions_of("a") == counted_down(21, 2)
    expect versions_of("b") == [version_line("22")] + counted_down(20, 3)
  })
}

// ## Stored copies

test "a moved file's bytes are stored once, for as long as either path has them" {
  with_server(() => {
    store_in_turn("a", ["kept 1"])
    expect move("a", "b").status() == 201 and count_on_disk() == 1
    (first, last) = each(("a", "b"), ("b", "a"))
    expect purge(first).status() == 204 and count_on_disk() == 1
    kill()
    start([])
    expect count_on_disk() == 1 and fetch_version(last, "kept 1").body == "kept 1"
    expect purge(last).status() == 204 and count_on_disk() == 0
  })
}

fn is_intact_at(path: Str, contents: Str) -> Bool {
  reply = fetch_version(path, contents)
  reply.status() == 200 and reply.body == contents
}

test "a move onto an earlier upload of the same contents keeps whichever copy is good" {
  with_server(() => {
    contents = "kept ".repeat(260)
    first = store_blob("dst", contents)
    expect remove("dst").status() == 204
    second = store_blob("src", contents)
    damaged: Text? = each(some(second), some(first), none)
    if damaged is some(blob) { flip_a_bit(blob) }
    receipt = move("src", "dst")
    expect receipt.status() == 201 and receipt.text_at("sha256") == hash(contents)
    for _ in 0..2 {
      wait(1m)
      expect is_intact_at("src", contents) or is_intact_at("dst", contents)
      expect versions_of("dst").is_empty() and versions_of("src") == [version_line(contents)]
      expect removed_originals() == ["src"]
      kill()
      start([])
    }

    if damaged is none { expect fetch("dst").body == contents }
    expect purge("src").status() == 204 and purge("dst").status() == 204 and count_on_disk() == 0
  })
}

test "a damaged copy that a move made current is mended by storing it again" {
  with_server(() => {
    contents = "kept ".repeat(260)
    first = store_blob("dst", contents)
    expect remove("dst").status() == 204 and store("src", contents).status() == 201
    flip_a_bit(first)
    expect move("src", "dst").status() == 201
    expect fetch("dst").status() == 503 and is_intact_at("src", contents)

    expect store("dst", contents).status() == 200 and purge("src").status() == 204
    kill()
    start([])
    expect fetch("dst").body == contents and versions_of("dst").is_empty()
  })
}

// ## Races and failures

test "of two moves to one path, one is refused and its file stays" {
  with_server(() => {
    files = [("Acme/a.txt", "one"), ("Acme/b.txt", "two")]
    for (path, contents) in files { expect store(path, contents).status() == 201 }
    replies =
      simulate(only: [], () => tasks.map_index(2, index => move(files[index].0, "Acme/c.txt")))
    (winner, loser) = if replies[0].status() == 201 { (0, 1) } else { (1, 0) }
    expect replies[winner].status() == 201 and fetch("Acme/c.txt").body == files[winner].1
    expect refusal_of(replies[loser]) == "409 already_exists"
    expect fetch(files[loser].0).body == files[loser].1 and fetch(files[winner].0).status() == 404
  })
}

test "moves that race with an upload neither replace it nor copy their file" {
  with_server(() => {
    store_all(["a"])
    statuses = simulate(only: [], () => tasks.map_index(3, index => match index {
      0 => move("a", "b").status()
      1 => move("a", "c").status()
      else => store("b", "new", if_none_match("*")).status()
    }))

    if statuses[0] == 201 {
      expect statuses == [201, 404, 412] and fetch("b").body == "a" and fetch("c").status() == 404
    } else {
      expect statuses is [404 | 409, 201, 201]
        and fetch("b").body == "new"
        and fetch("c").body == "a"
    }
  })
}

test "whatever fails, a move happens whole or not at all" {
  with_server(() => {
    expect store("Acme/d/a", "x").status() == 201
    (laptop, _) = laptop_and_mac()
    reply = simulate(() => move("Acme/d/a", "Acme/e/b"))
    power_loss()
    start([])
    if reply.end is :status(201) or fetch("Acme/d/a").status() == 404 {
      expect fetch("Acme/d/a").status() == 404 and fetch("Acme/e/b").body == "x"
      expect versions_of("Acme/d/a") == [version_line("x")]
      expect laptop.removed() == [removal("Acme/d/a", "x", "Acme/e/b")]
    } else {
      expect fetch("Acme/d/a").body == "x" and fetch("Acme/e/b").status() == 404
      expect versions_of("Acme/d/a").is_empty() and laptop.removed().is_empty()
    }
  })
}
