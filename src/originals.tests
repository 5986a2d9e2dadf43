import tasks
import server/scenarios { kill, power_loss, start, stored_rows }
import ./clients {
  fetch, hash, if_match, if_none_match, laptop_and_mac, owner, purge, refusal_of, register,
  removed_originals, store, store_all, tag, version_line, versions_of, with_server,
}
import ./samples { linux }

with scenarios

test "an original keeps its exact name" {
  with_server(() => {
    for path in [
      "a",
      "A",
      "C++ 100%?#.txt",
      "a%2Fb",
      "%2e%2e/x",
      "d/a\\b",
      "..\\x",
      "..;/x",
      ".git/x",
      "dot./ ",
      "...",
      "é",
      "e\u{301}",
      "a\tb\n",
    ] {
      reply = store(path, "x")

      expect reply.status() == 201 and reply.text_at("path") == path
      expect fetch(path).body == "x"
    }
  })
}

test "a path that's malformed or too long is refused" {
  with_server(() => {
    for path in ["a/../b", "a//b", "a/", "a\u{0}", "x".repeat(1025)] {
      expect store(path, "x").status() == 400
    }

    expect store("é".repeat(512), "x").status() == 201
  })
}

test "the owner reads, lists and removes files" {
  with_server(() => {
    for path in ["d/a", "d/b"] { expect store(path, "in {path}").status() == 201 }
    expect fetch("d/a").body == "in d/a"
    expect fetch("d").status() == 404

    first = owner().get("/files?limit=1")
    second = owner().get("/files?from={first.text_at("next").percent_encode()}")
    expect first.text_at("files.0.path") == "d/a" and first.int_at("files.0.size") == 6
    expect second.text_at("files.0.path") == "d/b" and second.json_at("next") == "null"

    expect clients.remove("d/a").status() == 204
    expect fetch("d/a").status() == 404 and fetch("d/b").body == "in d/b"
  })
}

// A scene's disk has 1 GB free, so a size that passes the limit on a file goes on to get 507.
test "the limit on a file is 4 GiB" {
  with_server(() => {
    (client, route) = if each(true, false) {
      (owner(), "file")
    } else {
      (register(linux()).client, "local")
    }

    (size, status) = each((4 << 30, 507), ((4 << 30) + 1, 413))
    head = "PUT /{route}?path=a HTTP/1.1\r\nhost: 127.0.0.1\r\nexpect: 100-continue\r\n"
      + "authorization: {client.headers[0].1}\r\ncontent-length: {size}\r\n\r\n"
    expect scenarios.write("upload", head, 2s)[0].status() == status
  })
}

// ## Moves

// An entry of `removed`, for a file whose local name is its original path.
fn removal(path: Str, last_contents: Str?, moved_to: Str?) -> Text {
  sha256 = if last_contents is some(contents) { tag(contents) } else { "null" }
  to = if moved_to is some(original) { json.quote(original) } else { "null" }
  "\{\"original\":\"{path}\",\"local\":\"{path}\",\"sha256\":{sha256},\"moved_to\":{to}\}"
}

test "a moved file gets a new name, and its versions stay behind" {
  with_server(() => {
    (draft, plan) = ("Acme/draft.txt", "Acme/Final/Plan?.txt")
    expect store(draft, "v1").status() == 201 and store(draft, "v2").status() == 200
    (laptop, _) = laptop_and_mac()
    receipt = clients.move(draft, plan)
    expect receipt.status() == 201 and receipt.text_at("path") == plan
    expect receipt.int_at("size") == 2 and receipt.text_at("sha256") == hash("v2")

    for _ in 0..2 {
      manifest = laptop.manifest()
      expect manifest.int_at("files.size") == 1
      expect manifest.text_at("files.0.local") == "Acme/Final/Plan_.txt"
      expect laptop.download("Acme/Final/Plan_.txt").body == "v2"
      expect laptop.removed() == "[{removal(draft, "v2", plan)}]"
      expect versions_of(draft) == [version_line("v2"), version_line("v1")]
      expect versions_of(plan).is_empty() and removed_originals() == [draft]
      kill()
      start([])
    }
  })
}

test "a move gets the first refusal that applies, and then changes nothing" {
  with_server(() => {
    (a, b, c) = ("Acme/a.txt", "Acme/d/b.txt", "Acme/c.txt")
    expect store(a, "one").status() == 201 and store(b, "two").status() == 201
    (laptop, _) = laptop_and_mac()
    before = stored_rows("tree")

    for to in [b, a] {
      expect refusal_of(clients.move(a, to)) == "409 already_exists"
    }

    for path in [a, b] {
      expect refusal_of(clients.move(path, "Acme/d")) == "409 is_a_folder"
    }

    for to in ["{a}/x", "{b}/x/y"] { expect refusal_of(clients.move(a, to)) == "409 not_a_folder" }
    for query in ["path={a}&to=Acme/../x", "path={a}", "path={a}&to=", "to={c}"] {
      expect owner().post("/move?{query}", "").status() == 400
    }

    for path in ["Acme/d", "Acme/none"] {
      expect clients.move(path, a).status() == 404
      expect refusal_of(clients.move(path, a, if_match("*"))) == "412 bad_condition"
      expect refusal_of(clients.move(path, a, if_match("?"))) == "400 malformed_condition"
      expect clients.move(path, "x".repeat(1025), if_match("*")).status() == 400
    }

    expect laptop.client.post("/move?path={a}&to={c}", "").status() == 403
    expect clients.move(a, c, if_match(tag("two"))).status() == 412
    expect clients.move(a, c, if_none_match("*")).status() == 412
    expect stored_rows("tree") == before and stored_rows("archive").is_empty()
    expect clients.move(a, c, if_match(tag("one"))).status() == 201
  })
}

test "a machine is told of each move as it was made, until a file is back at the old path" {
  with_server(() => {
    (a, b, c) = ("Acme/a.txt", "Acme/b.txt", "Acme/c.txt")
    expect store(a, "x").status() == 201
    (laptop, _) = laptop_and_mac()
    expect clients.move(a, b).status() == 201 and laptop.removed() == "[{removal(a, "x", b)}]"
    expect clients.move(b, c).status() == 201
    expect laptop.removed() == "[{removal(a, "x", b)},{removal(b, "x", c)}]"

    expect clients.move(c, a).status() == 201
    expect laptop.manifest().text_at("files.0.local") == a and versions_of(a).is_empty()
    others = "{removal(b, "x", c)},{removal(c, "x", a)}"
    expect laptop.removed() == "[{others}]"
    expect laptop.remove(a).status() == 204
    expect laptop.removed() == "[{removal(a, "x", none)},{others}]"
  })
}

test "moved_to may name a path that now holds another file" {
  with_server(() => {
    expect store("Acme/a", "one").status() == 201
    (laptop, _) = laptop_and_mac()
    expect clients.move("Acme/a", "Acme/b").status() == 201
    expect clients.move("Acme/b", "Acme/c").status() == 201
    expect store("Acme/b", "two").status() == 201

    manifest = laptop.manifest()
    expect manifest.json_at("removed") == "[{removal("Acme/a", "one", "Acme/b")}]"
    expect manifest.int_at("files.size") == 2
    for index, (original, contents) in [("Acme/b", "two"), ("Acme/c", "one")] {
      expect manifest.text_at("files.{index}.original") == original
      expect manifest.text_at("files.{index}.sha256") == hash(contents)
    }
  })
}

test "a move is forgotten with the old path's versions, and the moved file stays" {
  with_server(() => {
    (a, b) = ("Acme/a.txt", "Acme/b.txt")
    expect store(a, "x").status() == 201
    (laptop, _) = laptop_and_mac()
    expect clients.move(a, b).status() == 201
    expect purge(a, if_match(tag("x"))).status() == 412
    reply = if each(true, false) { purge(a) } else { clients.discard_versions(a) }
    expect reply.status() == 204 and purge(a).status() == 404
    for _ in 0..2 {
      expect laptop.removed() == "[{removal(a, none, none)}]"
      expect fetch(b).body == "x" and laptop.download(b).body == "x"
      kill()
      start([])
    }
  })
}

test "of two moves to one path, one is refused and its file stays" {
  with_server(() => {
    files = [("Acme/a.txt", "one"), ("Acme/b.txt", "two")]
    for (path, contents) in files { expect store(path, contents).status() == 201 }
    replies = simulate(
      only: [],
      () => tasks.map_index(2, index => clients.move(files[index].0, "Acme/c.txt")),
    )
    (winner, loser) = if replies[0].status() == 201 { (0, 1) } else { (1, 0) }
    expect replies[winner].status() == 201 and fetch("Acme/c.txt").body == files[winner].1
    expect refusal_of(replies[loser]) == "409 already_exists"
    expect fetch(files[loser].0).body == files[loser].1 and fetch(files[winner].0).status() == 404
  })
}

test "moves that race with an upload neither replace it nor copy their file" {
  with_server(() => {
    store_all(["a"])
    statuses = simulate(only: [], () => tasks.map_index(3, index => match index {
      0 => clients.move("a", "b").status()
      1 => clients.move("a", "c").status()
      else => store("b", "new", if_none_match("*")).status()
    }))

    if statuses[0] == 201 {
      expect statuses == [201, 404, 412] and fetch("b").body == "a" and fetch("c").status() == 404
    } else {
      expect statuses is [404 | 409, 201, 201]
        and fetch("b").body == "new"
        and fetch("c").body == "a"
    }
  })
}

test "whatever fails, a move happens whole or not at all" {
  with_server(() => {
    expect store("Acme/d/a", "x").status() == 201
    (laptop, _) = laptop_and_mac()
    reply = simulate(() => clients.move("Acme/d/a", "Acme/e/b"))
    power_loss()
    start([])
    if reply.end is :status(201) or fetch("Acme/d/a").status() == 404 {
      expect fetch("Acme/d/a").status() == 404 and fetch("Acme/e/b").body == "x"
      expect versions_of("Acme/d/a") == [version_line("x")]
      expect laptop.removed() == "[{removal("Acme/d/a", "x", "Acme/e/b")}]"
    } else {
      expect fetch("Acme/d/a").body == "x" and fetch("Acme/e/b").status() == 404
      expect versions_of("Acme/d/a").is_empty() and laptop.removed() == "[]"
    }
  })
}
