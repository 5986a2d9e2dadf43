import tasks
import server/scenarios { stored_rows }
import ./clients {
  Headers, fetch, if_match, if_none_match, laptop_and_mac, lines_of, purge, register, remove,
  restore, store, store_all, tag, with_headers, with_server,
}
import ./routes { examples }
import ./samples { mac, windows }

with scenarios

test "no route changes a file or a version if its condition is false or malformed" {
  with_server(() => {
    expect store("Acme/a", "v1").status() == 201
    (laptop, mac) = laptop_and_mac()
    for example in examples() {
      (method, target, body) = (example.method, example.target(mac.id), example.body)
      client = example.caller(laptop)
      is_about_a_file = method != "GET" and example.query.any(pair => pair.starts_with("path="))
      before = (stored_rows("tree"), stored_rows("archive"))
      if is_about_a_file {
        // No file meets either of the first two, whether it exists or not.
        for (condition, status) in [
          (if_match(tag("other")), 412),
          (if_match("*") + if_none_match("*"), 412),
          (if_none_match("?"), 400),
        ] {
          expect with_headers(client, condition).call(method, target, body).status() == status
          expect (stored_rows("tree"), stored_rows("archive")) == before
        }
      }

      expect client.call(method, target, body).status() < 300
      expect is_about_a_file == ((stored_rows("tree"), stored_rows("archive")) != before)
    }
  })
}

test "a malformed condition is refused on each route" {
  with_server(() => {
    store_all(["a"])
    laptop = register(windows())
    _ = laptop.manifest()
    a = tag("a")

    // The client would omit an empty header, and a space arrives as one.
    values: List<Text> = [
      " ",
      ",",
      `"`,
      "**",
      "*, {a}",
      "{a},",
      "{a} {a}",
      "{a}{a}",
      "W/{a}",
      "{a[1..]}",
      "{a[..65]}",
      "{a[1..65]}",
    ]
    for header in ["if-match", "if-none-match"] {
      for value in values {
        condition: Headers = [(header, value)]
        for reply in [
          store("a", "b", condition),
          laptop.upload("a", "b", condition),
          remove("a", condition),
          laptop.remove("a", condition),
          purge("a", condition),
          restore("a", "a", condition),
        ] {
          expect reply.status() == 400 and reply.text_at("error") == "malformed_condition"
        }
      }
    }

    expect fetch("a").body == "a"
  })
}

test "a list of hashes may be long, or be sent on several lines" {
  with_server(() => {
    store_all(["a"])
    others = List.filled_by(400, n => tag("{n}")).join(",")
    expect store("a", "b", if_none_match(others) + if_none_match(tag("a"))).status() == 412
    expect store("a", "b", if_match(others) + if_match(tag("a"))).status() == 200
    expect store("a", "c", if_none_match(others)).status() == 200
  })
}

test "a download's ETag matches no version" {
  with_server(() => {
    store_all(["a"])
    expect store("a", "b", if_match(fetch("a").header("etag"))).status() == 412
  })
}

test "a download's If-Match takes an ETag, and not a hash" {
  with_server(() => {
    expect store("Acme/a", "v1").status() == 201
    (laptop, _) = laptop_and_mac()
    (value, status) = each((tag("v1"), 412), (laptop.download("Acme/a").header("etag"), 200))
    expect with_headers(laptop.client, if_match(value)).get("/local?path=Acme/a").status() == status
  })
}

test "If-Unmodified-Since is ignored" {
  with_server(() => {
    expect store("Acme/a", "v1").status() == 201
    (laptop, _) = laptop_and_mac()
    long_ago: Headers = [("if-unmodified-since", "Mon, 01 Jan 2001 00:00:00 GMT")]
    expect laptop.upload("Acme/a", "v2", long_ago).status() == 200 and fetch("Acme/a").body == "v2"
  })
}

test "a true condition doesn't let a machine replace a file that it has no name for" {
  with_server(() => {
    store_all(["a"])
    laptop = register(windows())
    expect laptop.upload("a", "b", if_none_match("*")).text_at("error") == "bad_condition"
    expect laptop.upload("a", "b", if_match(tag("a"))).text_at("error") == "not_in_manifest"
    expect fetch("a").body == "a"
  })
}

test "a repeat under an idempotency key gets the first reply, though its condition is now false" {
  with_server(() => {
    laptop = register(windows())
    headers: Headers = [("if-none-match", "*"), ("idempotency-key", "the-first-upload-of-a")]
    for _ in 0..2 { expect laptop.upload("a", "a", headers).status() == 201 }
  })
}

test "a stale copy doesn't replace a later edit" {
  with_server(() => {
    laptop = register(windows(230), ["Acme"])
    expect store("Acme/Plan?.txt", "v1").status() == 201
    expect lines_of(laptop.manifest()) == ["Acme/Plan?.txt => Acme/Plan_.txt"]
    expect store("Acme/Plan?.txt", "v2", if_match(tag("v1"))).status() == 200

    stale = laptop.upload("Acme/Plan_.txt", "v3", if_match(tag("v1")))
    expect stale.status() == 412 and stale.text_at("error") == "bad_condition"
    expect fetch("Acme/Plan?.txt").body == "v2"

    either = if_match("{tag("v1")}, {tag("v2")}")
    expect laptop.upload("acme/PLAN_.TXT", "v3", either).status() == 200
    expect fetch("Acme/Plan?.txt").body == "v3"
  })
}

test "a new file doesn't replace an original whose manifest was lost" {
  with_server(() => {
    laptop = register(windows(230), ["Acme"])
    expect store("Acme/notes:1.txt", "mine").status() == 201
    _ = laptop.manifest()
    expect laptop.upload("Acme/notes_1.txt", "new", if_none_match("*")).status() == 412
    expect fetch("Acme/notes:1.txt").body == "mine"
    for status in [201, 412] {
      expect laptop.upload("Acme/new.txt", "new", if_none_match("*")).status() == status
    }
  })
}

test "a removal has a condition too, and an edit doesn't undo one" {
  with_server(() => {
    laptop = register(windows(230), ["Acme"])
    expect store("Acme/a.txt", "v1").status() == 201
    _ = laptop.manifest()
    expect remove("Acme/a.txt", if_match(tag("v2"))).status() == 412
    expect remove("Acme/a.txt", if_match(tag("v1"))).status() == 204
    expect laptop.upload("Acme/a.txt", "v2", if_match(tag("v1"))).status() == 412
    expect fetch("Acme/a.txt").status() == 404
    expect laptop.upload("Acme/a.txt").status() == 201
  })
}

test "a condition tells nothing of a file out of reach, and a false one issues no name" {
  with_server(() => {
    laptop = register(windows(230), ["Acme"])
    expect store("Other/a.txt", "secret").status() == 201
    plain = laptop.upload("Other/a.txt")
    for condition in [
      if_match(tag("secret")),
      if_match(tag("v1")),
      if_none_match("*"),
      if_match("?"),
    ] {
      refusal = laptop.upload("Other/a.txt", "v2", condition)
      expect refusal.status() == 403 and refusal.body == plain.body
    }

    expect laptop.upload("Acme/NEW.txt", "v1", if_match("*")).status() == 412
    expect stored_rows("names").is_empty()
    store_all(["Acme/new.txt"])
    expect lines_of(laptop.manifest()) == ["Acme/new.txt => Acme/new.txt"]
  })
}

// ## Races

test "a condition is judged when the upload is saved, and not when it begins" {
  with_server(() => {
    laptop = register(windows(230), ["Acme"])
    expect store("Acme/a", "v1").status() == 201
    _ = laptop.manifest()
    (expected, status, kept) = each(("v1", 412, "v2"), ("v2", 200, "v3"))
    head = "PUT /local?path=Acme/a HTTP/1.1\r\nhost: 127.0.0.1\r\nif-match: {tag(expected)}\r\n"
      + "authorization: {laptop.client.headers[0].1}\r\ncontent-length: 2\r\n\r\n"
    expect scenarios.write("upload", "{head}v", 2s)[0].end is :gave_up
    expect store("Acme/a", "v2").status() == 200
    expect scenarios.write("upload", "3", 2s)[0].status() == status
    expect fetch("Acme/a").body == kept
  })
}

test "of changes that race from one version, just one is made" {
  with_server(() => {
    store_all(["a"])
    laptops = [register(windows()), register(mac())]
    for laptop in laptops { _ = laptop.manifest() }
    replies = simulate(only: [], () => tasks.map_index(4, index => match index {
      0 | 1 => laptops[index].upload("a", "from {index}", if_match(tag("a")))
      2 => store("a", "from 2", if_match(tag("a")))
      else => remove("a", if_match(tag("a")))
    }))

    expect replies.count(reply => reply.status() == 412) == 3
    match replies.find_where(reply => reply.status() == 200) {
      some(winner) => expect fetch("a").body == "from {winner}"
      none => expect replies[3].status() == 204 and fetch("a").status() == 404
    }
  })
}

test "of uploads that race to make a file or to replace one version, just one is saved" {
  with_server(() => {
    laptops = [register(windows()), register(mac())]
    (condition, status) = each((if_none_match("*"), 201), (if_match(tag("a")), 200))
    if status == 200 { store_all(["a"]) }
    for laptop in laptops { _ = laptop.manifest() }
    statuses = simulate(only: [], () => tasks.map_index(3, index => match index {
      0 | 1 => laptops[index].upload("a", "from {index}", condition).status()
      else => store("a", "from 2", condition).status()
    }))

    expect statuses.sorted() == [status, 412, 412]
    expect statuses.find(status) is some(winner) and fetch("a").body == "from {winner}"
  })
}
