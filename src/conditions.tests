import server/scenarios { stored_rows }
import ./clients {
  Headers, laptop_and_mac, with_headers, fetch, if_match, if_none_match, purge, register, remove,
  restore, store, store_all, tag, with_server,
}
import ./routes { examples }
import ./samples { windows }

with scenarios

test "no route changes a file or a version if its condition is false or malformed" {
  with_server(() => {
    expect store("Acme/a", "v1").status() == 201
    (laptop, mac) = laptop_and_mac()
    for example in examples() {
      (method, target, body) = (example.method, example.target(mac.id), example.body)
      client = example.caller(laptop)
      is_about_a_file = method != "GET" and example.query.any(pair => pair.starts_with("path="))
      before = (stored_rows("tree"), stored_rows("archive"))
      if is_about_a_file {
        // No file meets either of the first two, whether it exists or not.
        for (condition, status) in [
          (if_match(tag("other")), 412),
          (if_match("*") + if_none_match("*"), 412),
          (if_none_match("?"), 400),
        ] {
          expect with_headers(client, condition).call(method, target, body).status() == status
          expect (stored_rows("tree"), stored_rows("archive")) == before
        }
      }

      expect client.call(method, target, body).status() < 300
      expect is_about_a_file == ((stored_rows("tree"), stored_rows("archive")) != before)
    }
  })
}

test "a malformed condition is refused on each route" {
  with_server(() => {
    store_all(["a"])
    laptop = register(windows())
    _ = laptop.manifest()
    a = tag("a")

    // The client would omit an empty header, and a space arrives as one.
    values: List<Text> = [
      " ",
      ",",
      `"`,
      "**",
      "*, {a}",
      "{a},",
      "{a} {a}",
      "{a}{a}",
      "W/{a}",
      "{a[1..]}",
      "{a[..65]}",
      "{a[1..65]}",
    ]
    for header in ["if-match", "if-none-match"] {
      for value in values {
        condition: Headers = [(header, value)]
        for reply in [
          store("a", "b", condition),
          laptop.upload("a", "b", condition),
          remove("a", condition),
          laptop.remove("a", condition),
          purge("a", condition),
          restore("a", "a", condition),
        ] {
          expect reply.status() == 400 and reply.text_at("error") == "malformed_condition"
        }
      }
    }

    expect fetch("a").body == "a"
  })
}

test "a list of hashes may be long, or be sent on several lines" {
  with_server(() => {
    store_all(["a"])
    others = List.filled_by(400, n => tag("{n}")).join(",")
    expect store("a", "b", if_none_match(others) + if_none_match(tag("a"))).status() == 412
    expect store("a", "b", if_match(others) + if_match(tag("a"))).status() == 200
    expect store("a", "c", if_none_match(others)).status() == 200
  })
}

test "a download's ETag matches no version" {
  with_server(() => {
    store_all(["a"])
    expect store("a", "b", if_match(fetch("a").header("etag"))).status() == 412
  })
}

test "a download's If-Match takes an ETag, and not a hash" {
  with_server(() => {
    expect store("Acme/a", "v1").status() == 201
    (laptop, _) = laptop_and_mac()
    (value, status) = each((tag("v1"), 412), (laptop.download("Acme/a").header("etag"), 200))
    expect with_headers(laptop.client, if_match(value)).get("/local?path=Acme/a").status() == status
  })
}

test "If-Unmodified-Since is ignored" {
  with_server(() => {
    expect store("Acme/a", "v1").status() == 201
    (laptop, _) = laptop_and_mac()
    long_ago: Headers = [("if-unmodified-since", "Mon, 01 Jan 2001 00:00:00 GMT")]
    expect laptop.upload("Acme/a", "v2", long_ago).status() == 200 and fetch("Acme/a").body == "v2"
  })
}

test "a true condition doesn't let a machine replace a file that it has no name for" {
  with_server(() => {
    store_all(["a"])
    laptop = register(windows())
    expect laptop.upload("a", "b", if_none_match("*")).text_at("error") == "bad_condition"
    expect laptop.upload("a", "b", if_match(tag("a"))).text_at("error") == "not_in_manifest"
    expect fetch("a").body == "a"
  })
}

test "a repeat under an idempotency key gets the first reply, though its condition is now false" {
  with_server(() => {
    laptop = register(windows())
    headers: Headers = [("if-none-match", "*"), ("idempotency-key", "the-first-upload-of-a")]
    for _ in 0..2 { expect laptop.upload("a", "a", headers).status() == 201 }
  })
}
