import server/scenarios
import ./clients { fetch, owner, register, store, with_server }
import ./samples { linux }

with scenarios

test "an original keeps its exact name" {
  with_server(() => {
    for path in [
      "a",
      "A",
      "C++ 100%?#.txt",
      "a%2Fb",
      "%2e%2e/x",
      "d/a\\b",
      "..\\x",
      "..;/x",
      ".git/x",
      "dot./ ",
      "...",
      "é",
      "e\u{301}",
      "a\tb\n",
    ] {
      reply = store(path, "x")

      expect reply.status() == 201 and reply.text_at("path") == path
      expect fetch(path).body == "x"
    }
  })
}

test "a path that's malformed or too long is refused" {
  with_server(() => {
    for path in ["a/../b", "a//b", "a/", "a\u{0}", "x".repeat(1025)] {
      expect store(path, "x").status() == 400
    }

    expect store("é".repeat(512), "x").status() == 201
  })
}

test "the owner reads, lists and removes files" {
  with_server(() => {
    for path in ["d/a", "d/b"] { expect store(path, "in {path}").status() == 201 }
    expect fetch("d/a").body == "in d/a"
    expect fetch("d").status() == 404

    first = owner().get("/files?limit=1")
    second = owner().get("/files?from={first.text_at("next").percent_encode()}")
    expect first.text_at("files.0.path") == "d/a" and first.int_at("files.0.size") == 6
    expect second.text_at("files.0.path") == "d/b" and second.json_at("next") == "null"

    expect clients.remove("d/a").status() == 204
    expect fetch("d/a").status() == 404 and fetch("d/b").body == "in d/b"
  })
}

// A scene's disk has 1 GB free, so a size that passes the limit on a file goes on to get 507.
test "the limit on a file is 4 GiB" {
  with_server(() => {
    (client, route) = if each(true, false) {
      (owner(), "file")
    } else {
      (register(linux()).client, "local")
    }

    (size, status) = each((4 << 30, 507), ((4 << 30) + 1, 413))
    head = "PUT /{route}?path=a HTTP/1.1\r\nhost: 127.0.0.1\r\nexpect: 100-continue\r\n"
      + "authorization: {client.headers[0].1}\r\ncontent-length: {size}\r\n\r\n"
    expect scenarios.write("upload", head, 2s)[0].status() == status
  })
}
