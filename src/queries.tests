import server/scenarios { Reply, anonymous, stored_rows }
import ./clients {
  fetch, hash, laptop_and_mac, owner, refusal_of, store, version_line, versions_of, with_server,
}
import ./routes { examples }

with scenarios

fn refuses(reply: Reply, name: Str) -> Bool {
  reply.status() == 400
    and reply.text_at("error") == "bad_request"
    and reply.text_at("message").contains(name)
}

test "one version's hash isn't taken for the whole file" {
  with_server(() => {
    for contents in ["v1", "v2", "v3"] { _ = store("Acme/a", contents) }
    (laptop, _) = laptop_and_mac()
    query = "path=Acme/a&sha256={hash("v1")}"
    for reply in [
      owner().delete("/versions?{query}"),
      owner().delete("/file?{query}"),
      owner().delete("/file?{query}&purge=true"),
      owner().post("/move?{query}&to=Acme/b", ""),
      laptop.client.get("/local?{query}"),
      laptop.client.delete("/local?{query}"),
    ] {
      expect refuses(reply, "sha256")
    }

    expect anonymous().delete("/versions?{query}").status() == 401
    expect laptop.client.delete("/versions?{query}").status() == 403
    expect fetch("Acme/a").body == "v3" and owner().get("/file?{query}").body == "v1"
    expect versions_of("Acme/a") == [version_line("v2"), version_line("v1")]
  })
}

test "an & that wasn't escaped replaces no other file" {
  with_server(() => {
    expect store("Acme/R", "mine").status() == 201
    (laptop, _) = laptop_and_mac()
    expect refuses(owner().put("/file?path=Acme/R&D.txt", "other", :text), "D.txt")
    expect refuses(laptop.client.put("/local?path=Acme/R&D.txt", "other", :text), "D.txt")
    expect fetch("Acme/R").body == "mine" and versions_of("Acme/R").is_empty()
    expect owner().put("/file?path=Acme/R%26D.txt", "other", :text).status() == 201
  })
}

test "a mistaken name is refused on a listing or a manifest too, but not on a health check" {
  with_server(() => {
    (laptop, _) = laptop_and_mac()
    expect refuses(owner().get("/files?remove=true"), "remove")
    expect refuses(owner().get("/machines?x=1"), "x")
    expect refuses(laptop.client.post("/manifest?folder=Acme", ""), "folder")
    expect anonymous().get("/healthz?x=1").status() == 200
  })
}

test "on a machine's route, the owner is told of a mistaken name before the wrong token" {
  with_server(() => {
    expect store("Acme/a", "v1").status() == 201
    expect refusal_of(owner().get("/local?path=Acme/a")) == "403 not_a_machine"
    expect refusal_of(owner().get("/local?path=Acme/a&x")) == "400 bad_request"
  })
}

test "HEAD takes the names that GET does" {
  with_server(() => {
    expect store("a", "v1").status() == 201
    expect owner().call("HEAD", "/file?path=a", "").status() == 200
    expect owner().call("HEAD", "/file?path=a&purge=true", "").status() == 400
  })
}

test "a name is judged once it's decoded, and a stray & isn't one" {
  with_server(() => {
    expect store("a", "v1").status() == 201
    for query in ["p%61th=a", "&path=a&&"] { expect owner().get("/file?{query}").body == "v1" }
    for query in ["path=a&=b", "path=a&%FF", "path=a&path+=a"] {
      expect owner().get("/file?{query}").status() == 400
    }

    expect refuses(owner().get("/file?paht=a"), "paht")
  })
}

// ## Every route

type Word = Text where it.size <= 20

test "each route takes its own names, and any other changes nothing" (drawn: Word, value: Word?) {
  with_server(() => {
    expect store("Acme/a", "v1").status() == 201
    (laptop, mac) = laptop_and_mac()
    in_use = Set.of(examples().flat_map(it => it.query.map(pair => copy pair.cut('=').0))).keys()
    ending = if value is some(text) { "={text.percent_encode()}" } else { "" }
    for example in examples() {
      (method, target, body) = (example.method, example.target(mac.id), example.body)
      client = example.caller(laptop)
      before = stored_rows()
      for name in in_use + ["Path", "path[]", "x{drawn}"] {
        if example.query.any(pair => pair.starts_with("{name}=")) { continue }
        mistaken = "{target}&{name.percent_encode()}{ending}"
        expect refuses(client.call(method, mistaken, body), name)
      }

      expect anonymous().call(method, "{target}&x", body).status() == 401
      if example.is_owners() {
        expect laptop.client.call(method, "{target}&x", body).status() == 403
      }

      // A name that a route reads can't be sent twice, so none of these is only let through.
      for pair in example.query {
        expect refuses(client.call(method, "{target}&{pair}", body), pair.cut('=').0)
      }

      expect stored_rows() == before
      expect client.call(method, target, body).status() < 300
    }
  })
}
