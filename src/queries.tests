import server/scenarios { Reply, anonymous }
import ./clients {
  fetch, hash, laptop_and_mac, owner, store, version_line, versions_of, with_server,
}

with scenarios

fn refuses(reply: Reply, name: Str) -> Bool {
  reply.status() == 400
    and reply.text_at("error") == "bad_request"
    and reply.text_at("message").contains(name)
}

test "one version's hash isn't taken for the whole file" {
  with_server(() => {
    for contents in ["v1", "v2", "v3"] { _ = store("Acme/a", contents) }
    (laptop, _) = laptop_and_mac()
    query = "path=Acme/a&sha256={hash("v1")}"
    for reply in [
      owner().delete("/versions?{query}"),
      owner().delete("/file?{query}"),
      owner().delete("/file?{query}&purge=true"),
      owner().post("/move?{query}&to=Acme/b", ""),
      laptop.client.get("/local?{query}"),
      laptop.client.delete("/local?{query}"),
    ] {
      expect refuses(reply, "sha256")
    }

    expect anonymous().delete("/versions?{query}").status() == 401
    expect laptop.client.delete("/versions?{query}").status() == 403
    expect fetch("Acme/a").body == "v3" and owner().get("/file?{query}").body == "v1"
    expect versions_of("Acme/a") == [version_line("v2"), version_line("v1")]
  })
}

test "an & that wasn't escaped replaces no other file" {
  with_server(() => {
    expect store("Acme/R", "mine").status() == 201
    (laptop, _) = laptop_and_mac()
    expect refuses(owner().put("/file?path=Acme/R&D.txt", "other", :text), "D.txt")
    expect refuses(laptop.client.put("/local?path=Acme/R&D.txt", "other", :text), "D.txt")
    expect fetch("Acme/R").body == "mine" and versions_of("Acme/R").is_empty()
    expect owner().put("/file?path=Acme/R%26D.txt", "other", :text).status() == 201
  })
}

test "a mistaken name is refused on a listing or a manifest too, but not on a health check" {
  with_server(() => {
    (laptop, _) = laptop_and_mac()
    expect refuses(owner().get("/files?remove=true"), "remove")
    expect refuses(owner().get("/machines?x=1"), "x")
    expect refuses(laptop.client.post("/manifest?folder=Acme", ""), "folder")
    expect anonymous().get("/healthz?x=1").status() == 200
  })
}
