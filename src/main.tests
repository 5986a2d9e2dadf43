// These tests run the real server on a simulated network, disk and clock.
import json
import server/scenarios { Reply, TestClient, anonymous, as_user }
import ./limits { Limits }
import ./samples { windows }

with scenarios

const owner_token = "the-owner-token-for-tests"

fn with_server(scene: fn()) {
  scenarios.run(main, settings: ["OWNER_TOKEN={owner_token}"], scene)
}

fn bearer(name: Str, token: Str) -> TestClient {
  as_user(name).with_header("authorization", "Bearer {token}")
}

fn owner() -> TestClient { bearer("owner", owner_token) }

fn store(path: Str, contents: Str) -> Reply {
  owner().put("/file?path={path.percent_encode()}", contents, :text)
}

fn fetch(path: Str) -> Reply { owner().get("/file?path={path.percent_encode()}") }

// ## The owner's files

test "only the owner can store a file" {
  with_server(() => {
    expect anonymous().put("/file?path=a", "x", :text).status() == 401
    expect bearer("thief", "not-the-owner-token-at-all").put("/file?path=a", "x", :text).status()
      == 401
    expect store("a", "x").status() == 201
    expect store("a", "y").status() == 200
  })
}

test "an original keeps its exact name" {
  with_server(() => {
    for path in [
      "a",
      "A",
      "C++ 100%?#.txt",
      "a%2Fb",
      "%2e%2e/x",
      "d/a\\b",
      "..\\x",
      "..;/x",
      ".git/x",
      "dot./ ",
      "...",
      "é",
      "e\u{301}",
      "a\tb\n",
    ] {
      reply = store(path, "x")

      expect reply.status() == 201 and reply.text_at("path") == path
      expect fetch(path).body == "x"
    }
  })
}

test "a path that's malformed or too long is refused" {
  with_server(() => {
    for path in ["a/../b", "a//b", "a/", "a\u{0}", "x".repeat(1025)] {
      expect store(path, "x").status() == 400
    }

    expect store("é".repeat(512), "x").status() == 201
  })
}

test "the owner reads, lists and removes files" {
  with_server(() => {
    for path in ["d/a", "d/b"] { expect store(path, "in {path}").status() == 201 }
    expect fetch("d/a").body == "in d/a"
    expect fetch("d").status() == 404

    first = owner().get("/files?limit=1")
    second = owner().get("/files?from={first.text_at("next").percent_encode()}")
    expect first.text_at("files.0.path") == "d/a" and first.int_at("files.0.size") == 6
    expect second.text_at("files.0.path") == "d/b" and second.json_at("next") == "null"

    expect owner().delete("/file?path=d/a").status() == 204
    expect fetch("d/a").status() == 404 and fetch("d/b").body == "in d/b"
  })
}

// ## Machines

data Registered { id: Text, client: TestClient }

fn try_to_register(limits: Limits, folders: List<Text>) -> Reply {
  body = json.object().put("label", "Laptop").put("limits", limits).put("folders", folders)
  owner().post("/machines", body.finish())
}

fn registered_by(reply: Reply) -> Registered {
  Registered { id: reply.text_at("id"), client: bearer("machine", reply.text_at("token")) }
}

fn register(limits: Limits, folders: List<Text> = ["/"]) -> Registered {
  registered_by(try_to_register(limits, folders))
}

fn Registered.grant(self, folders: List<Text>) {
  body = json.object().put("folders", folders).finish()
  expect owner().put("/machines/{@id}/folders", body).status() == 200
}

test "the owner registers a machine and changes its folders" {
  with_server(() => {
    register(windows(), ["a"]).grant(["b/c"])
    listing = owner().get("/machines")
    expect listing.json_at("machines.0.limits") == json.encode(windows())
    expect listing.json_at("machines.0.folders") == `["b/c"]` and not listing.contains("token")
  })
}

test "a machine with a malformed folder, or with no digits, is refused" {
  with_server(() => {
    for folder in ["", "a/", "../a"] { expect try_to_register(windows(), [folder]).status() == 400 }
    body =
      json.object().put("label", "Laptop").put("limits", windows()).put("folders", ["/"]).finish()
    expect owner().post("/machines", body.replace("<>", "7")).status() == 400
    expect owner().post("/machines", body).status() == 201
  })
}

test "a machine can't use the owner's routes" {
  with_server(() => {
    laptop = register(windows())
    for (method, path) in [
      ("GET", "/files"),
      ("GET", "/file?path=a"),
      ("PUT", "/file?path=a"),
      ("DELETE", "/file?path=a"),
      ("GET", "/machines"),
      ("POST", "/machines"),
      ("PUT", "/machines/{laptop.id}/folders"),
      ("POST", "/machines/{laptop.id}/token"),
    ] {
      expect laptop.client.call(method, path, "").status() == 403
      expect anonymous().call(method, path, "").status() == 401
    }
  })
}

test "a new token ends the old one" {
  with_server(() => {
    lost = register(windows())
    laptop = registered_by(owner().post("/machines/{lost.id}/token", ""))
    expect lost.client.get("/machines").status() == 401
    expect laptop.client.get("/machines").status() == 403
  })
}
