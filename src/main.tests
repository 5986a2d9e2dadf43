// These tests run the real server on a simulated network, disk and clock.
import server/scenarios { Reply, TestClient, anonymous, as_user }

with scenarios

const owner_token = "the-owner-token-for-tests"

fn with_server(scene: fn()) {
  scenarios.run(main, settings: ["OWNER_TOKEN={owner_token}"], scene)
}

fn bearer(name: Str, token: Str) -> TestClient {
  as_user(name).with_header("authorization", "Bearer {token}")
}

fn owner() -> TestClient { bearer("owner", owner_token) }

fn store(path: Str, contents: Str) -> Reply {
  owner().put("/file?path={path.percent_encode()}", contents, :text)
}

// ## The owner's files

test "only the owner can store a file" {
  with_server(() => {
    expect anonymous().put("/file?path=a", "x", :text).status() == 401
    expect bearer("thief", "not-the-owner-token-at-all").put("/file?path=a", "x", :text).status()
      == 401
    expect store("a", "x").status() == 201
    expect store("a", "y").status() == 200
  })
}

test "an original keeps its exact name" {
  with_server(() => {
    for path in [
      "a",
      "A",
      "C++ 100%?#.txt",
      "a%2Fb",
      "%2e%2e/x",
      "d/a\\b",
      "..\\x",
      "..;/x",
      ".git/x",
      "dot./ ",
      "...",
      "é",
      "e\u{301}",
      "a\tb\n",
    ] {
      reply = store(path, "x")

      expect reply.status() == 201 and reply.text_at("path") == path
    }
  })
}

test "a path that's malformed or too long is refused" {
  with_server(() => {
    for path in ["a/../b", "a//b", "a/", "a\u{0}", "x".repeat(1025)] {
      expect store(path, "x").status() == 400
    }

    expect store("é".repeat(512), "x").status() == 201
  })
}
