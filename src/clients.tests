// Starts the real server on a simulated network, disk and clock, and calls its routes.
import codec
import json
import sha256
import server/scenarios { Reply, TestClient, as_user }
import ./limits { Limits }
import ./main
import ./samples

const owner_token = "the-owner-token-for-tests"

pub fn with_server(scene: fn()) {
  scenarios.run(main.main, settings: ["OWNER_TOKEN={owner_token}"], scene)
}

pub fn bearer(name: Str, token: Str) -> TestClient {
  as_user(name).with_header("authorization", "Bearer {token}")
}

pub fn owner() -> TestClient { bearer("owner", owner_token) }

pub type Headers = List<(Text, Text)>

pub fn with_headers(client: TestClient, more: Headers) -> TestClient {
  TestClient { ..client, headers: client.headers + more }
}

pub fn hash(contents: Str) -> Text { codec.hex(sha256.sha256(contents)) }

// How a condition names the version that has these contents.
pub fn tag(contents: Str) -> Text { "\"{hash(contents)}\"" }

pub fn if_match(value: Str) -> Headers { [("if-match", value)] }

pub fn if_none_match(value: Str) -> Headers { [("if-none-match", value)] }

// Returns a refusal's status and code, as in "409 already_exists".
pub fn refusal_of(reply: Reply) -> Text { "{reply.status()} {reply.text_at("error")}" }

pub fn store(path: Str, contents: Str, headers: Headers = []) -> Reply {
  with_headers(owner(), headers).put("/file?path={path.percent_encode()}", contents, :text)
}

// Each file holds its own path.
pub fn store_all(files: [Str]) {
  for path in files { expect store(path, path).status() == 201 }
}

pub fn store_in_turn(path: Str, all_contents: [Str]) {
  for contents in all_contents { expect store(path, contents).status() is 200 | 201 }
}

// Stores "1", "2" and so on, up to `last`.
pub fn count_up(path: Str, last: Int) {
  for n in 1..=last { store_in_turn(path, ["{n}"]) }
}

pub fn fetch(path: Str) -> Reply { owner().get("/file?path={path.percent_encode()}") }

pub fn remove(path: Str, headers: Headers = []) -> Reply {
  with_headers(owner(), headers).delete("/file?path={path.percent_encode()}")
}

pub fn purge(path: Str, headers: Headers = []) -> Reply {
  with_headers(owner(), headers).delete("/file?path={path.percent_encode()}&purge=true")
}

pub fn discard_versions(path: Str, headers: Headers = []) -> Reply {
  with_headers(owner(), headers).delete("/versions?path={path.percent_encode()}")
}

pub fn fetch_version(path: Str, contents: Str) -> Reply {
  owner().get("/file?path={path.percent_encode()}&sha256={hash(contents)}")
}

pub fn restore(path: Str, contents: Str, headers: Headers = []) -> Reply {
  target = "/restore?path={path.percent_encode()}&sha256={hash(contents)}"
  with_headers(owner(), headers).post(target, "")
}

pub fn move(path: Str, to: Str, headers: Headers = []) -> Reply {
  target = "/move?path={path.percent_encode()}&to={to.percent_encode()}"
  with_headers(owner(), headers).post(target, "")
}

pub fn removed_originals() -> List<Text> {
  listing = owner().get("/files?removed=true")
  List.filled_by(listing.int_at("files.size"), index => listing.text_at("files.{index}.path"))
}

// Returns each of an original's earlier versions as `version_line` would.
pub fn versions_of(path: Str) -> List<Text> {
  reply = owner().get("/versions?path={path.percent_encode()}")
  List.filled_by(reply.int_at("versions.size"), index => {
    at = "versions.{index}"
    "{reply.text_at("{at}.sha256")} of {reply.int_at("{at}.size")} by {reply.text_at("{at}.by")}"
  })
}

pub fn version_line(contents: Str, by: Str = "owner") -> Text {
  "{hash(contents)} of {contents.size} by {by}"
}

// The versions that `count_up` leaves, from `first` down to `last`.
pub fn counted_down(first: Int, last: Int) -> List<Text> {
  List.filled_by(first - last + 1, n => version_line("{first - n}"))
}

pub data Registered { id: Text, client: TestClient }

pub fn try_to_register(limits: Limits, folders: List<Text>) -> Reply {
  body = json.object().put("label", "Laptop").put("limits", limits).put("folders", folders)
  owner().post("/machines", body.finish())
}

pub fn registered_by(reply: Reply) -> Registered {
  Registered { id: reply.text_at("id"), client: bearer("machine", reply.text_at("token")) }
}

pub fn register(limits: Limits, folders: List<Text> = ["/"]) -> Registered {
  registered_by(try_to_register(limits, folders))
}

// README.md's laptop, and a Mac. Each reaches "Acme", and has asked for a manifest.
pub fn laptop_and_mac() -> (Registered, Registered) {
  laptop = register(samples.readme_laptop(), ["Acme"])
  mac = register(samples.mac(), ["Acme"])
  expect laptop.manifest().status() == 200 and mac.manifest().status() == 200
  (laptop, mac)
}

pub fn Registered.grant(self, folders: List<Text>) {
  body = json.object().put("folders", folders).finish()
  expect owner().put("/machines/{@id}/folders", body).status() == 200
}

pub fn Registered.manifest(self) -> Reply { @client.post("/manifest", "") }

// Returns each file in a manifest as "original => local".
pub fn lines_of(manifest: Reply) -> List<Text> {
  List.filled_by(manifest.int_at("files.size"), index => {
    "{manifest.text_at("files.{index}.original")} => {manifest.text_at("files.{index}.local")}"
  })
}

// Asks for a manifest, and returns each entry of its `removed` as JSON.
pub fn Registered.removed(self) -> List<Text> {
  manifest = @manifest()
  List.filled_by(manifest.int_at("removed.size"), index => manifest.json_at("removed.{index}"))
}

// An entry of `removed`. Its local name is the original's path, unless another is given.
pub fn removal(
  original: Str,
  last_contents: Str?,
  moved_to: Str? = none,
  local: Str? = none,
) -> Text {
  sha256 = if last_contents is some(contents) { tag(contents) } else { "null" }
  to = if moved_to is some(path) { json.quote(path) } else { "null" }
  name = local else original
  "\{\"original\":\"{original}\",\"local\":\"{name}\",\"sha256\":{sha256},\"moved_to\":{to}\}"
}

pub fn Registered.download(self, local: Str) -> Reply {
  @client.get("/local?path={local.percent_encode()}")
}

pub fn Registered.upload(
  self,
  local: Str,
  contents: Str = "uploaded",
  headers: Headers = [],
) -> Reply {
  with_headers(@client, headers).put("/local?path={local.percent_encode()}", contents, :text)
}

pub fn Registered.remove(self, local: Str, headers: Headers = []) -> Reply {
  with_headers(@client, headers).delete("/local?path={local.percent_encode()}")
}
