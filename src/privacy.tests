// Plays scenes with and without files that a machine can't reach, and compares all that it's sent.
import server/scenarios { Reply, anonymous }
import server/two_worlds
import ./clients {
  discard_versions, if_none_match, move, owner, purge, register, remove, removed_originals, store,
  store_all, with_server,
}
import ./samples { windows }

with scenarios

test "no route tells a machine that there are files outside its folders" {
  two_worlds.run(with_server, worlds => {
    // A server's first upload is slower, so it has to come before the secret, or dates would
    // differ.
    store_all(["clients/acme/a"])
    laptop = register(windows(24), ["clients/acme"])
    _ = worlds.secretly(owner: owner(), outsiders: [laptop.client, anonymous()], () => {
      store_all(["Clients/acme/a", "clients/ACME/a", "clients/acme2/a", "clients/a/deep/path/a"])
      store("secret", "uploaded")  // The machine will send the same bytes.
    })

    expect laptop.manifest().text_at("files.0.local") == "clients/acme/a"
    expect laptop.upload("clients/acme/b").status() == 201
    expect laptop.download("clients/acme/b").body == "uploaded"
    for local in ["secret", "secret/a", "clients/a", "clients/acme2/a"] {
      expect laptop.download(local).status() == 404 and laptop.upload(local).status() == 403
      expect laptop.remove(local).status() == 404
    }
  })
}

test "a move looks like a plain removal for as long as the new path is out of reach" {
  with_server(() => {
    store_all(["Acme/a"])
    laptop = register(windows(), ["Acme", "Spare"])
    _ = laptop.manifest()
    expect remove("Acme/a").status() == 204
    plain = summary(laptop.manifest())

    store_all(["Acme/a"])
    to = each("Rival/bid", "Acme2/a", "ACME/a", "Spare")
    expect move("Acme/a", to).status() == 201 and summary(laptop.manifest()) == plain
    laptop.grant(["/"])
    expect laptop.manifest().text_at("removed.0.moved_to") == to
    laptop.grant(["Acme", "Spare"])
    expect summary(laptop.manifest()) == plain
  })
}

// The machine's folders are "a/a_" and "b". Windows confuses these paths with theirs, or they lie
// in, beside or above them.
const places: List<Text> = "a|A|b|B|bb|a/a_|a/a:|a/A_|a/x|A/a_/x|a/a:/x|a/a_/x|a/a_/X|a/a_/x/y|a/a_x/x|b/x|B/x|bb/x|a/x/y/z/deep".split(
  '|'
).map(path => copy path)

type Place = Int where 0 <= it < 19

type Step =
  | store(Place)
  | remove(Place)
  | purge(Place)
  | upload(Place)
  | remove_local(Place)
  | manifest

type Steps = List<Step> where 10 <= it.size <= 30
type FewPlaces = List<Place> where it.size <= 5

// A date follows the clock, and an ETag is random.
fn summary(reply: Reply) -> Text {
  headers = reply.header_text.lines().filter(line => line.cut(':').0 is not ("date" | "etag"))
  "{reply.status()} {headers} {reply.body}"
}

fn transcript(once_seen: [Place], steps: [Step], has_secrets: Bool) -> List<Text> {
  for place in once_seen { _ = store(places[place], "early") }
  laptop = register(windows(12))
  _ = laptop.manifest()
  laptop.grant(["a/a_", "b"])

  var replies = List<Reply>()
  for step in steps {
    match step {
      :store(place) => if owner_touches(places[place], has_secrets) {
        _ = store(places[place], "late")
      }
      :remove(place) => if owner_touches(places[place], has_secrets) { _ = remove(places[place]) }
      :purge(place) => if owner_touches(places[place], has_secrets) { _ = purge(places[place]) }
      :upload(place) => replies.push(laptop.upload(places[place]))
      :remove_local(place) => replies.push(laptop.remove(places[place]))
      :manifest => replies.push(laptop.manifest())
    }
  }

  replies.push(laptop.manifest())
  for path in places {
    replies.append([
      laptop.download(path),
      laptop.remove(path, if_none_match("*")),
      laptop.upload(path),
    ])
  }

  replies.map(reply => summary(reply))
}

fn owner_touches(path: Str, has_secrets: Bool) -> Bool {
  if path is "a" | "a/a_" | "b" { return false }  // The last test shows what these give away.
  has_secrets or path.starts_with("a/a_/") or path.starts_with("b/")
}

test "what the owner does elsewhere changes no reply, even to files that a machine once saw" (
  once_seen: FewPlaces,
  steps: Steps,
) {
  set_time_limit(120s)
  with_server(() => {
    plain = transcript(once_seen, steps, has_secrets: false)
    listing = owner().get("/files")
    for index in 0..listing.int_at("files.size") {
      expect remove(listing.text_at("files.{index}.path")).status() == 204
    }

    for path in removed_originals() { expect discard_versions(path).status() == 204 }
    expect transcript(once_seen, steps, has_secrets: true) == plain
  })
}

test "a file in place of a machine's folder, or of one above it, shows only by refusing uploads" {
  with_server(() => {
    laptop = register(windows(), ["a/b"])
    before = laptop.manifest().body
    path = each("a", "a/b")
    store_all([path])
    expect laptop.manifest().body == before and laptop.download(path).status() == 404
    expect laptop.upload("a/b/c").body
      == `{"error":"not_a_folder","message":"A file is in the way."}`
  })
}
