import server/scenarios { anonymous }
import ./clients { bearer, owner, register, registered_by, store, with_server }
import ./samples { windows }

with scenarios

test "only the owner can store a file" {
  with_server(() => {
    expect anonymous().put("/file?path=a", "x", :text).status() == 401
    expect bearer("thief", "not-the-owner-token-at-all").put("/file?path=a", "x", :text).status()
      == 401
    expect store("a", "x").status() == 201
    expect store("a", "y").status() == 200
  })
}

test "a machine can't use the owner's routes" {
  with_server(() => {
    laptop = register(windows())
    for (method, path) in [
      ("GET", "/files"),
      ("GET", "/file?path=a"),
      ("PUT", "/file?path=a"),
      ("DELETE", "/file?path=a"),
      ("GET", "/versions?path=a"),
      ("GET", "/file?path=a&sha256=0"),
      ("POST", "/restore?path=a&sha256=0"),
      ("POST", "/move?path=a&to=b"),
      ("DELETE", "/versions?path=a"),
      ("DELETE", "/file?path=a&purge=true"),
      ("GET", "/machines"),
      ("POST", "/machines"),
      ("PUT", "/machines/{laptop.id}/folders"),
      ("POST", "/machines/{laptop.id}/token"),
      ("DELETE", "/machines/{laptop.id}"),
    ] {
      expect laptop.client.call(method, path, "").status() == 403
      expect anonymous().call(method, path, "").status() == 401
    }
  })
}

test "a new token ends the old one" {
  with_server(() => {
    lost = register(windows())
    laptop = registered_by(owner().post("/machines/{lost.id}/token", ""))
    expect lost.client.get("/machines").status() == 401
    expect laptop.client.get("/machines").status() == 403
  })
}
