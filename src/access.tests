import server/scenarios { anonymous }
import ./clients { bearer, owner, register, registered_by, store, with_server }
import ./routes { Example, examples }
import ./samples { windows }

with scenarios

test "only the owner can store a file" {
  with_server(() => {
    expect anonymous().put("/file?path=a", "x", :text).status() == 401
    expect bearer("thief", "not-the-owner-token-at-all").put("/file?path=a", "x", :text).status()
      == 401
    expect store("a", "x").status() == 201
    expect store("a", "y").status() == 200
  })
}

test "a machine can't use the owner's routes" {
  with_server(() => {
    laptop = register(windows())
    for example in examples().filter(it => it.is_owners()) {
      // Optional names come last in a query, so this tries the route with and without them.
      for count in 0..=example.query.size {
        target = Example { ..example, query: example.query[..count] }.target(laptop.id)
        expect laptop.client.call(example.method, target, "").status() == 403
        expect anonymous().call(example.method, target, "").status() == 401
      }
    }
  })
}

test "a new token ends the old one" {
  with_server(() => {
    lost = register(windows())
    laptop = registered_by(owner().post("/machines/{lost.id}/token", ""))
    expect lost.client.get("/machines").status() == 401
    expect laptop.client.get("/machines").status() == 403
  })
}
