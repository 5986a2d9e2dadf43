import server/scenarios
import ./clients { lines_of, register, store_all, with_server }
import ./samples { windows }

test "a folder reaches what's inside it, and nothing that only looks like it" {
  expect covers(["x", "work/acme"], each("work/acme/a", "work/acme/a/b"))
  expect not covers(["work/acme"], each("work/a", "work/acme", "work/acme-rival/a", "work/ACME/a"))
}

expect covers(["/"], "a")
expect not covers([], "a")

test "a token reaches only the folders that it has now" with scenarios {
  with_server(() => {
    store_all(["acme/a", "ACME/a", "rival/a"])
    laptop = register(windows(), ["acme"])
    _ = laptop.manifest()
    expect laptop.download("ACME/a").body == "acme/a"
    for local in ["rival/a", "rival/b", "acme2/a", "a"] {
      expect laptop.download(local).status() == 404 and laptop.upload(local).status() == 403
    }

    laptop.grant([])
    expect laptop.download("acme/a").status() == 404 and laptop.upload("acme/a").status() == 403
    laptop.grant(["ACME", "acme"])
    expect lines_of(laptop.manifest()) == ["ACME/a => ACME~2/a", "acme/a => acme/a"]
  })
}
