test "a folder reaches what's inside it, and nothing that only looks like it" {
  expect covers(["x", "work/acme"], each("work/acme/a", "work/acme/a/b"))
  expect not covers(["work/acme"], each("work/a", "work/acme", "work/acme-rival/a", "work/ACME/a"))
}

expect covers(["/"], "a")
expect not covers([], "a")
