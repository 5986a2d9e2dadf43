import server/scenarios { power_loss, start, stored_rows, wait }
import ./clients { lines_of, owner, try_to_register, with_server }
import ./samples { file_name, linux, windows }

test "the owner registers a machine and changes its folders" with scenarios {
  with_server(() => {
    clients.register(windows(), ["a"]).grant(["b/c"])
    listing = owner().get("/machines")
    expect listing.json_at("machines.0.limits") == json.encode(windows())
    expect listing.json_at("machines.0.folders") == `["b/c"]` and not listing.contains("token")
  })
}

test "a machine with a malformed folder, or with no digits, is refused" with scenarios {
  with_server(() => {
    for folder in ["", "a/", "../a"] { expect try_to_register(windows(), [folder]).status() == 400 }
    body =
      json.object().put("label", "Laptop").put("limits", windows()).put("folders", ["/"]).finish()
    expect owner().post("/machines", body.replace("<>", "7")).status() == 400
    expect owner().post("/machines", body).status() == 201
  })
}

test "a machine's description may reach each of its bounds, and not pass them" with scenarios {
  with_server(() => {
    for over in -1..6 {
      sizes =
        List.filled_by(6, i => [200, 256, 256, 255, 1024, 1024][i] + if i == over { 1 } else { 0 })
      limits = json.object()
        .put("ignores_case", true)
        .put("ignores_normalization", true)
        .put("max_name_length", 1)
        .put("max_path_length", 1)
        .put("reserved_names", List.filled(sizes[2], "r".repeat(sizes[3])))
        .put("forbidden_characters", ":".repeat(sizes[4]))
        .put("forbidden_last_characters", ".".repeat(sizes[5]))
      body = json.object()
        .put("label", "l".repeat(sizes[0]))
        .put("folders", List.filled_by(sizes[1], n => "{n}"))
        .object("limits", limits)
      expect owner().post("/machines", body.finish()).status() == if over < 0 { 201 } else { 400 }
    }
  })
}

test "the 101st machine is refused until another is retired" with scenarios {
  with_server(() => {
    first = clients.register(linux())
    for _ in 2..=100 { expect try_to_register(linux(), ["/"]).status() == 201 }
    refusal = try_to_register(linux(), ["/"])
    expect refusal.status() == 403 and refusal.text_at("error") == "over_quota"
    expect owner().get("/machines").int_at("machines.size") == 100

    expect owner().delete("/machines/{first.id}").status() == 204
    expect try_to_register(linux(), ["/"]).status() == 201
  })
}

test "a retired machine loses its token, and its files stay" with scenarios {
  with_server(() => {
    (laptop, desktop) = (clients.register(windows()), clients.register(windows()))
    expect laptop.upload("a").status() == 201
    expect lines_of(desktop.manifest()) == ["a => a"]
    expect owner().delete("/machines/{laptop.id}").status() == 204
    expect laptop.download("a").status() == 401
    wait(1m)
    expect desktop.download("a").body == "uploaded"
  })
}

test "a retired machine's names are swept away, even after a power loss" with scenarios {
  with_server(() => {
    (laptop, desktop) = (clients.register(windows()), clients.register(windows()))
    expect laptop.upload("d/a").status() == 201 and desktop.upload("b").status() == 201
    expect stored_rows("names").size == 3
    expect owner().delete("/machines/{laptop.id}").status() == 204
    power_loss()
    start([])
    wait(1m)
    expect stored_rows("names").size == 1 and desktop.download("b").body == "uploaded"
  })
}

test "sweeps remove all of a retired machine's names, and no others" {
  var state = State {}, tx = saved_state.fake_tx("", Moment.epoch())
  state.retired.insert("old", Retired { sweep_at: Moment.epoch() })
  for n in 0..=names_per_sweep { state.names.insert(("old", "{n}"), file_name("{n}", "{n}")) }
  state.names.insert(("older", "a"), file_name("a", "a"))

  sweep(edit state, edit tx, "old")
  expect state.names.size() == 2 and state.retired.get("old")?.sweep_at == Moment.epoch() + 1ms
  sweep(edit state, edit tx, "old")
  expect state.names.all().values() == [file_name("a", "a")] and state.retired.size() == 0
}
