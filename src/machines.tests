import ./samples { file_name }

test "sweeps remove all of a retired machine's names, and no others" {
  var state = State {}, tx = saved_state.fake_tx("", Moment.epoch())
  state.retired.insert("old", Retired { sweep_at: Moment.epoch() })
  for n in 0..=names_per_sweep { state.names.insert(("old", "{n}"), file_name("{n}", "{n}")) }
  state.names.insert(("older", "a"), file_name("a", "a"))

  sweep(edit state, edit tx, "old")
  expect state.names.size() == 2 and state.retired.get("old")?.sweep_at == Moment.epoch() + 1ms
  sweep(edit state, edit tx, "old")
  expect state.names.all().values() == [file_name("a", "a")] and state.retired.size() == 0
}
