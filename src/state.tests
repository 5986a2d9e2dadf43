// These tests break each rule in `State.rules` on purpose. The routes never do, so nothing else
// would notice if one were weakened.
import ./limits { Limits }
import ./samples { linux, windows }

fn machine_with(limits: Limits) -> Machine {
  Machine { label: "Laptop", dialect: Dialect(limits), folders: ["work"], token_hash: "hash" }
}

fn sample_state() -> State {
  var sample = State {}
  sample.machines.insert("laptop", machine_with(windows(12)))
  sample
}

fn is_allowed(user_id: Str, make_edit: fn(edit State)) -> Bool {
  before = sample_state()
  var after = copy before, tx = saved_state.fake_tx(user_id, Moment.epoch())
  make_edit(edit after)
  saved_state.run_rules(before, after, edit tx)
  tx.broken_rule is none
}

test "a machine's limits never change" {
  expect not is_allowed("owner", state => state.machines.put("laptop", machine_with(linux())))
  moved = Machine { ..machine_with(windows(12)), folders: [] }
  expect is_allowed("owner", state => state.machines.put("laptop", moved))
}
