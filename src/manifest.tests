import error
import ./conditions { unconditional }
import ./limits { Dialect }
import ./samples { file_name, stamp, windows }
import ./state { Machine }

test "a draft whose name has since been taken isn't saved, and the next one avoids that name" {
  var state = State {}
  laptop = Machine { label: "Laptop", dialect: Dialect(windows()), folders: ["/"], token_hash: "" }
  state.machines.insert("laptop", laptop)
  tree.put(edit state, "a:", attachments.fake_file(), unconditional, stamp)
  stale = draft(state, "laptop")

  names.issue_all(edit state, "laptop", [file_name("a_", "a_")])
  expect names.issue_all(edit state, "laptop", stale.new_names) fails error.Error {
    status: 409,
    ..,
  }

  expect draft(state, "laptop").new_names == [file_name("a:", "a_~2")]
}
