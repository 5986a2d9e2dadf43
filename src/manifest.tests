import error
import tasks
import ./conditions { unconditional }
import ./limits { Dialect }
import ./samples { file_name, stamp, windows }
import ./state { Machine }

test "a draft whose name has since been taken isn't saved, and the next one avoids that name" {
  var state = State {}
  laptop = Machine { label: "Laptop", dialect: Dialect(windows()), folders: ["/"], token_hash: "" }
  state.machines.insert("laptop", laptop)
  tree.put(edit state, "a:", attachments.fake_file(), unconditional, stamp)
  stale = draft(state, "laptop")

  names.issue_all(edit state, "laptop", [file_name("a_", "a_")])
  expect names.issue_all(edit state, "laptop", stale.new_names) fails error.Error {
    status: 409,
    ..,
  }

  expect draft(state, "laptop").new_names == [file_name("a:", "a_~2")]
}

type Bulk = files | replaced_files | removed_files | others_names

test "a manifest's memory doesn't grow with anything that isn't the machine's own" {
  var state = State {}
  for (id, folder) in [("laptop", "Small"), ("desktop", "/")] {
    dialect = Dialect(windows())
    state.machines.insert(id, Machine { label: id, dialect, folders: [folder], token_hash: id })
  }

  tree.put(edit state, "Small/a", attachments.fake_file(), unconditional, stamp)
  alone = draft(state, "laptop")

  // These sort before and after the machine's own, and their paths alone come to 4 MB.
  bulk = each(Bulk.all)
  for n in 0..4000 {
    path = "{["Acme", "Small-", "Smaller"][n % 3]}/{n.zero_pad(1000)}"
    if bulk is :others_names {
      state.names.insert(("desktop", path), file_name(path, path))
      continue
    }

    tree.put(edit state, path, attachments.fake_file("x"), unconditional, stamp)
    if bulk is :removed_files { tree.remove(edit state, path, unconditional, stamp) }
    if bulk is :replaced_files {
      tree.put(edit state, path, attachments.fake_file("y"), unconditional, stamp)
    }
  }

  limits = tasks.Limits { memory: 512 << 10 }
  expect tasks.isolated(limits: limits, () => draft(state, "laptop")) == alone
}
