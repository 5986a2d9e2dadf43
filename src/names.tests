import ./samples { file_name, folder_name, windows }

fn try_to_issue(name: Name, machine_id: Str = "laptop") -> Int {
  var state = State {}
  dialect = Dialect(windows(10))
  for earlier in [folder_name("docs:", "docs_"), file_name("docs:/a", "docs_/a")] {
    issue(edit state, "laptop", dialect, earlier)
  }

  issue(edit state, machine_id, dialect, name)
  issued_to(state, machine_id).size
}

test "a name is saved once" {
  expect try_to_issue(file_name("docs:/a", "docs_/a")) == 2
  expect try_to_issue(file_name("docs:/b", "docs_/b")) == 3
}

test "a local name has one original, and an original has one local name" {
  name =
    each(file_name("docs:/A", "docs_/A"), file_name("x", "DOCS_"), file_name("docs:/a", "docs_/b"))
  expect try_to_issue(name) fails error.Error { status: 409, .. }
}

test "each machine has names of its own" {
  expect try_to_issue(file_name("x", "docs_"), machine_id: "desktop") == 1
}

test "an illegal name isn't saved" {
  local = each("docs_/con", "docs_/longer")
  expect try_to_issue(file_name("docs:/b", local)) fails error.Error { status: 422, .. }
}
