import ./conditions { unconditional }
import ./samples { stamp }

test "a path is a file or a folder, and never both" {
  var state = State {}
  put(edit state, "a/b/c", attachments.fake_file(), unconditional, stamp)
  expect state.tree.all().keys() == ["a", "a/b", "a/b/c"]
  expect put(
    edit state,
    each("a", "a/b", "a/b/c/d", "a/b/c/d/e"),
    attachments.fake_file(),
    unconditional,
    stamp,
  ) fails error.Error { status: 409, .. }
}

test "folders count toward the quota, and a full tree still takes a replacement" {
  var state = State {}
  put(edit state, "a/b/c", attachments.fake_file("one"), unconditional, stamp, quota: 3)
  put(edit state, "a/b/c", attachments.fake_file("two"), unconditional, stamp, quota: 3)
  expect put(
    edit state,
    "d",
    attachments.fake_file(),
    unconditional,
    stamp,
    quota: 3,
  ) fails error.Error { status: 403, .. }
}

test "the store holds 100,000 files and folders" {
  var state = State {}
  for n in 1..100_000 { state.tree.insert("{n}", :folder) }
  expect put(edit state, "last", attachments.fake_file(), unconditional, stamp) succeeds
  expect put(edit state, "extra", attachments.fake_file(), unconditional, stamp) fails error.Error {
    status: 403,
    ..,
  }
}

test "a folder goes with its last file" {
  var state = State {}
  for path in ["a/b/c", "a/bb"] {
    put(edit state, path, attachments.fake_file(), unconditional, stamp)
  }

  expect remove(edit state, "a/b", unconditional, stamp) fails error.Error { status: 404, .. }
  remove(edit state, "a/b/c", unconditional, stamp)
  expect state.tree.all().keys() == ["a", "a/bb"]
  remove(edit state, "a/bb", unconditional, stamp)
  expect state.tree.size() == 0
}
