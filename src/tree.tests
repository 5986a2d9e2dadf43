import ./conditions { unconditional }
import ./samples { stamp }

test "a path is a file or a folder, and never both" {
  var state = State {}
  put(edit state, "a/b/c", attachments.fake_file(), unconditional, stamp)
  expect state.tree.all().keys() == ["a", "a/b", "a/b/c"]
  expect put(
    edit state,
    each("a", "a/b", "a/b/c/d", "a/b/c/d/e"),
    attachments.fake_file(),
    unconditional,
    stamp,
  ) fails error.Error { status: 409, .. }
}

// A tree that has used all but this many of its 100,000 places.
fn with_places_left(count: Int) -> State {
  var state = State {}
  for n in count..100_000 { state.tree.insert("{n}", :folder) }
  state
}

test "folders count toward the quota, and a full tree still takes a replacement" {
  var state = with_places_left(3)
  put(edit state, "a/b/c", attachments.fake_file("one"), unconditional, stamp)
  put(edit state, "a/b/c", attachments.fake_file("two"), unconditional, stamp)
  expect put(edit state, "d", attachments.fake_file(), unconditional, stamp) fails error.Error {
    status: 403,
    ..,
  }
}

test "the store holds 100,000 files and folders" {
  var state = with_places_left(1)
  expect put(edit state, "last", attachments.fake_file(), unconditional, stamp) succeeds
  expect put(edit state, "extra", attachments.fake_file(), unconditional, stamp) fails error.Error {
    status: 403,
    ..,
  }
}

// Tries a change on a copy, since it's the store that undoes one that fails.
fn has_room_for(state: State, path: Original) -> Bool {
  var trial = copy state
  put(edit trial, path, attachments.fake_file("new"), unconditional, stamp) catch e {
    expect e.status == 403
    return false
  }

  true
}

test "a removed original takes one place for as long as it has versions" {
  var state = with_places_left(3)
  for path in ["a", "b", "c"] {
    for n in 0..30 {
      put(edit state, path, attachments.fake_file("{n}"), unconditional, stamp)
    }
  }

  remove(edit state, "a", unconditional, stamp)
  expect has_room_for(state, "a") and has_room_for(state, "b") and not has_room_for(state, "d")
  discard_versions(edit state, "a", unconditional)
  expect has_room_for(state, "d")
}

test "a removed original's folders give up their places, and one that takes its path needs its own" {
  var state = with_places_left(3)
  put(edit state, "a/b", attachments.fake_file(), unconditional, stamp)
  remove(edit state, "a/b", unconditional, stamp)
  expect has_room_for(state, "c/d") and not has_room_for(state, "a/b/c")
  put(edit state, "c/d", attachments.fake_file(), unconditional, stamp)
  expect not has_room_for(state, "a/b")
}

test "a move needs room for its new path before the old one's folders go" {
  places = each(3..=5)
  var state = with_places_left(places)
  for path in ["d/a", "gone"] {
    put(edit state, path, attachments.fake_file(path), unconditional, stamp)
  }

  remove(edit state, "gone", unconditional, stamp)
  (to, needed) = each(("gone", 3), ("b", 4), ("d/b", 4), ("e/b", 5))
  if places >= needed {
    expect move(edit state, "d/a", to, unconditional, stamp) succeeds
  } else {
    expect move(edit state, "d/a", to, unconditional, stamp) fails error.Error { status: 403, .. }
  }
}

test "a folder goes with its last file" {
  var state = State {}
  for path in ["a/b/c", "a/bb"] {
    put(edit state, path, attachments.fake_file(), unconditional, stamp)
  }

  expect remove(edit state, "a/b", unconditional, stamp) fails error.Error { status: 404, .. }
  remove(edit state, "a/b/c", unconditional, stamp)
  expect state.tree.all().keys() == ["a", "a/bb"]
  remove(edit state, "a/bb", unconditional, stamp)
  expect state.tree.size() == 0
}
