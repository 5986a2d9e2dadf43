import tasks
import server/scenarios { Reply, set_disk_fault, wait }
import ./clients { Registered, fetch, lines_of, register, remove, store_all, with_server }
import ./samples { file_name, folder_name, windows }

fn try_to_issue(name: Name, machine_id: Str = "laptop") -> Int {
  var state = State {}
  dialect = Dialect(windows(10))
  for earlier in [folder_name("docs:", "docs_"), file_name("docs:/a", "docs_/a")] {
    issue(edit state, "laptop", dialect, earlier)
  }

  issue(edit state, machine_id, dialect, name)
  issued_to(state, machine_id).size
}

test "a name is saved once" {
  expect try_to_issue(file_name("docs:/a", "docs_/a")) == 2
  expect try_to_issue(file_name("docs:/b", "docs_/b")) == 3
}

test "a local name has one original, and an original has one local name" {
  name =
    each(file_name("docs:/A", "docs_/A"), file_name("x", "DOCS_"), file_name("docs:/a", "docs_/b"))
  expect try_to_issue(name) fails error.Error { status: 409, .. }
}

test "each machine has names of its own" {
  expect try_to_issue(file_name("x", "docs_"), machine_id: "desktop") == 1
}

test "an illegal name isn't saved" {
  local = each("docs_/con", "docs_/longer")
  expect try_to_issue(file_name("docs:/b", local)) fails error.Error { status: 422, .. }
}

// ## Races and failures

// The owner has stored "a:", which a manifest would call "a_", and the machine makes its own "a_".
// Returns the upload's reply and then the manifest's. A negative `head_start` is the manifest's.
fn Registered.race_for_name(self, head_start: Duration) -> List<Reply> {
  tasks.map_index(2, index => {
    wait(max(if index == 0 { 0s - head_start } else { head_start }, 0s))
    if index == 0 { @upload("a_") } else { @manifest() }
  })
}

fn Registered.expect_one_meaning(self, replies: [Reply]) {
  last = lines_of(@manifest())
  match replies[0].status() {
    201 => expect last == ["a: => a_~2", "a_ => a_"] and fetch("a:").body == "a:"
    200 => expect last == ["a: => a_"] and fetch("a:").body == "uploaded"
    else => {
      expect replies[0].text_at("error") == "name_conflict"
      expect last == ["a: => a_"] and fetch("a:").body == "a:"
    }
  }

  if replies[1].status() == 200 {
    expect lines_of(replies[1]) == last
  } else {
    expect replies[1].text_at("error") == "name_conflict" and replies[0].status() == 201
  }
}

test "when a manifest and an upload want the same name, it gets one meaning" with scenarios {
  with_server(() => {
    store_all(["a:"])
    laptop = register(windows())
    laptop.expect_one_meaning(simulate(only: [], () => laptop.race_for_name(0s)))
  })
}

// A slow disk holds each request between its reading and its saving.
test "that race can end in four ways, and each leaves the name one meaning" with scenarios {
  with_server(() => {
    var endings = List<(Int, Int)>()
    for step in -8..16 {
      store_all(["a:"])
      laptop = register(windows())
      wait(1m)  // Freeing the last round's files on a disk this slow can make an upload get 503.
      set_disk_fault(:slow(1s))
      replies = laptop.race_for_name(250ms + 500ms * step)
      set_disk_fault(:ok)
      laptop.expect_one_meaning(replies)
      endings.push_unique((replies[0].status(), replies[1].status()))
      for path in ["a:", "a_"] { _ = remove(path) }
    }

    expect endings == [(200, 200), (409, 200), (201, 409), (201, 200)]
  })
}

test "whatever fails, an upload and its name are saved together" with scenarios {
  with_server(() => {
    laptop = register(windows())
    reply = simulate(() => laptop.upload("a"))
    store_all(["A"])
    lines = lines_of(laptop.manifest())
    if reply.end is :status(201) or lines != ["A => A"] {
      expect lines == ["A => A~2", "a => a"] and laptop.download("a").body == "uploaded"
    }
  })
}
