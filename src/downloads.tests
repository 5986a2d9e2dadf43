import tasks
import server/scenarios { remove_file, write_file }
import ./clients {
  Registered, fetch, fetch_version, purge, register, remove, restore, store, with_server,
}
import ./disk { blobs_with }
import ./samples { windows }

with scenarios

// Stores "old" as the file "a", and returns a machine that has its name.
fn laptop_with_file() -> Registered {
  expect store("a", "old").status() == 201
  laptop = register(windows())
  expect laptop.manifest().status() == 200
  laptop
}

test "a download that races with any change gets a whole version, or 404 if it was removed" {
  with_server(() => {
    laptop = laptop_with_file()
    replacement: Str? = each(some("new"), some("old"), none)
    purges = replacement is none and each(true, false)
    replies = simulate(only: [], () => tasks.map_index(3, index => match index {
      0 => if replacement is some(contents) {
        store("a", contents)
      } else if purges {
        purge("a")
      } else {
        remove("a")
      }
      1 => fetch("a")
      else => laptop.download("a")
    }))

    for reply in replies[1..] {
      if reply.status() == 404 and replacement is none { continue }
      expect reply.status() == 200 and (reply.body == "old" or replacement == reply.body)
    }
  })
}

test "a version can be downloaded while it's displaced, restored or uploaded again" {
  with_server(() => {
    expect store("a", "old").status() == 201 and store("a", "new").status() == 200
    restores = each(true, false)
    replies = simulate(only: [], () => tasks.map_index(3, index => match index {
      0 => if restores { restore("a", "old") } else { store("a", "old") }
      1 => fetch_version("a", "old")
      else => fetch_version("a", "new")
    }))

    expect replies[0].status() == 200 and replies[1].body == "old" and replies[2].body == "new"
  })
}

test "a stored file that's cut short or lost gets 503" {
  with_server(() => {
    laptop = laptop_with_file()
    stored = blobs_with("old")
    expect stored.size == 1
    if each(true, false) { write_file(stored[0], "o") } else { remove_file(stored[0]) }
    expect fetch("a").status() == 503 and laptop.download("a").status() == 503
  })
}
