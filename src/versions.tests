import time
import server/scenarios { power_loss, start, wait }
import ./clients {
  fetch, hash, owner, register, remove, store, version_line, versions_of, with_server,
}
import ./samples { windows }

with scenarios

fn store_in_turn(path: Str, all_contents: [Str]) {
  for contents in all_contents { expect store(path, contents).status() is 200 | 201 }
}

// Stores "1", "2" and so on, up to `last`.
fn count_up(path: Str, last: Int) {
  for n in 1..=last { store_in_turn(path, ["{n}"]) }
}

fn counted_down(first: Int, last: Int) -> List<Text> {
  List.filled_by(first - last + 1, n => version_line("{first - n}"))
}

// ## Keeping

test "a version says when it was replaced or removed, and by whom" {
  with_server(() => {
    laptop = register(windows())
    expect laptop.upload("a", "first").status() == 201
    expect versions_of("a").is_empty() and versions_of("none").is_empty()
    wait(1h)
    replaced = Clock.now()
    expect laptop.upload("a", "second").status() == 200
    wait(1h)
    removed = Clock.now()
    expect remove("a").status() == 204
    power_loss()
    start([])

    expect versions_of("a") == [version_line("second"), version_line("first", laptop.id)]
    for index, moment in [removed, replaced] {
      until = owner().get("/versions?path=a").text_at("versions.{index}.until")
      expect until.ends_with("Z")
        and time.parse(until) is some(at)
        and moment - 1s < at < moment + 1s
    }
  })
}

test "versions differ from each other and from the current contents" {
  with_server(() => {
    store_in_turn("f", ["a", "a", "b", "a", "b"])
    expect versions_of("f") == [version_line("a")]
    before = owner().get("/versions?path=f").body
    wait(1h)
    store_in_turn("f", ["b"])
    expect owner().get("/versions?path=f").body == before
  })
}

test "a 21st version drops the oldest, and contents that come back drop none" {
  with_server(() => {
    count_up("g", 22)
    expect versions_of("g") == counted_down(21, 2)
    store_in_turn("g", ["22", "21"])
    expect versions_of("g") == [version_line("22")] + counted_down(20, 2)
    expect remove("g").status() == 204
    expect versions_of("g") == [version_line("21"), version_line("22")] + counted_down(20, 3)
  })
}
