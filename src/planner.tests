import ./limits { Limits }
import ./models { DrawnPath, Model, path_of }
import ./samples { linux, mac, windows }

// Plans for these files, adds the new names to `issued`, and returns each one's path or obstacle.
fn add(limits: Limits, edit issued: List<Name>, files: [Str]) -> List<Text> {
  made = plan(Dialect(limits), issued, files.map(path => Entry { path, kind: :file }))
  issued.extend(made.new_names)
  made.outcomes.map(outcome => match outcome {
    :named(local) => copy local
    :impossible(obstacle) => "({obstacle.name})"
  })
}

fn first_plan(limits: Limits, files: [Str]) -> List<Text> {
  var issued = List<Name>()
  add(limits, edit issued, files)
}

test "names are separated only on a machine that would confuse them" {
  files = ["Doc/a", "doc/a", "é", "e\u{301}"]
  expect first_plan(linux(), files) == ["Doc/a", "doc/a", "é", "e\u{301}"]
  expect first_plan(windows(), files) == ["Doc/a", "doc~2/a", "é", "e\u{301}"]
  expect first_plan(mac(), files) == ["Doc/a", "doc~2/a", "é", "e\u{301}~2"]
}

test "a file and a folder can collide" {
  expect first_plan(windows(), ["BUILD", "build/a"]) == ["BUILD", "build~2/a"]
}

test "a name that's already legal wins over an altered one" {
  expect first_plan(windows(), ["a:b", "a_b"]) == ["a_b~2", "a_b"]
  expect first_plan(windows(), ["A", "a", "a~2"]) == ["A", "a~3", "a~2"]
}

test "a folder is shortened for the deepest file in it, and has one name for all of them" {
  files = ["Client Engagements/a.txt", "Client Engagements/Quarterly Reports/summary.txt"]
  expect first_plan(windows(48), files) == ["Client Engagements/a.txt", "{files[1]}"]
  expect first_plan(windows(47), files)
    == ["Client Enga/a.txt", "Client Enga/Quarterly R/summary.txt"]
}

test "a short folder that collides keeps its name and a number, however long a file in it is" {
  long = "n".repeat(300)
  expect first_plan(windows(), ["Q1/a", "q1/a", "q1/{long}"])[1] == "q1~2/a"

  // The one-digit names are all taken here.
  files = List.filled_by(9, n => "{n + 1}/a") + ["X/a", "x/a", "x/{long}"]
  expect first_plan(windows(), files.map(path => path[..]))[10] == "x~2/a"
}

test "a file that's too deep is reported, and doesn't shorten anything" {
  expect first_plan(windows(8), ["folder/a", "folder/b/c/d/e"]) == ["folder/a", "(too_deep)"]
}

test "a later file makes do with the room that issued folders leave" {
  var issued = List<Name>()
  expect add(windows(14), edit issued, ["reports/a"]) == ["reports/a"]
  expect add(windows(14), edit issued, [
    "reports/A", "reports/a", "reports/summary.txt", "reports/1/2/3/4",
  ]) == ["reports/A~2", "reports/a", "reports/su.txt", "(no_room)"]
}

test "a file is reported when its folder runs out of names" {
  files = List.filled_by(10, index => "file{index}")
  expect first_plan(windows(1), files.map(path => path[..]))
    == ["f", "2", "3", "4", "5", "6", "7", "8", "9", "(no_free_name)"]
}

test "a folder that was to be cut to one letter takes two, if that's the only way to name it" {
  deep = "data/".repeat(80)
  files = List.filled_by(10, n => "Project {n}").flat_map(top => ["{top}/{deep}a", "{top}/notes"])
  expect first_plan(windows(230), files.map(path => path[..]))[18..]
    == ["Pr/{"d/".repeat(80)}a", "Pr/notes"]
}

test "a limit may be as large as a number can be" {
  limits = Limits { ..windows(Int.max_value()), max_name_length: Int.max_value() }
  expect first_plan(limits, ["a/b", "a/B"]) == ["a/b", "a/B~2"]
}

// ## Generated trees

test "as a tree grows, its names stay legal, distinct and unchanged" (
  model: Model,
  rounds: List<List<DrawnPath>>,
) {
  var issued = List<Name>(), files = List<Text>(), promised = Map<Text, Text>()
  for round in rounds {
    for drawn in round { files.push_unique(path_of(drawn)) }
    for index, local in add(model.limits(), edit issued, files.map(path => path[..])) {
      if promised.get(files[index]) is some(earlier) { expect local == earlier }
      if not local.starts_with("(") { promised[files[index]] = local }
      expect (local == "(too_deep)") == (2 * files[index].count("/") + 1 > model.max_path)
    }
  }

  var seen = Set<Text>(), folders = Set<(Text, Text)>()
  folders.add(("", ""))
  for name in issued {
    expect model.accepts(name.local)
    expect seen.add(model.sees(name.local))
    expect folders.has((copy paths.parent(name.entry.path), copy paths.parent(name.local)))
    match name.entry.kind {
      :folder => expect folders.add((name.entry.path, name.local))
      :file => expect promised.swap_remove(name.entry.path) == name.local
    }
  }

  expect promised.is_empty()
}

test "a lone file gets a name if any could fit, and keeps its own if that's legal" (
  model: Model,
  drawn: DrawnPath,
) {
  path = path_of(drawn)
  local = first_plan(model.limits(), [path])[0]
  expect local.starts_with("(") == (2 * drawn.size - 1 > model.max_path)
  expect (local == path) == model.accepts(path)
}

fn first_names(limits: Limits, files: [Text]) -> List<Name> {
  var issued = List<Name>()
  _ = add(limits, edit issued, files.map(path => path[..]))
  issued
}

test "a limit on paths costs no name its place, unless it's a long one in a path that's too long" (
  model: Model,
  drawn: List<DrawnPath>,
) {
  limits = model.limits()
  files = Set.of(drawn.map(path => path_of(path))).keys()
  unlimited = first_names(Limits { ..limits, max_path_length: 4096 }, files)
  limited = first_names(limits, files)
  all_fit = unlimited.all(name => limits.length(name.local) <= model.max_path)

  // What each name could have if the deepest path were shared out evenly, with a part to spare.
  depth = drawn.map(path => path.size).max() else 0
  even_share = model.max_path / (depth + 1) - 1
  for name in unlimited {
    own = paths.last_name(name.local)
    if all_fit or limits.length(own) <= even_share {
      expect limited.any(other => other.entry == name.entry and paths.last_name(other.local) == own)
    }
  }
}

type Crowd = Int where 1 <= it <= 120

test "an entry goes without a name only if its folder has as many as there are numbers that fit" (
  model: Model,
  above: DrawnPath?,
  crowd: Crowd,
  below: (DrawnPath, DrawnPath),
) {
  (limits, top) = (model.limits(), above.map(path => path_of(path)) else "")
  files = List
    .filled_by(crowd, n => paths.join(top, "crowd {n}"))
    .flat_map(folder => ["{folder}/{path_of(below.0)}", "{folder}/{path_of(below.1)}"])
  names = first_names(limits, files)
  locals = Map.of(names, name => (copy name.entry, copy name.local))
  for file in files {
    if 2 * file.count("/") + 1 > model.max_path { continue }
    var folder = "", room = Int(model.max_path)
    for part in file.split('/') {
      path = paths.join(folder, part)
      kind: Kind = if path == file { :file } else { :folder }
      local = locals.get(Entry { path, kind }) else {
        widest = min(model.max_name, if kind is :file { room } else { room - 2 })
        taken = names.count(name => paths.parent(name.entry.path) == folder)
        expect widest < "{taken + 1}".size
        break
      }

      folder = path
      room = model.max_path - limits.length(local) - 1
    }
  }
}
