import server/scenarios
import ./clients { fetch, lines_of, register, store_all, with_server }
import ./samples { linux, readme_laptop, windows, windows_with_short_names }

fn spelled(limits: Limits, original: Str, number: Int = 1, room: Size = 255) -> Text? {
  dialect = Dialect(limits)
  Spelling(dialect, original).numbered(dialect, number, room)
}

test "a legal name is left as it is" (name: Text) {
  if Dialect(windows()).allows(name) { expect spelled(windows(), name) == name }
}

test "what a machine forbids is replaced" {
  expect spelled(windows(), "Q1: plan?.txt") == "Q1_ plan_.txt"
  expect spelled(windows(), "etc..") == "etc._"
  expect spelled(windows(), "con.tar.gz") == "_con.tar.gz"
  expect spelled(linux(), "a:b\n") == "a:b_"
}

test "a name is mended before it's numbered" {
  expect spelled(windows(), "con", 2) == "_con~2"
  expect spelled(windows(), "etc.", 2) == "etc_~2"
}

test "the stem gives way before the extension, and the number never does" {
  (room, name) = each((12, "report~2.txt"), (7, "r~2.txt"), (5, "2.txt"), (4, "re~2"), (1, "2"))
  expect spelled(windows(), "report.txt", 2, room) == name
  expect spelled(windows(), "report.txt", 10, room: 1) is none
}

test "an extension of up to 10 bytes is kept" {
  expect spelled(linux(), "server.properties", room: 14) == "ser.properties"
  expect spelled(linux(), "server.xcworkspace", room: 14) == "server.xcworks"
}

test "shortening doesn't make a name illegal" {
  expect spelled(windows(), "console.txt", room: 7) == "_co.txt"
  expect spelled(windows(), "annual report", room: 7) == "annual"
  expect spelled(linux(), "...", room: 2) == "1"
}

test "a stem of dots that has lost its extension gets a filler" {
  expect spelled(linux(), "..txt", room: 2) == "_."
  expect spelled(windows(), "..txt", room: 2) == "_"
}

test "what a cut leaves at the end is dropped if it's a dot or a space, and otherwise replaced" {
  limits = Limits { ..windows(), forbidden_last_characters: ". -\u{3000}" }
  expect spelled(limits, "ab\u{3000}cd", room: 3) == "ab_"
  expect spelled(limits, "ab-. cd", room: 5) == "ab_"
  expect spelled(limits, "Q1 .docx", room: 4) == "Q1"
  expect spelled(limits, "Q1-.docx", room: 4) == "Q1_"
  expect spelled(limits, "ab-cd.txt", room: 7) == "ab-.txt"
  expect spelled(limits, "ab-cdef", 2, room: 5) == "ab-~2"
}

test "a name that's reserved once it's cut or numbered gets fillers, and is cut again for them" {
  limits = Limits { ..windows(), reserved_names: ["con", "_con", "_co", "a~2"] }
  expect spelled(limits, "con     x", room: 6) == "__con"
  expect spelled(limits, "console", room: 3) == "__c"
  expect spelled(limits, "a", 2) == "_a~2"
}

test "shortening keeps characters whole" {
  expect spelled(linux(), "cafe\u{301}s", room: 5) == "caf"
  expect spelled(windows(), "😀😀😀", room: 5) == "😀😀"
}

test "a machine may rule out the usual replacements" {
  expect spelled(Limits { ..linux(), forbidden_characters: ":_~" }, "a:b", 2) == "a-b-2"
  expect spelled(Limits { ..linux(), forbidden_characters: ":_~-" }, "a:b", 2) == "a0b2"
  expect spelled(Limits { ..linux(), reserved_names: ["con", "_con"] }, "con.tar.gz")
    == "__con.tar.gz"
}

test "a name of a short name's shape has each ~ replaced, however it came by that shape" {
  limits = windows_with_short_names()
  expect spelled(limits, "~a~1.t~") == "_a_1.t_"
  expect spelled(limits, "a~1.") == "a_1_"
  expect spelled(limits, "a~1", 2) == "a_1_2"
  expect spelled(limits, "a~1.b.") == "a_1.b_"
  expect spelled(limits, "a~1.b.", 2) == "a~1_2.b_"  // Neither this nor its original has the shape.
  expect spelled(limits, "a~12345678", room: 4) == "a_12"
  expect spelled(Limits { ..limits, forbidden_characters: ":_-" }, "a~:") == "a00"
}

test "with short names, a number follows whatever it would if ~ were forbidden" {
  (forbidden_characters, name) =
    each(("", "a long name_2"), ("_", "a long name-2"), ("_-", "a long name2"))
  expect spelled(Limits { ..windows_with_short_names(), forbidden_characters }, "a long name", 2)
    == name
}

type Piece = Int where 0 <= it < 10
type Pieces = List<Piece> where it.size <= 6
type AmpleRoom = Int where 24 <= it <= 60
type Number = Int where 1 <= it <= 12

const pieces: List<Text> = ["a", "-", "_", ".", " ", ":", "~1", "\u{3000}", "😀", ".txt"]

// Each round rules out the name that the last one chose, or else its last character.
test "given room, a name is never given up for a number, whatever the machine rules out" (
  middle: Pieces,
  end: Pieces,
  room: AmpleRoom,
  number: Number,
  has_short_names: Bool,
  rules_out_name: [Bool; 6],
) {
  repeated = middle.map(index => pieces[index][..]).join("").repeat(each(1, 60))
  original = "M{repeated}{end.map(index => pieces[index][..]).join("")}"
  var limits = Limits { ..windows(), has_short_names }
  for is_reserved in rules_out_name {
    name = spelled(limits, original, number, room) else panic("there's room for a name")
    expect name.trim_start_chars(ascii_set("_-0")).starts_with("M")
    last = name.char_list()[name.char_count() - 1]
    if is_reserved or last.is_digit() {
      limits.reserved_names = limits.reserved_names + [name]
    } else if last != 'M' {
      limits.forbidden_last_characters = "{limits.forbidden_last_characters}{last}"
    }
  }
}

// ## The names in a manifest

test "a machine with short names neither gets nor makes a name that could be one" with scenarios {
  with_server(() => {
    (guarded, plain) =
      (register(windows_with_short_names(), ["Acme"]), register(windows(), ["Acme"]))
    rows = [
      ("BUDGET~1.XLS", "BUDGET_1.XLS", "BUDGET~1.XLS"),
      ("PROGRA~1/a.txt", "PROGRA_1/a.txt", "PROGRA~1/a.txt"),
      ("Report.txt", "Report.txt", "Report.txt"),
      ("budgets~1.xls", "budgets~1.xls", "budgets~1.xls"),
      ("budget~1.xlsx", "budget~1.xlsx", "budget~1.xlsx"),
      ("notes~", "notes~", "notes~"),
      ("report.txt", "report_2.txt", "report~2.txt"),
      ("~$Plan.docx", "~$Plan.docx", "~$Plan.docx"),
    ]

    for row in rows { store_all(["Acme/{row.0}"]) }
    expect lines_of(guarded.manifest()) == rows.map(row => "Acme/{row.0} => Acme/{row.1}")
    expect lines_of(plain.manifest()) == rows.map(row => "Acme/{row.0} => Acme/{row.2}")
    for local in ["x~12.c", "OLD~1/b.txt", "BUDGET~1.XLS", "PROGRA~1/a.txt", "PROGRA~1/b.txt"] {
      refusal = guarded.upload("Acme/{local}")
      expect refusal.status() == 422 and refusal.text_at("error") == "illegal_name"
    }

    expect guarded.upload("Acme/~$New.docx").status() == 201
  })
}

test "a name isn't cut down to one that could be a short name" with scenarios {
  with_server(() => {
    store_all(["Acme/report~2 final.txt"])
    laptop = register(Limits { ..windows_with_short_names(), max_name_length: 12 }, ["Acme"])
    expect lines_of(laptop.manifest()) == ["Acme/report~2 final.txt => Acme/report_2.txt"]
    expect laptop.upload("Acme/report_2.txt").status() == 200
    expect fetch("Acme/report~2 final.txt").body == "uploaded"
  })
}

test "a forbidden last character at a cut is replaced" with scenarios {
  with_server(() => {
    (word, forbidden_last_characters, last_word) = each(
      ("Minutes-", ". ", "Minutes-"),
      ("Minutes-", ". -", "Minutes_"),
      ("Minutes_", ". _", "Minutes-"),
    )
    path = "Acme/{word.repeat(30)}/Agenda01.txt"
    store_all([path])
    laptop = register(Limits { ..readme_laptop(), forbidden_last_characters }, ["Acme"])
    expect lines_of(laptop.manifest())
      == ["{path} => Acme/{word.repeat(24)}{last_word}/Agenda01.txt"]
  })
}

test "a reserved name gets as many _ in front as it takes" with scenarios {
  with_server(() => {
    store_all(["Acme/CON.txt"])
    laptop = register(Limits { ..readme_laptop(), reserved_names: ["CON", "_CON"] }, ["Acme"])
    expect lines_of(laptop.manifest()) == ["Acme/CON.txt => Acme/__CON.txt"]
    expect laptop.upload("Acme/__CON.txt").text_at("original") == "Acme/CON.txt"
  })
}

test "a name that's reserved once it's cut gets a _ in front too" with scenarios {
  with_server(() => {
    path = "Acme/CON{" ".repeat(300)}x"
    store_all([path, "Acme/CON.txt"])
    expect lines_of(register(readme_laptop(), ["Acme"]).manifest())
      == ["{path} => Acme/_CON", "Acme/CON.txt => Acme/_CON.txt"]
  })
}

test "a name is a number if cutting leaves nothing before its extension" with scenarios {
  with_server(() => {
    (dots, accents) = ("Acme/{".".repeat(300)}x", "Acme/a{"\u{301}".repeat(300)}b.txt")
    store_all([dots, accents])
    expect lines_of(register(readme_laptop(), ["Acme"]).manifest())
      == ["{dots} => Acme/1.x", "{accents} => Acme/1.txt"]
  })
}
