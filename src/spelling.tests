import ./samples { linux, windows, windows_with_short_names }

fn spelled(limits: Limits, original: Str, number: Int = 1, room: Size = 255) -> Text? {
  dialect = Dialect(limits)
  Spelling(dialect, original).numbered(dialect, number, room)
}

test "a legal name is left as it is" (name: Text) {
  if Dialect(windows()).allows(name) { expect spelled(windows(), name) == name }
}

test "what a machine forbids is replaced" {
  expect spelled(windows(), "Q1: plan?.txt") == "Q1_ plan_.txt"
  expect spelled(windows(), "etc..") == "etc._"
  expect spelled(windows(), "con.tar.gz") == "_con.tar.gz"
  expect spelled(linux(), "a:b\n") == "a:b_"
}

test "a name is mended before it's numbered" {
  expect spelled(windows(), "con", 2) == "_con~2"
  expect spelled(windows(), "etc.", 2) == "etc_~2"
}

test "the stem gives way before the extension, and the number never does" {
  (room, name) = each((12, "report~2.txt"), (7, "r~2.txt"), (5, "2.txt"), (4, "re~2"), (1, "2"))
  expect spelled(windows(), "report.txt", 2, room) == name
  expect spelled(windows(), "report.txt", 10, room: 1) is none
}

test "an extension of up to 10 bytes is kept" {
  expect spelled(linux(), "server.properties", room: 14) == "ser.properties"
  expect spelled(linux(), "server.xcworkspace", room: 14) == "server.xcworks"
}

test "shortening doesn't make a name illegal" {
  expect spelled(windows(), "console.txt", room: 7) == "_co.txt"
  expect spelled(windows(), "annual report", room: 7) == "annual"
  expect spelled(linux(), "...", room: 2) == "1"
}

test "a stem of dots that has lost its extension gets a filler" {
  expect spelled(linux(), "..txt", room: 2) == "_."
  expect spelled(windows(), "..txt", room: 2) == "_"
}

test "what a cut leaves at the end is dropped if it's a dot or a space, and otherwise replaced" {
  limits = Limits { ..windows(), forbidden_last_characters: ". -\u{3000}" }
  expect spelled(limits, "ab\u{3000}cd", room: 3) == "ab_"
  expect spelled(limits, "ab-. cd", room: 5) == "ab_"
  expect spelled(limits, "Q1 .docx", room: 4) == "Q1"
  expect spelled(limits, "Q1-.docx", room: 4) == "Q1_"
  expect spelled(limits, "ab-cd.txt", room: 7) == "ab-.txt"
  expect spelled(limits, "ab-cdef", 2, room: 5) == "ab-~2"
}

test "a name that's reserved once it's cut or numbered gets fillers, and is cut again for them" {
  limits = Limits { ..windows(), reserved_names: ["con", "_con", "_co", "a~2"] }
  expect spelled(limits, "con     x", room: 6) == "__con"
  expect spelled(limits, "console", room: 3) == "__c"
  expect spelled(limits, "a", 2) == "_a~2"
}

test "shortening keeps characters whole" {
  expect spelled(linux(), "cafe\u{301}s", room: 5) == "caf"
  expect spelled(windows(), "😀😀😀", room: 5) == "😀😀"
}

test "a machine may rule out the usual replacements" {
  expect spelled(Limits { ..linux(), forbidden_characters: ":_~" }, "a:b", 2) == "a-b-2"
  expect spelled(Limits { ..linux(), forbidden_characters: ":_~-" }, "a:b", 2) == "a0b2"
  expect spelled(Limits { ..linux(), reserved_names: ["con", "_con"] }, "con.tar.gz")
    == "__con.tar.gz"
}

test "a name of a short name's shape has each ~ replaced, however it came by that shape" {
  limits = windows_with_short_names()
  expect spelled(limits, "~a~1.t~") == "_a_1.t_"
  expect spelled(limits, "a~1.") == "a_1_"
  expect spelled(limits, "a~1", 2) == "a_1_2"
  expect spelled(limits, "a~1.b.") == "a_1.b_"
  expect spelled(limits, "a~1.b.", 2) == "a~1_2.b_"  // Neither this nor its original has the shape.
  expect spelled(limits, "a~12345678", room: 4) == "a_12"
  expect spelled(Limits { ..limits, forbidden_characters: ":_-" }, "a~:") == "a00"
}

test "with short names, a number follows whatever it would if ~ were forbidden" {
  (forbidden_characters, name) =
    each(("", "a long name_2"), ("_", "a long name-2"), ("_-", "a long name2"))
  expect spelled(Limits { ..windows_with_short_names(), forbidden_characters }, "a long name", 2)
    == name
}

type Piece = Int where 0 <= it < 10
type Pieces = List<Piece> where it.size <= 6
type AmpleRoom = Int where 24 <= it <= 60
type Number = Int where 1 <= it <= 12

const pieces: List<Text> = ["a", "-", "_", ".", " ", ":", "~1", "\u{3000}", "😀", ".txt"]

// Each round rules out the name that the last one chose, or else its last character.
test "given room, a name is never given up for a number, whatever the machine rules out" (
  middle: Pieces,
  end: Pieces,
  room: AmpleRoom,
  number: Number,
  has_short_names: Bool,
  rules_out_name: [Bool; 6],
) {
  repeated = middle.map(index => pieces[index][..]).join("").repeat(each(1, 60))
  original = "M{repeated}{end.map(index => pieces[index][..]).join("")}"
  var limits = Limits { ..windows(), has_short_names }
  for is_reserved in rules_out_name {
    name = spelled(limits, original, number, room) else panic("there's room for a name")
    expect name.trim_start_chars(ascii_set("_-0")).starts_with("M")
    last = name.char_list()[name.char_count() - 1]
    if is_reserved or last.is_digit() {
      limits.reserved_names = limits.reserved_names + [name]
    } else if last != 'M' {
      limits.forbidden_last_characters = "{limits.forbidden_last_characters}{last}"
    }
  }
}
