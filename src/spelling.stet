// Spells one original name in ways that a machine allows. It goes in two stages, and the function
// for each takes its steps in order:
//
// 1. `Spelling.new` mends the whole name. That comes first so that every number and length shares
//    one mended form: "con" is "_con" and then "_con~2", though "con~2" would be legal.
// 2. `Spelling.cut_to_fit` cuts that form to make room for a number and an extension, and mends
//    only what this can break, with the same steps.
import unicode
import ./limits { Dialect, Limits }

const max_extension_bytes = 10
const dots_and_spaces = ascii_set(". ")

// A name that has been mended, and not yet cut. The extension is "", or starts with its dot.
pub type Spelling { stem: Text, extension: Text } where stem != ""

pub fn Spelling.new(dialect: Dialect, original: Str) -> Spelling {
  var name = copy original
  mend_short_name_shape(dialect, edit name)
  mend_forbidden_characters(dialect, edit name)
  mend_last_character(dialect, edit name)
  while dialect.reserves(name) { prepend_filler(dialect, edit name) }

  if name.cut_last('.') is (stem, some(ending)) and stem != "" and is_extension(ending) {
    Spelling { stem, extension: ".{ending}" }
  } else {
    Spelling { stem: name, extension: "" }
  }
}

fn is_extension(ending: Str) -> Bool {
  1 <= ending.size <= max_extension_bytes and not ending.has(' ')
}

// ## Numbering and cutting

// Returns a legal name no longer than `room`, such as "report.txt" for number 1 and "report~2.txt"
// for number 2. As the room shrinks, that becomes "r~2.txt", "2.txt", "re~2" and at last "2".
pub fn Spelling.numbered(self, dialect: Dialect, number: Int, room: Int) -> Text? {
  claim if result is some(name) { dialect.allows(name) and dialect.limits.length(name) <= room }

  tag = if number == 1 { "" } else { "{separator(dialect)}{number}" }
  for extension in [@extension[..], ""] {
    if @cut_to_fit(dialect, "{tag}{extension}", room) is some(name) { return name }
    just_number = "{number}{extension}"
    if dialect.allows_within(just_number, room) { return just_number }
  }

  none
}

fn separator(dialect: Dialect) -> Text {
  choices = if dialect.limits.has_short_names { "_-" } else { "~_-" }
  if choices.chars.first_where(character => not dialect.forbids(character)) is some(found) {
    "{found}"
  } else {
    ""
  }
}

// Joins as much of the stem as fits to `ending`. Returns none if cutting leaves nothing of it.
fn Spelling.cut_to_fit(self, dialect: Dialect, ending: Str, room: Int) -> Text? {
  var fillers = ""
  loop {
    stem = try @stem_before(dialect, ending, room - fillers.size)
    var name = "{fillers}{stem}{ending}"
    mend_last_character(dialect, edit name)
    mend_short_name_shape(dialect, edit name)  // Cutting "report~2 final.txt" can give it one.
    if dialect.allows_within(name, room) { return name }

    // Its length, characters and shape are right by now, so it's reserved, or is "", "." or "..".
    // A filler cures each of those, but takes its room from the stem, which has to be cut again.
    prepend_filler(dialect, edit fillers)
  }
}

// Returns what's kept of the stem if it and `ending` share `room`, or none if a cut leaves nothing.
// Dots and spaces are dropped at a cut, and where losing the extension bares a forbidden end.
fn Spelling.stem_before(self, dialect: Dialect, ending: Str, room: Int) -> Str? {
  start = start_within(dialect.limits, @stem, room - dialect.limits.length(ending))
  is_cut = start.size < @stem.size
  bares_forbidden_end = ending == "" and has_forbidden_end(dialect, start)
  kept = if is_cut or bares_forbidden_end { start.trim_end_chars(dots_and_spaces) } else { start }
  if is_cut and kept == "" { none } else { kept }
}

// Never cuts an accent from its letter, or an emoji in two.
fn start_within(limits: Limits, text: Str, room: Int) -> Str {
  if limits.length(text) <= room { return text }
  var end = 0, length = 0
  for grapheme in unicode.graphemes(text) {
    length += limits.length(grapheme)
    if length > room { break }
    end += grapheme.size
  }

  text[..end]
}

// ## The steps that mend a name

// What stands in for a character that has to go, and is put in front of a reserved name.
fn filler_for(dialect: Dialect) -> Char {
  "_-".chars.first_where(character => not dialect.forbids_last(character)) else '0'
}

fn mend_short_name_shape(dialect: Dialect, edit name: Text) {
  if dialect.may_be_short_name(name) { name = name.replace("~", "{filler_for(dialect)}") }
}

fn mend_forbidden_characters(dialect: Dialect, edit name: Text) {
  filler = filler_for(dialect)
  var mended = ""
  for character in name.chars {
    mended.push_char(if dialect.forbids(character) { filler } else { character })
  }

  name = mended
}

fn mend_last_character(dialect: Dialect, edit name: Text) {
  if has_forbidden_end(dialect, name) {
    _ = name.pop()
    name.push_char(filler_for(dialect))
  }
}

fn has_forbidden_end(dialect: Dialect, text: Str) -> Bool {
  var rest = text
  rest.next_back() is some(last) and dialect.forbids_last(last)
}

fn prepend_filler(dialect: Dialect, edit text: Text) { text = "{filler_for(dialect)}{text}" }
