// Spells one original name in ways that a machine allows.
import unicode
import ./limits { Dialect, Limits }

const max_extension_bytes = 10

// A name whose forbidden characters have been replaced. The extension is "", or starts with its
// dot.
pub type Spelling { stem: Text, extension: Text }

pub fn Spelling.new(dialect: Dialect, original: Str) -> Spelling {
  name = cleaned(dialect, without_alias(dialect, original))
  if name.cut_last('.') is (stem, some(ending)) and stem != "" and is_extension(ending) {
    Spelling { stem, extension: ".{ending}" }
  } else {
    Spelling { stem: name, extension: "" }
  }
}

fn is_extension(ending: Str) -> Bool {
  1 <= ending.size <= max_extension_bytes and not ending.has(' ')
}

fn filler_for(dialect: Dialect) -> Char {
  "_-".chars.first_where(character => not dialect.forbids_last(character)) else '0'
}

fn without_alias(dialect: Dialect, take name: Text) -> Text {
  if dialect.may_be_alias(name) { name.replace("~", "{filler_for(dialect)}") } else { name }
}

fn cleaned(dialect: Dialect, original: Str) -> Text {
  filler = filler_for(dialect)
  var name = ""
  for character in original.chars {
    name.push_char(if dialect.forbids(character) { filler } else { character })
  }

  name = with_legal_end(dialect, name)
  while dialect.reserves(name) { name = "{filler}{name}" }
  name
}

fn with_legal_end(dialect: Dialect, take name: Text) -> Text {
  if name.pop() is some(last) {
    name.push_char(if dialect.forbids_last(last) { filler_for(dialect) } else { last })
  }

  name
}

// Returns a legal name no longer than `room`, such as "report.txt" for number 1 and "report~2.txt"
// for number 2. As the room shrinks, that becomes "r~2.txt", "2.txt", "re~2" and at last "2".
pub fn Spelling.numbered(self, dialect: Dialect, number: Int, room: Int) -> Text? {
  claim if result is some(name) { dialect.allows(name) and dialect.limits.length(name) <= room }

  tag = if number == 1 { "" } else { "{separator(dialect)}{number}" }
  for extension in [@extension[..], ""] {
    if @cut_to_fit(dialect, "{tag}{extension}", room) is some(name) { return name }
    if fitting(dialect, "{number}{extension}", room) is some(name) { return name }
  }

  none
}

// Joins as much of the stem as fits to `ending`. A name that's then reserved gets fillers in front,
// which take their room from the stem. Returns none only once there's nothing left of it.
fn Spelling.cut_to_fit(self, dialect: Dialect, ending: Str, room: Int) -> Text? {
  var prefix = ""
  loop {
    stem = shortened(dialect.limits, @stem, room - prefix.size - dialect.limits.length(ending))
    if stem == "" { return none }
    candidate = mended_at_cut(dialect, "{prefix}{stem}{ending}")
    if fitting(dialect, candidate, room) is some(name) { return name }
    prefix.push_char(filler_for(dialect))
  }
}

// A whole stem may end in dots and spaces, which are at a cut once it has lost its extension.
fn mended_at_cut(dialect: Dialect, take name: Text) -> Text {
  if with_legal_end(dialect, name) == name { return name }
  with_legal_end(dialect, name.trim_end_chars(dots_and_spaces))
}

fn separator(dialect: Dialect) -> Text {
  choices = if dialect.limits.has_short_names { "_-" } else { "~_-" }
  if choices.chars.first_where(character => not dialect.forbids(character)) is some(found) {
    "{found}"
  } else {
    ""
  }
}

fn fitting(dialect: Dialect, take candidate: Text, room: Int) -> Text? {
  name = without_alias(dialect, candidate)  // Cutting "report~2 final.txt" can make an alias.
  if dialect.limits.length(name) <= room and dialect.allows(name) { name } else { none }
}

// Never cuts an accent from its letter, or an emoji in two.
fn shortened(limits: Limits, stem: Str, room: Int) -> Str {
  if limits.length(stem) <= room { return stem }
  var end = 0, length = 0
  for grapheme in unicode.graphemes(stem) {
    length += limits.length(grapheme)
    if length > room { break }
    end += grapheme.size
  }

  stem[..end].trim_end_chars(dots_and_spaces)
}

const dots_and_spaces = ascii_set(". ")
