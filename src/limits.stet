// A machine's naming limits: which names it allows, and which it treats as equal.
part proofs/limits

import json { Json }
import unicode
import server/store
import unicode/forms
import ./meaning
import ./paths

pub type Length = Int where it >= 1
pub type LengthUnit = bytes | utf16 | characters

// Digits have to stay legal, since numbers are what keeps colliding names apart.
pub type Characters = Text
  where it.size <= 1024 and not it.bytes.any(byte => byte.is_digit()),
    "must have up to 1024 bytes, and no digits"

pub type ReservedName = Text where 1 <= it.size <= 255
pub type ReservedNames = List<ReservedName> where it.size <= 256

pub data Limits is Json {
  ignores_case: Bool,
  ignores_normalization: Bool,  // whether "é" equals "e" with a combining accent
  max_name_length: Length,
  max_path_length: Length,  // measured from the working folder
  length_unit: LengthUnit = :bytes,
  forbidden_characters: Characters = "",
  forbidden_last_characters: Characters = "",
  reserved_names: ReservedNames = [],
  has_short_names: Bool = false,  // whether a file may also answer to a name such as REPORT~2.TXT
}

pub fn Limits.length(self, text: Str) -> Int {
  match @length_unit {
    :bytes => text.size
    :utf16 => text.utf16_size()
    :characters => text.char_count()
  }
}

// Two names or paths have the same key if the machine might treat them as equal. File systems
// differ on pairs such as "ß" and "ss", or "ı" and "i", so this joins all that either upper-casing
// or case folding would.
pub fn Limits.key(self, text: Str) -> Text {
  claim result == meaning.seen_as(self, text)

  if text.is_ascii() {
    proof ascii_is_decomposed(text)
    proof caseless_ascii_is_lower(text)
    return if @ignores_case { text.lower_ascii() } else { copy text }
  }

  normal = @normalized(text)
  proof forms.mapping_matches_utf8(:upper, normal)
  if @ignores_case { @normalized(unicode.fold_full(unicode.upper(normal))) } else { normal }
}

// Whether the two differ only in ways that every file system with these limits ignores.
pub fn Limits.surely_equal(self, a: Str, b: Str) -> Bool {
  (one, other) = (@normalized(a), @normalized(b))
  if one == other { return true }
  @ignores_case
    and unicode.lower_simple(one) == unicode.lower_simple(other)
    and unicode.upper(one) == unicode.upper(other)
}

fn Limits.normalized(self, text: Str) -> Text {
  claim if @ignores_normalization { result == meaning.decomposed(text) } else { result == text }

  if not @ignores_normalization { return copy text }
  normal = unicode.nfd(text)
  proof forms.form_matches_spec(:nfd, text)
  proof unicode.utf8_round_trips_text(normal)
  normal
}

// A machine's limits, prepared for judging many names.
pub type Dialect {
  pub readonly limits: Limits,
  forbidden: Set<Char>,
  forbidden_last: Set<Char>,
  reserved_keys: Set<Text>,
}

pub Dialect is store.Row
pub Dialect is Equal

// Whether its sets hold just what its limits list. This isn't a claim on the type, since that would
// be tested each time that a saved machine is read.
pub spec fn Dialect.matches_limits(self) -> Bool {
  every character: Char {
    @forbidden.has(character) == meaning.is_among(Int(character), @limits.forbidden_characters)
      and @forbidden_last.has(character)
        == meaning.is_among(Int(character), @limits.forbidden_last_characters)
  }
    and every key: Text {
      @reserved_keys.has(key)
        == any name in @limits.reserved_names { meaning.seen_as(@limits, name) == key }
    }
}

pub fn Dialect.new(limits: Limits) -> Dialect {
  claim result.limits == limits and result.matches_limits()

  Dialect {
    limits,
    forbidden: Set.of(limits.forbidden_characters.char_list()),
    forbidden_last: Set.of(limits.forbidden_last_characters.char_list()),
    reserved_keys: Set.of(limits.reserved_names.map(name => limits.key(name))),
  }
}

pub fn Dialect.forbids(self, character: Char) -> Bool {
  Int(character) is 0..=31 | 127 or @forbidden.has(character)
}

pub fn Dialect.forbids_last(self, character: Char) -> Bool {
  @forbids(character) or @forbidden_last.has(character)
}

// As on Windows, reserving "CON" also rules out "CON.tar.gz" and "CON .txt".
pub fn Dialect.reserves(self, name: Str) -> Bool {
  claim if @matches_limits() { result == meaning.is_reserved(@limits, name) }

  key = @limits.key(name)
  @reserved_keys.has(key) or @reserved_keys.has(key.cut('.').0.trim_end_chars(" "))
}

// Whether the machine might take this for another file's 8.3 short name.
pub fn Dialect.may_be_short_name(self, name: Str) -> Bool {
  claim result == (@limits.has_short_names and meaning.has_short_name_shape(name))

  if not @limits.has_short_names { return false }
  (stem, after_dot) = name.cut('.')
  extension = after_dot else ""
  number = stem.cut_last('~').1 else return false
  not extension.has('.')
    and extension.char_count() <= 3
    and stem.char_count() <= 8
    and number != ""
    and number.bytes.all(byte => byte.is_digit())
}

// Whether one file or folder may have this name.
pub fn Dialect.allows(self, name: Str) -> Bool {
  claim if @matches_limits() { result == meaning.is_legal_name(@limits, name) }

  // However lax the limits are, a name can't be a step out of its folder.
  claim if result {
    name != "" and name != "." and name != ".." and not name.has('/')
  }

  characters = name.char_list()
  paths.is_name(name)
    and @limits.length(name) <= @limits.max_name_length
    and not characters.any(character => @forbids(character))
    and not (characters.last() is some(last) and @forbids_last(last))
    and not @reserves(name)
    and not @may_be_short_name(name)
}

// The same, where a path has only this much room left for it.
pub fn Dialect.allows_within(self, name: Str, room: Int) -> Bool {
  @limits.length(name) <= room and @allows(name)
}

// Whether a path is legal, given that its folder's is.
pub fn Dialect.allows_in_folder(self, path: Str) -> Bool {
  spec has_legal_folder = if path.find_last('/') is some(slash) {
    meaning.is_legal_path(@limits, path.bytes[..slash])
  } else {
    true
  }

  claim if @matches_limits() and has_legal_folder { result == meaning.is_legal_path(@limits, path) }

  spec end = path.find_last('/') else 0
  prove if path.has('/') {
    path.parts('/') == path.bytes[..end].parts('/') + [path.bytes[end + 1..]]
  } by {
    prove path == path.bytes[..end] + ['/'] + path.bytes[end + 1..]
  }

  @limits.length(path) <= @limits.max_path_length and @allows(paths.last_name(path))
}
