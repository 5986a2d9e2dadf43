// What a machine's limits mean, for claims. It reads them as the owner gave them, and mustn't call
// the code in limits.stet or paths.stet, which it judges.
import unicode
import unicode/forms
import ./limits { Limits }

// A machine may treat two names or paths as equal if it sees them alike.
pub spec fn seen_as(limits: Limits, text: [u8]) -> [u8] {
  opaque
  match (limits.ignores_case, limits.ignores_normalization) {
    (false, false) => text
    (false, true) => decomposed(text)
    (true, false) => caseless(text)
    (true, true) => decomposed(caseless(decomposed(text)))
  }
}

pub spec fn decomposed(text: [u8]) -> [u8] {
  unicode.utf8_of_chars(forms.normalize_spec(:nfd, utf8_chars(text)))
}

pub spec fn caseless(text: [u8]) -> [u8] {
  unicode.fold_full_spec(forms.apply_mapping(:upper, utf8_chars(text)))
}

pub spec fn length(limits: Limits, text: [u8]) -> Int {
  match limits.length_unit {
    :bytes => text.size
    :utf16 => utf16_of_utf8(text).size
    :characters => text.char_count()
  }
}

pub spec fn is_reserved(limits: Limits, name: [u8]) -> Bool {
  seen = seen_as(limits, name)
  any reserved in limits.reserved_names {
    seen_as(limits, reserved) == seen
      or seen_as(limits, reserved) == seen.cut('.').0.trim_end_chars(" ")
  }
}

// Whether it could be the 8.3 name that Windows makes up for some other file.
pub spec fn has_short_name_shape(name: [u8]) -> Bool {
  (stem, after_dot) = name.cut('.')
  extension = after_dot else ""
  not extension.has('.')
    and extension.char_count() <= 3
    and stem.char_count() <= 8
    and any tilde in 0..stem.size - 1 {
      stem[tilde] == '~' and every i in tilde + 1..stem.size { stem[i] is '0'..='9' }
    }
}

pub spec fn is_legal_name(limits: Limits, name: [u8]) -> Bool {
  codes = utf8_chars(name)
  name != ""
    and name != "."
    and name != ".."
    and not name.has('/')
    and not name.has(0)
    and length(limits, name) <= limits.max_name_length
    and not is_reserved(limits, name)
    and not (limits.has_short_names and has_short_name_shape(name))
    and every code in codes {
      code >= 32 and code != 127 and not is_among(code, limits.forbidden_characters)
    }
    and not (codes.last() is some(last) and is_among(last, limits.forbidden_last_characters))
}

pub spec fn is_among(code: Int, characters: Str) -> Bool { utf8_chars(characters).has(code) }

pub spec fn is_legal_path(limits: Limits, path: [u8]) -> Bool {
  length(limits, path) <= limits.max_path_length
    and every name in path.parts('/') { is_legal_name(limits, name) }
}
