import ./samples { linux, mac, windows, windows_with_short_names }

fn confuses(limits: Limits, a: Str, b: Str) -> Bool { limits.key(a) == limits.key(b) }

test "machines disagree about which names are equal" {
  expect confuses(windows(), "README", "ReadMe") and not confuses(linux(), "README", "ReadMe")
  expect confuses(mac(), "É", "e\u{301}") and not confuses(windows(), "É", "e\u{301}")
  expect not confuses(mac(), "é", "e")
}

test "case and normalization are each ignored just when the limits say so" {
  (ignores_case, ignores_normalization) = (each(false, true), each(false, true))
  limits = Limits { ..linux(), ignores_case, ignores_normalization }
  for (a, b, are_equal) in [
    ("a", "A", ignores_case),
    ("é", "É", ignores_case),
    ("é", "e\u{301}", ignores_normalization),
    ("한", "\u{1112}\u{1161}\u{11ab}", ignores_normalization),
    ("q\u{307}\u{323}", "q\u{323}\u{307}", ignores_normalization),
    (";", "\u{37e}", ignores_normalization),  // A Greek question mark normalizes to ASCII.
    ("É", "e\u{301}", ignores_case and ignores_normalization),
    ("é", "e", false),
    ("2", "²", false),
  ] {
    expect confuses(limits, a, b) == are_equal and limits.surely_equal(a, b) == are_equal
  }
}

// The planner compares names, and the store compares whole paths. This also sets the shortcut for
// ASCII beside the long way.
test "a path's key is made of its names' keys" {
  limits = Limits {
    ..linux(),
    ignores_case: each(false, true),
    ignores_normalization: each(false, true),
  }

  awkward: List<Text> = ["É", "\u{301}", "\u{345}\u{301}", "ΟΣ", "ß", "İ", "\u{1161}"]
  for a in List.filled_by(128, code => "{Char(u8(code))}") + awkward {
    for b in awkward {
      expect limits.key("{a}/{b}") == "{limits.key(a)}/{limits.key(b)}"
    }
  }
}

test "names that only some file systems confuse count as equal" {
  (a, b) = each(("straße", "STRASSE"), ("\u{212a}", "k"), ("ı", "i"), ("ς", "σ"), ("ẞ", "ß"))
  expect confuses(windows(), a, b) and confuses(mac(), a, b)
}

test "every character has the key of its upper case and of its folding" {
  limits = each(windows(), mac())
  for code in 0..0x20000 {  // No later character has a case.
    character = Char.of(u32(code)) else continue
    for other in [unicode.upper_char(character), unicode.fold_char(character)] {
      if other != character { expect confuses(limits, "{character}", "{other}") }
    }
  }
}

test "Windows refuses its devices, its punctuation and a final dot or space" {
  dialect = Dialect(windows())
  for name in [
    "con", "NUL.tar.gz", "AUX .txt", "com¹", "a:b", "a\\b", "a.", "a ", "a\tb", "..", "",
  ] {
    expect not dialect.allows(name)
  }

  for name in ["console", "a.con", "COM10", ".git", " a", "日本語"] { expect dialect.allows(name) }
}

test "the laxest machine refuses every ASCII control character, and no other but the slash" {
  dialect = Dialect(linux())
  for code in 0..128 {
    character = Char(u8(code))
    is_printable = character is ' '..='~'
    for name in ["{character}a", "a{character}a", "a{character}"] {
      expect dialect.allows(name) == (is_printable and character != '/')
    }
  }
}

test "a reserved name may have a dot in it" {
  dialect = Dialect(Limits { ..mac(), reserved_names: [".git", "desktop.ini"] })
  expect not dialect.allows(each(".GIT", "Desktop.ini"))
  expect dialect.allows(each(".gitignore", "desktop.txt", "desktop.ini.bak"))
}

test "short names rule out just the names of their shape" {
  (guarded, plain) = (Dialect(windows_with_short_names()), Dialect(windows()))
  for name in ["~1", "a~0", "PROGRA~1", "budget~1.xls", "~1234567.c", "a~b~1.~", "éééééé~1.ééé"] {
    expect plain.allows(name) and not guarded.allows(name)
  }

  for name in [
    "~$Plan.docx", "notes~", "a1", "budget~1.xlsx", "budgets~1.xls", "a~1.b.c", "a~1b", ".a~1",
    "a~¹", "a~1 .c",
  ] {
    expect guarded.allows(name)
  }
}

test "a name is measured in the machine's own unit" {
  (length_unit, length) =
    each((LengthUnit.bytes, 7), (LengthUnit.utf16, 4), (LengthUnit.characters, 3))
  expect Dialect(Limits { ..linux(), length_unit, max_name_length: length }).allows("aé😀")
  expect not Dialect(Limits { ..linux(), length_unit, max_name_length: length - 1 }).allows("aé😀")
}

test "only plain differences of case and normalization are sure" {
  expect windows().surely_equal("Dir/É.txt", "DIR/é.TXT") and mac().surely_equal("É", "e\u{301}")
  expect not linux().surely_equal("a", "A")
  (a, b) = each(("straße", "strasse"), ("\u{212a}", "k"), ("ı", "i"), ("é", "e\u{301}"))
  expect not windows().surely_equal(a, b)
}
