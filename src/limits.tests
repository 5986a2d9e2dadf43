import ./samples { linux, mac, windows }

fn confuses(limits: Limits, a: Str, b: Str) -> Bool { limits.key(a) == limits.key(b) }

test "machines disagree about which names are equal" {
  expect confuses(windows(), "README", "ReadMe") and not confuses(linux(), "README", "ReadMe")
  expect confuses(mac(), "É", "e\u{301}") and not confuses(windows(), "É", "e\u{301}")
  expect not confuses(mac(), "é", "e")
}

test "names that only some file systems confuse count as equal" {
  (a, b) = each(("straße", "STRASSE"), ("\u{212a}", "k"), ("ı", "i"), ("ς", "σ"), ("ẞ", "ß"))
  expect confuses(windows(), a, b) and confuses(mac(), a, b)
}

test "every character has the key of its upper case and of its folding" {
  limits = each(windows(), mac())
  for code in 0..0x20000 {  // No later character has a case.
    character = Char.of(u32(code)) else continue
    for other in [unicode.upper_char(character), unicode.fold_char(character)] {
      if other != character { expect confuses(limits, "{character}", "{other}") }
    }
  }
}

test "Windows refuses its devices, its punctuation and a final dot or space" {
  dialect = Dialect(windows())
  for name in [
    "con", "NUL.tar.gz", "AUX .txt", "com¹", "a:b", "a\\b", "a.", "a ", "a\tb", "..", "",
  ] {
    expect not dialect.allows(name)
  }

  for name in ["console", "a.con", "COM10", ".git", " a", "日本語"] { expect dialect.allows(name) }
}

test "a reserved name may have a dot in it" {
  dialect = Dialect(Limits { ..mac(), reserved_names: [".git", "desktop.ini"] })
  expect not dialect.allows(each(".GIT", "Desktop.ini"))
  expect dialect.allows(each(".gitignore", "desktop.txt"))
}

test "a name is measured in the machine's own unit" {
  (length_unit, length) =
    each((LengthUnit.bytes, 7), (LengthUnit.utf16, 4), (LengthUnit.characters, 3))
  expect Dialect(Limits { ..linux(), length_unit, max_name_length: length }).allows("aé😀")
  expect not Dialect(Limits { ..linux(), length_unit, max_name_length: length - 1 }).allows("aé😀")
}

test "only plain differences of case and normalization are sure" {
  expect windows().surely_equal("Dir/É.txt", "DIR/é.TXT") and mac().surely_equal("É", "e\u{301}")
  expect not linux().surely_equal("a", "A")
  (a, b) = each(("straße", "strasse"), ("\u{212a}", "k"), ("ı", "i"), ("é", "e\u{301}"))
  expect not windows().surely_equal(a, b)
}
