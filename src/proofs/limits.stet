// Why `Limits.key` may take a shortcut for ASCII.
part of limits

proof fn ascii_is_decomposed(text: [u8]) {
  require every byte in text { byte < 128 }

  claim meaning.decomposed(text) == text

  forms.form_matches_spec(:nfd, text)
  unicode.utf8_round_trips_text(text)
}

proof fn caseless_ascii_is_lower(text: [u8]) {
  require every byte in text { byte < 128 }

  claim meaning.caseless(text) == text.lower_ascii()

  if text.size > 0 {
    caseless_ascii_is_lower(text[1..])
    prove utf8_chars(text) == [Int(text[0])] + utf8_chars(text[1..])
    prove forms.apply_mapping(:upper, utf8_chars(text))
      == [Int(text[0].upper_ascii())] + forms.apply_mapping(:upper, utf8_chars(text[1..]))
    prove unicode.fold_full_spec([Int(text[0].upper_ascii())]) == [text[0].lower_ascii()]
    prove text.lower_ascii() == [text[0].lower_ascii()] + text[1..].lower_ascii()
  }
}
