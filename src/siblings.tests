import ./samples { windows }

test "a name that's taken gets the first free number" {
  dialect = Dialect(windows())
  var siblings = Siblings(dialect, ["A.txt", "A~2.TXT"])
  expect siblings.add(dialect, Spelling(dialect, "a.txt"), 255) == "a~3.txt"
  expect siblings.add(dialect, Spelling(dialect, "b.txt"), 255) == "b.txt"
}

test "a crowded folder uses every number that fits, and then gives up" {
  dialect = Dialect(windows())
  var siblings = Siblings(dialect, []), names = Set<Text>()
  for _ in 0..20_000 {
    if siblings.add(dialect, Spelling(dialect, "photograph"), 4) is some(name) {
      expect name.size <= 4 and names.add(name)
    }
  }

  expect names.size == 9999
}
