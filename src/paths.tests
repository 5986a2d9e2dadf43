test "an original may have any name that Linux allows" {
  expect is_path(each("a", "a/b", "CON", "a:b?/c\\d", "...", " ", "line\nbreak", ".git/config"))
}

test "a path can't leave its tree, or be spelled in two ways" {
  expect not is_path(each("", "/", "/a", "a/", "a//b", ".", "a/./b", "..", "a/../b", "a\u{0}b"))
}

expect ancestors("a/b/c") == ["a/b", "a"]
expect ancestors("a").is_empty()
