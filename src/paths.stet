// Paths are names joined by "/", with no slash at either end. The top of a tree is "".

// A path in the original tree. Two are the same only if their bytes are.
pub type Original = Text
  where it.size <= 1024 and is_path(it), "must be a relative path of up to 1024 bytes"

// A path on a machine. Numbers and other spellings can make it longer than its original.
pub type Local = Text
  where it.size <= 8192 and is_path(it), "must be a relative path of up to 8192 bytes"

pub fn is_name(name: Str) -> Bool {
  not (name is "" | "." | ".." or name.has('/') or name.has(0))
}

pub fn is_path(path: Str) -> Bool { path.split('/').all(name => is_name(name)) }

pub fn parent(path: Str) -> Str {
  if path.cut_last('/') is (folder, some(_)) { folder } else { "" }
}

pub fn last_name(path: Str) -> Str { path.cut_last('/').1 else path }

pub fn is_inside(path: Str, folder: Str) -> Bool {
  path.get(folder.size) == '/' and path.starts_with(folder)
}

// Returns the folders that contain `path`, from the innermost out, and without the top.
pub fn ancestors(path: Str) -> List<Str> {
  var found = List<Str>(), folder = parent(path)
  while folder != "" {
    found.push(folder)
    folder = parent(folder)
  }

  found
}

pub fn join(folder: Str, name: Str) -> Text {
  if folder == "" { copy name } else { "{folder}/{name}" }
}
