// The part of the original tree that a machine's token may reach.
import ./paths { Original }

pub const whole_tree = "/"

pub type Folder = Text
  where it == whole_tree or Original.of(it) is not none,
    "must be a relative path, or / for everything"

pub type Folders = List<Folder> where it.size <= 256

// Whole names are compared, so "acme" doesn't reach "acme-rival/plan".
pub spec fn is_covered(folders: Folders, path: Str) -> Bool {
  any folder in folders {
    folder == "/"
      or (path.size > folder.size and path.starts_with(folder) and path[folder.size] == '/')
  }
}

pub fn covers(folders: Folders, path: Str) -> Bool {
  claim result == is_covered(folders, path)

  folders.any(folder => folder == whole_tree or paths.is_inside(path, folder))
}
