// The limits of some real machines, and other values that tests share.
import ./limits { Limits }
import ./planner { Entry, Name }
import ./versions { Stamp }

pub fn linux() -> Limits {
  Limits {
    ignores_case: false,
    ignores_normalization: false,
    max_name_length: 255,
    max_path_length: 4095,
  }
}

pub fn mac() -> Limits {
  Limits { ..linux(), ignores_case: true, ignores_normalization: true, forbidden_characters: ":" }
}

pub fn windows(max_path_length: limits.Length = 259) -> Limits {
  Limits {
    ignores_case: true,
    ignores_normalization: false,
    max_name_length: 255,
    max_path_length,
    length_unit: :utf16,
    forbidden_characters: `<>:"\|?*`,
    forbidden_last_characters: ". ",
    reserved_names: ["CON", "PRN", "AUX", "NUL", "COM1", "COM¹", "LPT1"],
  }
}

pub fn windows_with_short_names() -> Limits { Limits { ..windows(), has_short_names: true } }

pub fn readme_laptop() -> Limits {
  Limits {
    ..windows_with_short_names(),
    max_path_length: 230,
    reserved_names: [
      "CON", "PRN", "AUX", "NUL", "CONIN$", "CONOUT$", "COM1", "COM2", "COM3", "COM4", "COM5",
      "COM6", "COM7", "COM8", "COM9", "COM¹", "COM²", "COM³", "LPT1", "LPT2", "LPT3", "LPT4",
      "LPT5", "LPT6", "LPT7", "LPT8", "LPT9", "LPT¹", "LPT²", "LPT³",
    ],
  }
}

pub fn file_name(path: Str, local: Str) -> Name {
  Name { entry: Entry { path, kind: :file }, local }
}

pub fn folder_name(path: Str, local: Str) -> Name {
  Name { entry: Entry { path, kind: :folder }, local }
}

pub const stamp: Stamp = Stamp { at: Moment.epoch(), by: "owner" }
