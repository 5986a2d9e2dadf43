// The limits of some real machines, for tests to share.
import ./limits { Limits }

pub fn linux() -> Limits {
  Limits {
    ignores_case: false,
    ignores_normalization: false,
    max_name_length: 255,
    max_path_length: 4095,
  }
}

pub fn mac() -> Limits {
  Limits { ..linux(), ignores_case: true, ignores_normalization: true, forbidden_characters: ":" }
}

pub fn windows(max_path_length: limits.Length = 259) -> Limits {
  Limits {
    ignores_case: true,
    ignores_normalization: false,
    max_name_length: 255,
    max_path_length,
    length_unit: :utf16,
    forbidden_characters: `<>:"\|?*`,
    forbidden_last_characters: ". ",
    reserved_names: ["CON", "PRN", "AUX", "NUL", "COM1", "COM¹", "LPT1"],
  }
}
