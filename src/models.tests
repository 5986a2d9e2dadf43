// A model of a machine, which calls none of the code in limits.stet, and paths to try on it.
import ./limits { LengthUnit, Limits }
import ./samples { windows }

// Few enough that they often meet, and chosen to collide before and after they're altered.
const awkward_names: List<Text> = (
  "a|A|a~2|A~2|1|2|_|:|?|a.|a |a_|con|CON.txt|_con|console|a.txt|A.TXT|é|É|...|"
    + "a long name|a long name too|A LONG NAME.txt|e\u{301}|E\u{301}|😀|a\u{1f}|a\u{7f}|"
    + "a_2|~1|a~|a~1.|a~1.b.|a~1.t~|a~2 long.txt|a~12.html|ééééé~12.ééé|budgets~1.xls"
).split('|').map(name => copy name)

type NameIndex = Int where 0 <= it < 39
pub type DrawnPath = List<NameIndex> where 1 <= it.size <= 5

pub fn path_of(drawn: DrawnPath) -> Text { drawn.map(index => awkward_names[index][..]).join("/") }

type SmallLength = Int where 1 <= it <= 40

pub data Model {
  ignores_case: Bool,
  ignores_normalization: Bool,
  unit: LengthUnit,
  max_name: SmallLength,
  max_path: SmallLength,
  has_short_names: Bool,
}

pub fn Model.limits(self) -> Limits {
  Limits {
    ..windows(@max_path),
    ignores_case: @ignores_case,
    ignores_normalization: @ignores_normalization,
    max_name_length: @max_name,
    length_unit: @unit,
    has_short_names: @has_short_names,
  }
}

pub fn Model.sees(self, path: Str) -> Text {
  var seen = copy path
  if @ignores_normalization {
    seen = seen.replace("e\u{301}", "é").replace("E\u{301}", "É")
  }

  if @ignores_case { seen.lower_ascii().replace("É", "é") } else { seen }
}

fn Model.measures(self, text: Str) -> Int {
  match @unit {
    :bytes => text.size
    :utf16 => text.char_list().size + text.count("😀")
    :characters => text.char_list().size
  }
}

fn has_short_name_shape(name: Str) -> Bool {
  parts = name.split('.').map(part => part.char_list())
  if parts.size > 2 or parts[0].size > 8 or (parts.size == 2 and parts[1].size > 3) { return false }
  last_other = parts[0].find_last_where(character => character is not '0'..='9') else return false
  parts[0][last_other] == '~' and last_other < parts[0].size - 1
}

pub fn Model.accepts(self, path: Str) -> Bool {
  for name in path.split('/') {
    if not (1 <= @measures(name) <= @max_name) { return false }
    if name.bytes.any(byte => byte is ':' | '?' | 0x1f | 0x7f) { return false }
    if name.ends_with(".") or name.ends_with(" ") { return false }
    if @sees(name.cut('.').0.trim_end()) == @sees("CON") { return false }
    if @has_short_names and has_short_name_shape(name) { return false }
  }

  @measures(path) <= @max_path
}
