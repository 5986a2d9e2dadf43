// What a request expects of the file that it would change, from If-Match and If-None-Match.
import error
import server/attachments { File }
import server/http { Request }

// The hashes that one header names. A malformed header is kept until the condition is checked, so
// that 403 can come first.
type Hashes = any_hash | listed(List<Text>) | malformed

pub type Condition { one_of: Hashes?, none_of: Hashes? }

pub const unconditional: Condition = Condition { one_of: none, none_of: none }

pub fn Condition.new(request: Request) -> Condition {
  Condition {
    one_of: request.header_bytes("if-match").map(value => parse_hashes(value)),
    none_of: request.header_bytes("if-none-match").map(value => parse_hashes(value)),
  }
}

fn parse_hashes(value: [u8]) -> Hashes {
  if value == "*" { return :any_hash }
  var hashes = List<Text>()
  for tag in value.split(',') { hashes.push(unquoted(tag.trim()) else return :malformed) }
  :listed(hashes)
}

fn unquoted(tag: [u8]) -> Str? {
  inside = try (try tag.strip_prefix(`"`)).strip_suffix(`"`)
  if inside.has('"') or inside.has(' ') { none } else { inside.utf8() }
}

fn Hashes.has(self, current: File?) -> Bool {
  file = current else return false
  self is :any_hash or (self is :listed(hashes) and hashes.has(file.sha256))
}

fn Condition.is_malformed(self) -> Bool {
  @one_of is some(:malformed) or @none_of is some(:malformed)
}

// `current` is the file as it is now, or none if there isn't one.
pub fn Condition.holds(self, current: File?) -> Bool {
  claim if self == unconditional { result }

  // Nobody loses a version to a request that expected another, or expected no file at all.
  claim if result and current is some(file) {
    @none_of is not some(:any_hash) and if @one_of is some(:listed(seen)) { seen.has(file.sha256) }
  }

  if @is_malformed() { return false }
  if @one_of is some(wanted) and not wanted.has(current) { return false }
  not (@none_of is some(unwanted) and unwanted.has(current))
}

pub fn Condition.confirm(self, current: File?) {
  claim succeeds == @holds(current)

  if @is_malformed() {
    fail error.new(400, "A condition is * or a list of quoted hashes.", code: "malformed_condition")
  }

  if not @holds(current) {
    fail error.new(412, "The file isn't as the request expects.", code: "bad_condition")
  }
}
