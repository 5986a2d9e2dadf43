// Decides which of an original's earlier contents are kept.
import server/attachments { File }

pub const max_versions = 20

// What README.md promises, for the claims and the store's rule. If those used `max_versions`, they
// wouldn't notice when it was lowered by mistake.
pub const promised_versions = 20

// When a change was made, and by whom: "owner", or a machine's id.
pub data Stamp { at: Moment, by: Text }

pub data Version { file: File, displaced: Stamp }

// Returns an original's earlier versions once its contents have gone from `was` to `now`, where
// none means no file. The most recently displaced comes first.
pub fn after_change(earlier: [Version], was: File?, now: File?, stamp: Stamp) -> List<Version> {
  claim result.size <= promised_versions
  claim if earlier.size <= promised_versions { are_all_kept(earlier, was, result, now) }

  // What's displaced comes first, and nothing else is added.
  claim if was is some(file) and file.sha256 != now?.sha256 {
    result.first() == Version { file, displaced: stamp }
  }

  claim every version in result {
    version.file.sha256 != now?.sha256 and (earlier.has(version) or was == version.file)
  }

  var kept = List<Version>()
  if was is some(file) { kept.push(Version { file, displaced: stamp }) }
  kept.extend(earlier)

  // Contents that come back leave first, so that nothing is dropped to make room for them.
  kept.retain(version => version.file.sha256 != now?.sha256)
  kept.truncate(max_versions)
  kept
}

// Whether an original still has all the contents that it had. The 20th version alone may be gone,
// if there are now 20 others.
pub fn are_all_kept(earlier: [Version], was: File?, kept: [Version], now: File?) -> Bool {
  (if was is some(file) { is_among(file, kept, now) } else { true })
    and every age in 0..earlier.size {
      is_among(earlier[age].file, kept, now)
        or (age == promised_versions - 1 and kept.size == promised_versions)
    }
}

fn is_among(file: File, kept: [Version], now: File?) -> Bool {
  now?.sha256 == file.sha256 or kept.any(version => version.file == file)
}
