// Decides which of an original's earlier contents are kept.
import server/attachments { File }

pub const max_versions = 20

// When a change was made, and by whom: "owner", or a machine's id.
pub data Stamp { at: Moment, by: Text }

pub data Version { file: File, displaced: Stamp }

// Returns an original's earlier versions once its contents have gone from `was` to `now`, where
// none means no file. The most recently displaced comes first.
pub fn after_change(earlier: [Version], was: File?, now: File?, stamp: Stamp) -> List<Version> {
  var kept = List<Version>()
  if was is some(file) { kept.push(Version { file, displaced: stamp }) }
  kept.extend(earlier)

  // Contents that come back leave first, so that nothing is dropped to make room for them.
  kept.retain(version => version.file.sha256 != now?.sha256)
  kept.truncate(max_versions)
  kept
}
