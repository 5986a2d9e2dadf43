// Shares a path's length among the folders that lead to a file.

// Shortened folders leave up to this much extra room, for the file's extension and number, and for
// longer names that are added later.
const spare_room = 12

// The room that a path needs if each of its folders, and its file, has a one-letter name.
pub fn least_room(folder_count: Size) -> Int { 2 * folder_count + 1 }

// Given the lengths that nested folders and a file in them would like, returns the most that each
// folder may have, so that the path fits in `room`.
pub fn share(folders: [u16], file: u16, room: Int) -> List<Int>? {
  require file >= 1 and folders.all(length => length >= 1)

  // It gives up only if one-letter names wouldn't fit.
  claim (result is none) == (room < 2 * folders.size + 1)
  claim if result is some(shares) {
    // Each folder gets something, and a file still fits after the folders and their slashes.
    shares.size == folders.size
      and every each in shares { each >= 1 }
      and shares.sum() + shares.size < room
  }

  // No folder is shortened if the path fits as it is.
  claim if result is some(shares) and folders.sum() + folders.size + file <= room {
    every i in 0..folders.size { shares[i] >= folders[i] }
  }

  if room < least_room(folders.size) { return none }
  if folders.sum(length => Int(length)) + folders.size + file <= room {
    return folders.map(length => Int(length))
  }

  cap = highest_cap(folders, file, room)
  folders.map(length => min(Int(length), cap))
}

// The longest names are cut first: returns the greatest length that all can be held to, or else 1.
fn highest_cap(folders: [u16], file: u16, room: Int) -> Int {
  var fits = 1, too_high = Int(u16.max_value()) + 1
  while too_high - fits > 1 {
    invariant fits == 1 or folders.sum(length => min(Int(length), fits)) + folders.size < room

    cap = (fits + too_high) / 2
    for_folders = folders.sum(length => min(Int(length), cap)) + folders.size
    for_file = min(Int(file), cap) + min(spare_room, cap)
    if for_folders + for_file <= room { fits = cap } else { too_high = cap }
  }

  fits
}
