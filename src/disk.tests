// Finds and damages uploads on the simulated server's disk.
import server/scenarios { main_host, wait }
import ./clients { store_in_turn }

// The files on the disk that hold an upload with this text in it.
pub fn blobs_with(text: Str) -> List<Text> {
  main_host().edit_disk(disk => disk.files.keys().filter(path => {
    path.starts_with("data/blobs/") and disk.files[path].contains(text)
  }))
}

// How many uploads with "kept " in them there are, once the server has had time to free them.
pub fn count_on_disk() -> Int {
  wait(1m)
  blobs_with("kept ").size
}

// Stores a file, and returns that upload's file on the disk.
pub fn store_blob(path: Str, contents: Str) -> Text {
  before = blobs_with(contents)
  store_in_turn(path, [contents])
  blobs_with(contents).first_where(blob => not before.has(blob))
    else panic("an upload is on the disk")
}

pub fn flip_a_bit(blob: Str) {
  main_host().edit_disk(disk => {
    edit bytes = disk.files[blob]
    bytes[bytes.size / 2] ^= 1
  })
}
