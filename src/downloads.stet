// Sends a stored file, even if it's being replaced.
import error
import server/attachments { File }
import server/http { Request }
import ./state { State, database }

const media_type = "application/octet-stream"

// A version's bytes are freed once it's dropped, discarded or uploaded again. That does no harm
// once they're open, but it can come between finding and opening them, and then `find` is asked
// again.
pub fn send(
  request: Request,
  edit out: http.Stream,
  name: Str,
  find: pure fn(State) -> File fails error.Error,
) {
  folder = database.upload_folder()
  var file = database.read(request, state => find(state))
  loop {
    attachments.send(request, folder, file, media_type, name, edit out) catch failure {
      has_begun = out.status() != 0
      if has_begun or failure.status != 503 { fail failure }
      current = database.read(request, state => find(state))

      // If this very upload is still the one found, it's damaged. Hashes wouldn't tell, since the
      // same bytes may have been uploaded again.
      if current == file { fail failure }
      file = current
      continue
    }

    return
  }
}
