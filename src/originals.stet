// The owner's routes for files, which go by their original paths.
import error
import json { Json }
import server/attachments
import server/http { Request }
import server/rules
import server/verbs { Verbs }
import ./access { Owner }
import ./conditions { Condition }
import ./downloads
import ./paths { Original }
import ./state { database }
import ./tree

pub fn add_routes(edit router: http.Router<Text>) {
  router.read("GET /files", list)
  router.stream("GET /file", download)
  router.write("DELETE /file", remove)
  router.read("GET /versions", list_versions)
  router.write("DELETE /versions", discard_versions)
  router.write("POST /restore", restore)
  router.write("POST /move", move)
  router.with(http.Options { max_body: tree.max_file_bytes, stream_body: true }, group => {
    group.write_stream("PUT /file", upload)
  })
}

data FileView is Json { path: Text, size: Int, sha256: Text }

fn view(path: Str, file: attachments.File) -> FileView {
  FileView { path, size: file.blob.size, sha256: file.sha256 }
}

// A path travels in the query, since a URL's own path can't carry every name, such as "..;".
data AtPath is http.Query { path: Original }

fn upload(owner: Owner, edit out: http.Stream, request: Request, at: AtPath) {
  condition = Condition(request)
  attachments.receive(
    request,
    rules.staff(owner),
    database.upload_folder(),
    tree.max_file_bytes,
    edit out,
    database,
    (_, tx) => tx.user_id,
    (state, tx, file) => {
      access.confirm_owner(tx)
      status = tree.status_for_storing(state, at.path)
      tree.put(edit state, at.path, file, condition, access.stamp(tx))
      http.json_of(status, view(at.path, file))
    },
  )
}

data AtVersion is http.Query { path: Original, sha256: Text }

fn restore(owner: Owner, request: Request, at: AtVersion) -> http.Response {
  condition = Condition(request)
  database.write(request, owner, (state, tx) => {
    access.confirm_owner(tx)
    status = tree.status_for_storing(state, at.path)
    file = tree.restore(edit state, at.path, at.sha256, condition, access.stamp(tx))
    http.json_of(status, view(at.path, file))
  })
}

data Move is http.Query { path: Original, to: Original }

fn move(owner: Owner, request: Request, at: Move) -> http.Response {
  condition = Condition(request)
  database.write(request, owner, (state, tx) => {
    access.confirm_owner(tx)
    file = tree.move(edit state, at.path, at.to, condition, access.stamp(tx))
    http.json_of(201, view(at.to, file))
  })
}

// An empty `sha256` names no version, and mustn't be taken for the current one.
data Download { path: Original, sha256: Text? }
Download is http.Query { null_is_none = false }

fn download(_: Owner, edit out: http.Stream, request: Request, at: Download) {
  downloads.send(request, edit out, paths.last_name(at.path), state => match at.sha256 {
    some(sha256) => error.found(tree.find_version(state, at.path, sha256))
    none => error.found(tree.file_at(state, at.path))
  })
}

data Removal is http.Query { path: Original, purge: Bool = false }

fn remove(owner: Owner, request: Request, at: Removal) -> http.Response {
  condition = Condition(request)
  database.write(request, owner, (state, tx) => {
    access.confirm_owner(tx)
    if at.purge {
      tree.purge(edit state, at.path, condition)
    } else {
      tree.remove(edit state, at.path, condition, access.stamp(tx))
    }

    http.empty(204)
  })
}

type PageSize = Int where 1 <= it <= 1000
data PageQuery is http.Query { from: Text = "", limit: PageSize = 1000, removed: Bool = false }

data Listing { files: List<FileView>, next: Text? }
Listing is Json { writes_null = true }

fn list(_: Owner, request: Request, query: PageQuery) -> Listing {
  database.read(request, state => {
    page = if query.removed {
      removed = state.archive.all_with_key(it => it.is_removed, true)
      removed.page(query.from, query.limit, (path, archived) => {
        some(view(path, archived.versions[0].file))
      })
    } else {
      state.tree.all().page(query.from, query.limit, (path, node) => {
        if node is :file(file) { some(view(path, file)) } else { none }
      })
    }

    Listing { files: page.items, next: page.next }
  })
}

data VersionView { sha256: Text, size: Int, until: Moment, by: Text }
data VersionListing is Json { versions: List<VersionView> }

fn list_versions(_: Owner, request: Request, at: AtPath) -> VersionListing {
  database.read(request, state => VersionListing {
    versions: tree.versions_at(state, at.path).map(version => VersionView {
      sha256: version.file.sha256,
      size: version.file.blob.size,
      until: version.displaced.at,
      by: version.displaced.by,
    }),
  })
}

fn discard_versions(owner: Owner, request: Request, at: AtPath) -> http.Response {
  condition = Condition(request)
  database.write(request, owner, (state, tx) => {
    access.confirm_owner(tx)
    tree.discard_versions(edit state, at.path, condition)
    http.empty(204)
  })
}
