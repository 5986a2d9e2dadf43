# Filenames That Travel

This is an HTTP file store for someone who carries one working folder between machines that disagree about file names. A Linux machine can hold both `Plan.txt` and `plan.txt` in a folder called `Q1: review`, while Windows allows neither the colon nor the pair.

You store your files under their real names, and describe each machine's limits. The store then gives each machine names that are legal there and that never change. When a machine sends a file back under one of those names, the store puts it in its proper place.

These words are used throughout.
- The **owner** is whoever runs the store. The owner manages all of its files and machines.
- An **original** is a file as the store keeps it, under its real path, such as `Acme/Q1: review/plan.txt`.
- A **machine** is a computer that the owner has registered, with its limits on names and the folders that it may use. It signs in with a token of its own. A file in those folders is **in reach**.
- A **local name** is the path that one machine uses for an original, such as `Acme/Q1_ review/plan_2.txt`. It's **issued** when the store saves it for that machine, and from then on it means that original and no other.
- A **manifest** is the list that a machine asks for. It pairs each original in reach with its local name, and says which files can't be named there and which have been removed.

## Carrying a file to a machine and back
You need Stet, and curl 7.87 or later. Run these commands in one shell, from the top of a new checkout.

**1. Build the server and start it.**

```sh
stet build
export OWNER_TOKEN=$(head -c 24 /dev/urandom | base64)
tmp/main &
url=http://127.0.0.1:8080
curl -s -o /dev/null --retry 5 --retry-connrefused $url/healthz
```

The last line waits until it's ready. The server listens on `HOST` and `PORT` (127.0.0.1:8080), and keeps its data in the folder `DATA` (./data). `OWNER_TOKEN` is the owner's secret, and needs at least 16 bytes.

**2. As the owner, store two originals that Windows couldn't hold.**

```sh
owner() { curl -s -H "authorization: Bearer $OWNER_TOKEN" "$@"; }
echo one | owner -T - $url/file --url-query 'path=Acme/Q1: review/Plan.txt'
echo two | owner -T - $url/file --url-query 'path=Acme/Q1: review/plan.txt'
```

Each reply describes the stored file. The replies on this page have their hashes cut short, and line breaks added.

```json
{"path":"Acme/Q1: review/Plan.txt","size":4,"sha256":"2c8b08da…"}
{"path":"Acme/Q1: review/plan.txt","size":4,"sha256":"27dd8ed4…"}
```

**3. Register a Windows laptop that reaches the folder `Acme`.** The reply shows the laptop's token just once, so this keeps it.

```sh
token=$(owner $url/machines --json '{
  "label": "Acme laptop",
  "folders": ["Acme"],
  "limits": {
    "ignores_case": true,
    "ignores_normalization": false,
    "max_name_length": 255,
    "max_path_length": 230,
    "length_unit": "utf16",
    "forbidden_characters": "<>:\"\\|?*",
    "forbidden_last_characters": ". ",
    "has_short_names": true,
    "reserved_names": ["CON", "PRN", "AUX", "NUL", "CONIN$", "CONOUT$",
      "COM1", "COM2", "COM3", "COM4", "COM5", "COM6", "COM7", "COM8", "COM9", "COM¹", "COM²", "COM³",
      "LPT1", "LPT2", "LPT3", "LPT4", "LPT5", "LPT6", "LPT7", "LPT8", "LPT9", "LPT¹", "LPT²", "LPT³"]
  }
}' | sed 's/.*"token":"\([^"]*\)".*/\1/')
```

**4. As the laptop, ask for a manifest.**

```sh
laptop() { curl -s -H "authorization: Bearer $token" "$@"; }
laptop -X POST $url/manifest
```

In the local names, the colon has become `_`, and the second file has a number to keep it apart from the first.

```json
{"files":[
  {"original":"Acme/Q1: review/Plan.txt","local":"Acme/Q1_ review/Plan.txt","size":4,"sha256":"2c8b08da…"},
  {"original":"Acme/Q1: review/plan.txt","local":"Acme/Q1_ review/plan_2.txt","size":4,"sha256":"27dd8ed4…"}],
 "folders":[{"original":"Acme","local":"Acme"}],"impossible":[],"removed":[]}
```

**5. Download a file by its local name, edit it, and send it back.**

```sh
name='path=Acme/Q1_ review/plan_2.txt'
laptop $url/local --url-query "$name" -o tmp/plan_2.txt
seen=$(sha256sum tmp/plan_2.txt | cut -c 1-64)
echo edited >> tmp/plan_2.txt
laptop -T tmp/plan_2.txt $url/local --url-query "$name" -H "if-match: \"$seen\""
```

The reply shows that the upload went to the right original. Had anyone changed that file since the download, the `if-match` header would have got it refused with 412.

```json
{"original":"Acme/Q1: review/plan.txt","size":11,"sha256":"b664bf5b…"}
```

### Undoing a removal
Remove that file as the laptop. The store keeps what it held, so the owner can look up its last version and restore it.

```sh
laptop -X DELETE $url/local --url-query "$name"
original='path=Acme/Q1: review/plan.txt'
last=$(owner $url/versions --url-query "$original" | grep -Eo '[0-9a-f]{64}' | head -n 1)
owner -X POST $url/restore --url-query "$original" --url-query "sha256=$last"
```

The file is back with its edit, and the laptop has the same name for it as before.

```json
{"path":"Acme/Q1: review/plan.txt","size":11,"sha256":"b664bf5b…"}
```

### Moving a file
Give the file another path as the owner, and ask for the laptop's next manifest.

```sh
owner -X POST $url/move --url-query "$original" --url-query 'to=Acme/Final/Plan?.txt'
laptop -X POST $url/manifest
```

The old name is in `removed`, where `moved_to` gives the new original. That has the same hash in `files`, so the laptop can rename its copy and keep any unsent edits.

```json
{"path":"Acme/Final/Plan?.txt","size":11,"sha256":"b664bf5b…"}
{"files":[
  {"original":"Acme/Final/Plan?.txt","local":"Acme/Final/Plan_.txt","size":11,"sha256":"b664bf5b…"},
  {"original":"Acme/Q1: review/Plan.txt","local":"Acme/Q1_ review/Plan.txt","size":4,"sha256":"2c8b08da…"}],
 "folders":[{"original":"Acme","local":"Acme"}],"impossible":[],
 "removed":[{"original":"Acme/Q1: review/plan.txt","local":"Acme/Q1_ review/plan_2.txt",
  "sha256":"b664bf5b…","moved_to":"Acme/Final/Plan?.txt"}]}
```

When you've finished, `kill $!` stops the server.

## What can cost you a file
- **Compare hashes before you follow `moved_to`.** It doesn't follow later changes, so it may name a path that's gone or that holds another file. A machine should rename its copy only if the `sha256` in `removed` is the one that `files` gives for that path.
- **Don't send a change of case as an upload and a removal.** To a machine that ignores case, `Plan.txt` and `plan.txt` are one name. Both requests then reach the same original, and the removal removes it, even with a true `If-Match`. The owner has to restore it.
- **Purging a moved file doesn't erase it.** It's still a version of its old path, until that's purged too.

## Routes
A path is relative, has `/` between its names, and is encoded as any query value is, so a `+` is `%2B` and an `&` is `%26`. An error is `{"error": code, "message": …}`. A query name that a route doesn't take gets `bad_request` (400), with that name in the message, and changes nothing. `GET /healthz` needs no token, and ignores its query.

| The owner's route | What it does |
|-|-|
| `PUT`, `GET`, `DELETE /file?path=` | Stores, downloads or removes an original |
| `GET /files?from=&limit=` | Lists originals. Pass a page's `next` as `from` |
| `GET /files?removed=true` | The same for removed originals that have versions, each with its last `size` and `sha256` |
| `GET /versions?path=` | Lists earlier `versions`, most recently displaced first: `sha256`, `size`, `until` when it was current, and `by` whom it was replaced or removed (`owner`, or a machine's `id`) |
| `GET /file?path=&sha256=` | Downloads that version, earlier or current |
| `POST /restore?path=&sha256=` | Makes that version current, with the replies of `PUT /file`. It's 404 if there's no such version |
| `POST /move?path=&to=` | Moves a file to another original path. It gets 201, with the reply of `PUT /file` there |
| `DELETE /versions?path=` | Discards an original's earlier versions for good, and leaves any current file |
| `DELETE /file?path=&purge=true` | Removes a file and all its versions for good. If it's already removed, this discards its versions, and is 404 if it has none |
| `POST /machines` | Registers a machine, and shows its `id` and, just once, its `token` |
| `GET /machines` | Lists machines |
| `PUT /machines/:id/folders` | Sets `{"folders": […]}`, which are original paths, or `/` for everything |
| `POST /machines/:id/token` | Replaces the token. The names stay |
| `DELETE /machines/:id` | Retires a machine. The files that it uploaded stay |

| A machine's route | What it does |
|-|-|
| `POST /manifest` | Issues any names that are missing. Returns `files` (`original`, `local`, `size`, `sha256`), the token's `folders` (`original`, `local`), what's `impossible` (`original`, `kind`, `reason`), and what's been `removed` (`original`, `local`, `sha256`, `moved_to`) |
| `GET /local?path=` | Downloads a file |
| `PUT /local?path=` | Replaces an original (200) or adds one (201) |
| `DELETE /local?path=` | Removes the original that a download would give. It can't `purge` |

An upload is refused if it's `out_of_reach` (403), has an `illegal_name` or would make an `original_too_long` (422), or might land on the wrong file (409: `name_conflict`, `ambiguous_name` or `not_in_manifest`). A manifest gets `name_conflict` if it races with another request from the same machine, and should be asked for again.

### Versions and removals
Whoever replaces or removes an original, what it held is kept as an earlier version. Each original keeps the 20 most recently displaced, so enough uploads or removals drop an older one for good, even if they're a machine's. They differ from each other and from its current contents, so contents that come back leave the list.

**A removal frees no space.** Versions count toward their uploader's 256 GiB, and a removed original that has any is one of the store's 100,000 files and folders. To make room, purge an original, even one that's already removed, or use `DELETE /versions`.

A manifest's `removed` has each file name that was issued to the machine whose original is in reach and is no longer a file, in the order of `original`. Its `sha256` is that of the last contents, so a copy with another hash may have unsent edits. It's null if no version is kept.

### Moves
A move is a plain removal at `path`, whose versions stay there, and is like storing the same contents at `to`. It never replaces a file. The bytes stay with their uploader and count once, and they're freed only when neither path has them. The old path takes one of the store's 100,000 places until it's purged.

**If `to` already has those contents as an earlier version, each path keeps its own copy.** That version becomes current at `to`, and the moved copy stays as a version of `path`. If they came from two uploads, both take space, and either may be the one that's damaged. So if `to` then gets 503, download the hash from `path` and store it at `to` again, before you purge `path`.

The first refusal that applies is given: 400 for a bad path or a malformed condition, 412, 404 if `path` isn't a file, and `already_exists` (409) if `to` is one. Then come `is_a_folder`, `not_a_folder` and `over_quota`, as storing an empty file at `to` would get before the move.

In a manifest's `removed`, `moved_to` is the move's `to`. It's null after a plain removal, once the old path's versions are discarded, and **while `to` is outside that machine's folders**.

### Conditions
`PUT` and `DELETE` on `/local` and `/file`, `DELETE /versions`, `POST /restore` and `POST /move` take either of these headers, or both. They're about the current file at `path`, and a removed original doesn't exist. Without one, the last upload wins. No other header is a condition, so `If-Unmodified-Since` is ignored.

| Header | Holds if |
|-|-|
| `If-Match: "H"` | The original exists, and H is its `sha256`. In a list, any one may match, and `*` matches any file |
| `If-None-Match: *` | The original doesn't exist. With hashes, it holds if none matches |

Send an edit with `If-Match`, and a new file with `If-None-Match: *`. If a condition is false at the moment the change would be saved, the answer is `bad_condition` (412), nothing changes, and no name is issued. One that can't be read gets `malformed_condition` (400).

**A download's `ETag` doesn't serve as H.** Use the manifest's `sha256` or an upload's, or hash the downloaded bytes. The reverse holds too: a download's own `If-Match` takes an `ETag`, and gets 412 for a `sha256`.

## Limits and names
A machine's limits are given when it's registered, as in the example. The first four are required.

| Limit | What it says |
|-|-|
| `ignores_case` | Whether `A` and `a` are one name |
| `ignores_normalization` | Whether `é` and `e` with a combining accent are one name, as on a Mac |
| `max_name_length` | The greatest length of a file's or a folder's own name |
| `max_path_length` | The greatest length of a path inside the working folder, so subtract that folder's own path |
| `length_unit` | Lengths are counted in `bytes` of UTF-8 (the default), `utf16` or `characters` |
| `forbidden_characters`, `forbidden_last_characters` | The characters that can't be anywhere in a name, and those that can't end one. These become `_` |
| `reserved_names` | The names that can't be used, with or without an extension. These get as many `_` in front as it takes |
| `has_short_names` | Whether a file may also answer to an 8.3 name such as `REPORT~2.TXT`, as on Windows. False by default |

With `has_short_names`, a name is illegal if it has a short name's shape: at most one dot, up to three characters after it, and up to eight before it (or in all) that end in `~` and digits. Each `~` in such a name becomes `_`, so `BUDGET~1.XLS` is `BUDGET_1.XLS`, while `~$Plan.docx` stays as it is.

Lengths are measured on names as they're issued. A disk that stores names decomposed, as HFS+ does, counts `é` as two characters and `한` as three, so give it lower limits than its own. A machine's limits can't be changed once it's registered, since issued names could become illegal. For other limits, register it again, and it gets a new token and new names.

Colliding names get `~2`, `~3` and so on, or `_2` and `_3` with `has_short_names`. If a path is too long, its longest names are cut first, apart from those already issued. Dots and spaces at a cut are dropped, and a name that's then reserved, or has a forbidden last character, is altered as above. A file is impossible if it's `too_deep` even for one-letter names, if issued folder names leave `no_room` for it, or if its folder has `no_free_name` that's short enough.

## What's proved, and what's only tested
`stet prove --thorough` checks the proofs, which cover every input. `stet test --thorough --scripts` runs the tests, which cover the cases that they try. Neither runs the two scripts in slow/.

The proofs have three limits.
- They assume that Stet's store works as documented, and cover only calls that don't panic or run out of memory or time.
- They're about the store's records, and not the bytes on disk.
- Only those marked *for every route* cover whole requests, and most of them hold because the code checks each name or file as it's written, and refuses otherwise. The rest are about the functions behind the routes. It's only tested that a route passes those the real caller, path and condition, and sends what they return.

### Names
What makes a path legal, and two names equal, is defined in src/meaning.stet, separately from the code that it judges.

Proved for every route:
- An issued name is never changed or removed while its machine is registered, and a machine's limits never change.
- Every saved local path meets its machine's limits, including `has_short_names`, and no two are equal to that machine. Names that are read from disk at startup aren't checked again.
- A new name sits in the local folder that was issued for its original's folder.

Proved:
- The test of legality accepts exactly the names that the limits allow.
- For one path, the lengths allowed to its folders leave room for a file, and cut nothing if the path fits. There are such lengths whenever one-letter names would fit. A path that fits may still have a folder cut for a longer path's sake.

Checked on every write, by a unique index:
- An original has just one local name on each machine.

Only tested:
- The definitions of legal and equal suit real machines. The code is compared with a model and with Python's Unicode tables, and not with a real Windows or Mac.
- Names are measured and cut correctly, the longest first, and the store accepts the names that are chosen.
- A name isn't replaced by a number while some of it fits. A file gets a name unless the room or the numbers have run out, and then it's given the reason.

### Manifests
Proved:
- A manifest lists every file in reach or reports it as impossible, and has no other file. A file that has a name is never reported as impossible.
- A listed file has its own size and hash, and a name that was issued for it or is about to be saved.
- `removed` has just the file names issued to that machine whose originals are in reach and are no longer files. Each shows its saved `moved_to` if that's in reach, and otherwise null.

Only tested:
- A manifest has each file just once, lists the machine's folders, and is sent only after all of its names are saved.
- `removed` has the right hashes and order, and a later change at the old path clears `moved_to`.
- A manifest's memory doesn't grow with files, versions or names that aren't the machine's own. slow/hidden_files.py tries 94,000 such files in 128 MB.

### Downloads and uploads
Proved:
- A machine downloads the file that the name was issued for, and only if it's in reach. The exact name always finds a file that exists and is in reach.
- An upload under an issued name, in any spelling that's accepted, is saved to that name's original, and one under a new name replaces no file. Neither adds, changes or removes any other file.
- An upload under the exact name always leads to its original while that's in reach, though saving it can still be refused.

Only tested:
- A valid upload is saved, a machine's new file goes in the right folder, and a refused upload issues no name.
- A download gives one whole version while its file is replaced or removed. A stored file that's cut short or lost gets 503.

### Versions, restores and removals
Proved for every route:
- An original's contents and earlier versions can be lost in just two ways. The last of its 20 versions may give way to another, or the owner may discard them all, with or without the file. Here, a stored file with the same hash counts as the same contents.

Proved:
- A version is found by its hash whenever that original has it, and a restore that succeeds makes it current.
- A machine removes the same original that it would download.
- A purge succeeds just when its condition holds and the original has contents or versions, and leaves it neither.
- Discarding versions succeeds just when its condition holds, and leaves the file and no versions.
- None of these changes another original's contents or versions.

Only tested:
- Versions are distinct and in order, so the last is the oldest. Their `until` and `by` are right, and so is the list of removed originals.
- Only a purge or `DELETE /versions` discards versions.
- A version's bytes stay on disk until it goes, and are then freed.

### Moves
Proved:
- A move never replaces a file, and changes the contents and versions of no original but its two.
- After a move, `to` has its own earlier copy of those contents, or else the same stored file. `path` is removed, with its file as its latest version and `to` saved as its `moved_to`.
- After a move, each stored file that a hash led to at any path is still there, except the 20th version of `path`.

Only tested:
- A valid move succeeds, and any other gets the right refusal.
- A move is saved whole or not at all in a race or a crash.
- A moved file's bytes are on disk once, for as long as either path has them. If there are two copies and one is damaged, the good one still downloads.

### Conditions
Proved:
- Storing, uploading, restoring, moving or removing a file, or discarding its versions, fails if the condition is false as the change is made.
- For a file that exists, `If-None-Match: *` is false, and so is an `If-Match` list without its hash.

Only tested:
- A condition is read correctly from its headers, and in all other cases means what this page says. That includes `If-Match` being false once a file has been removed or moved.

### Access and privacy
Proved for every route:
- A machine adds, replaces or removes files, and changes their versions, only in its folders.

Proved:
- Files and versions outside a machine's folders don't affect what its manifest says, the replies to its downloads and removals, or which original its upload is meant for. This doesn't cover saving an upload, where `not_a_folder` and `over_quota` do give a little away (see NOTES.md). Nor does it cover time and memory, and a large store does slow any machine's manifest a little.

Only tested:
- Sign-in works, and a revoked token is refused. A machine can't use the owner's routes, so only the owner can set its folders.
- Whole replies, through every route, are the same with and without files out of reach.

### The server as a whole
Checked at every change:
- A folder goes only once it's empty.

Only tested:
- Each refusal has the right status. Each route refuses every query name but its own, and then changes nothing.
- The server agrees with a model through generated histories on three machines. They have manifests, uploads, removals, restores, moves, purges and discards, with and without conditions, as well as changes of folders and tokens, and power losses.
- The rules hold when requests race, and the server recovers from crashes and disk faults.
- The owner can make room when the server's memory is full. slow/room.py also fills it with versions, and fills the store with 100,000 files.
- The limits on sizes and counts in NOTES.md are kept, except that no test fills the quota of 256 GiB or sends a whole 4 GiB.
