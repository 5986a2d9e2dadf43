# Notes

There are no open questions about the spec.

## Rules that must always hold
1. No two files or folders get names that the machine would treat as equal.
2. Every path that a machine is given meets all of its limits, including `has_short_names`. A file that can't have one is reported as impossible, and never just left out.
3. A local name leads back to exactly one original. Once it's issued, it never changes, and never comes to mean another file.
4. A name is replaced by a number, with or without its extension, only if cutting leaves nothing of it beside the extension and any `~2`.
5. A machine's token reads, writes and removes only in the folders that the owner gave it. Its replies tell it nothing about other files or their removal, apart from two refusals: `not_a_folder` shows that a file has the path of one of its folders, or of one above it, and `over_quota` shows that the store is full.
6. An upload, a removal or a restore changes only the one original that it names, and a move only its two.
7. A request whose condition is false, or that has a query name which its route doesn't take, changes nothing and issues no name, even when requests race.
8. An upload that was acknowledged, an earlier version, and a name that was sent, survive a crash.
9. Contents that were acknowledged stay recoverable, byte for byte, until the owner discards them or their original has 20 more recent earlier versions. A move drops the oldest of 20 at its old path as any removal does, and otherwise never costs the last good copy of any contents.
10. An original's earlier versions differ from each other and from its current contents.
11. A move happens whole or not at all, even in a race or a crash, and never replaces a file.
12. A download of a file that exists throughout gives one whole version of it.
13. The memory that a manifest needs grows only with that machine's own files and names.

## Other rules
These are the ones that neither SPEC.md nor README.md gives.

### Paths and legal names
- Originals are compared byte for byte. A name in one can be any UTF-8 without `/` or NUL, except `.` and `..`.
- A local path keeps the whole hierarchy, including the folders above those that the token reaches.
- No local name has an ASCII control character. A machine can't forbid digits. If it forbids `_`, then `-` or `0` is used, and if it forbids `~`, then `_`, `-` or nothing.
- A short name's shape is counted in Unicode characters, whatever the `length_unit`. A name that would get that shape by being cut or altered has each `~` replaced too.
- A reserved name that has a dot in it is reserved only as a whole, so `desktop.ini` doesn't rule out `desktop.ini.bak`.
- Names that only some file systems confuse, such as `ß` and `ss`, are kept apart, and using one for the other gets 409. A plain difference of case or normalization is accepted if the machine ignores it.

### Choosing names
- Among names issued together, one that's already legal is kept in preference to one that has to be altered.
- A file that doesn't fit under folder names that were already issued stays impossible. No folder is split by giving it a second local name.
- A shortened folder leaves up to 12 units to spare for later files. One that fits isn't shortened in advance.
- A shortened name keeps an extension of up to 10 bytes if there's room.
- A colliding name's number counts toward its path's length, so it's the longest names that make room for it.
- The `_` in front of a reserved name takes its room from the name's end, so `console.txt` in 7 characters is `_co.txt`.
- `no_free_name` takes a crowded folder: at least 9 names where there's room for one character, 99 for two, and so on. Other letters aren't tried, and the folders above aren't cut further. A folder that took a longer name to avoid this may leave its deepest files no room.
- Such a file's reason may change from `no_free_name` in one manifest to `no_room` in the next. Its folder may be issued a name all the same, though no manifest has shown it.

### Requests and refusals
- An unknown query name is refused after 401 and a machine's 403 on the owner's routes, and before all else. So the owner's token on a machine's route gets 400 for one, as it does for a bad path. Only the first is named, and a stray `&` with nothing after it isn't a name.
- A `sha256` in a query is compared as it's written, so one that's empty, in capitals or not a hash gets 404.
- A file or folder that a machine makes keeps its local name in the original tree. If there's already a file there that the name wasn't issued for, the upload gets 409.
- An upload under an illegal name that's also an original's path gets 409 `not_in_manifest`, or its condition's 412 or 400, and not 422. But one with a short name's shape gets 422 even there.
- A condition is judged as the change is saved, so an upload is usually sent whole before it gets 412.
- A false or malformed condition is reported in place of `not_in_manifest`, `is_a_folder`, `not_a_folder`, or the 404 for removing a file that isn't there. It replaces no other refusal of a path, so a machine's removal under a name that wasn't issued for a file in its reach still gets 404.
- A quoted tag that isn't a hash matches nothing. An empty condition, a weak tag (`W/"…"`) and a list with an empty item or a `*` are malformed.
- `purge=false` is a plain removal, on a machine too. A machine's `purge=true` gets 400 whatever the path.

### Versions, removals and moves
- Versions are in the order that they were displaced, even if the clock was set back between their `until` times.
- A removed or moved file's name stays taken, and an upload under it brings the file back at its old path. Until then it's in every `removed` that reaches it, even if it was purged or this machine removed it.
- `moved_to` goes by the folders that a machine has when it asks, whichever it had at the move.
- Purging a removed original leaves any folder that has taken its path.

### Downloads and damage
- A download whose file is removed meanwhile may get 404. The log may call a file missing when it was only replaced, though that download succeeds.
- A download that has begun runs to its end, even if its folder is taken from the machine meanwhile.
- A stored file that's damaged or lost gets 503, except that a large one that's damaged in the middle may break off its download instead.
- A restore or a move doesn't read the file's bytes. A copy that's damaged on disk stays so, and can become current.

### Capacity
- The store holds 100,000 files and folders, and 100 machines. A file may have 4 GiB, an original path 1,024 bytes, and the owner's or one machine's uploads 256 GiB in all.
- A machine may have a label of 200 bytes, 256 folders, 256 reserved names of 255 bytes, and 1,024 bytes in each list of characters.
- Contents count toward the 256 GiB of whoever last uploaded them to that original, even once they're restored. An earlier upload of them stops counting, unless a move has left it at another path too.
- Earlier versions don't count toward the 100,000, but a removed original that has any counts as one, besides any folder that takes its path. So a full store refuses a restore only if it has to make folders again, but it refuses any move to a new path.
- Machines share the store's capacity. One can use up the files and folders for everyone, with about 200 very deep paths, and the owner then shuts it out and purges some.
- Nothing limits a machine's names, so one machine can fill the server's memory. About 360 very deep uploads and removals filled 512 MB.
- When the server's memory is full, the owner can still purge files, discard versions, shut a machine out, and retire it, which frees its names. A plain removal or a move adds a version, so it may then get 507. With under 128 MB, purging a file that's hundreds of folders deep may get 507 until some room has been made.
- Each version takes about 600 bytes of the server's memory, so a full store with 20 of every file needs over 1.2 GB.
- A large manifest needs much memory. One of 94,000 files failed with 256 MB. With 512 MB, a third such machine's failed, and 1 GB served all three.
