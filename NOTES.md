# Notes

## Open questions
- Should moving a file that already has 20 earlier versions drop the oldest? That may be the last copy of those contents, which the ticket says that a move never costs. But it also keeps the lists of versions as they were, so for now the oldest goes, as in any removal.
- Should `If-Unmodified-Since` count as a condition about a file? For now only README.md's two headers do, and any other is ignored.

## Rules that must always hold
1. No two of my files or folders get names that the machine would treat as equal.
2. Every path that a machine is given meets its limits. A file that can't have one is reported as impossible, and never just left out.
3. A local name leads back to exactly one original, and an upload under it changes no other file.
4. A name that a machine has been given never changes, and never comes to mean another file.
5. A machine's token reads, writes and removes only in the folders that I gave it. Its replies tell it nothing about other files or their removal, apart from two refusals: `not_a_folder` shows that a file has the path of one of its folders, or of one above it, and `over_quota` shows that the store is full.
6. An upload that was acknowledged, an earlier version, and a name that was sent, survive a crash.
7. A change whose condition is false changes nothing and issues no name, even when requests race.
8. A download of a file that exists throughout gives one whole version of it.
9. A machine with short names is never given a name of their shape.
10. Contents that were acknowledged stay recoverable, byte for byte, until I discard them or their original has 20 more recent earlier versions.
11. A removal or restore changes only the one original that it names.
12. An original's earlier versions differ from each other and from its current contents.
13. A move happens whole or not at all, even in a race or a crash, and never replaces a file.
14. A move changes no original but the two that it names.
15. A request with a query name that its route doesn't take changes nothing.
16. A move never costs me the last good copy of any contents, apart from the oldest of 20 versions at its old path (rule 10).
17. The memory that a manifest needs grows only with that machine's own files and names.
18. A name is replaced by a number only in very little room, or if cutting leaves nothing of it.

## Other rules
- Originals are compared byte for byte. A name in one can be any UTF-8 without `/` or NUL, except `.` and `..`.
- A local path keeps the whole hierarchy, including the folders above those that the token reaches.
- A machine's limits stay fixed, since issued names could become illegal. For other limits, the owner registers it again, and it gets a new token and new names.
- A name's length is measured as it's issued, and not as a disk might decompose it.
- A file that doesn't fit under folder names that were already issued stays impossible. No folder is split by giving it a second local name.
- Among names issued together, one that's already legal is kept in preference to one that has to be altered.
- A shortened folder leaves up to 12 units to spare for later files. One that fits isn't shortened in advance.
- A colliding name's number counts toward its path's length, so it's the longest names that make room for it.
- `no_free_name` takes a crowded folder: at least 9 names where there's room for one character, 99 for two, and so on. Other letters aren't tried, and the folders above aren't cut further. A folder that took a longer name to avoid this may leave its deepest files no room.
- A shortened name keeps an extension of up to 10 bytes if there's room. A name is just a number, with or without that extension, only if none of the rest fits beside the extension and any `~2`.
- The `_` in front of a reserved name takes its room from the name's end, so `console.txt` in 7 characters is `_co.txt`.
- No local name has an ASCII control character. A machine can't forbid digits. If it forbids `_`, then `-` or `0` is used, and if it forbids `~`, then `_`, `-` or nothing.
- A short name's shape is counted in Unicode characters, whatever the `length_unit`. A name that would get that shape by being cut or altered has each `~` replaced too. An upload under one gets 422 even if an original has that very path.
- A reserved name that has a dot in it is reserved only as a whole, so `desktop.ini` doesn't rule out `desktop.ini.bak`.
- Names that only some file systems confuse, such as `ß` and `ss`, are kept apart, and using one for the other gets 409. A plain difference of case or normalization is accepted if the machine ignores it.
- A file or folder that a machine makes keeps its local name in the original tree. If there's already a file there that the name wasn't issued for, the upload gets 409.
- Without a condition, the last upload to an original wins.
- A machine's uploads and removals count toward an original's 20 versions as the owner's do, so enough of them drop an older one.
- Contents that are uploaded again count toward their latest uploader's 256 GiB, and no longer toward the earlier one's, unless a move has left the earlier upload at another path too.
- A restored version stays in its uploader's 256 GiB.
- An unknown query name is refused after 401 and a machine's 403 on the owner's routes, and before all else. So the owner's token on a machine's route gets 400 for one, as it does for a bad path. Only the first is named, and a stray `&` with nothing after it isn't a name.
- A `sha256` in a query is compared as it's written, so one that's empty, in capitals or not a hash gets 404.
- A restore or a move doesn't read the file's bytes. A copy that's damaged on disk stays so, and can become current.
- Versions are in the order that they were displaced, even if the clock was set back between their `until` times.
- A condition is judged as the change is saved, so an upload is usually sent whole before it gets 412.
- A false or malformed condition is reported in place of `not_in_manifest`, `is_a_folder`, `not_a_folder` or a removal's 404. A path's other refusals come first.
- A quoted tag that isn't a hash matches nothing. An empty condition, a weak tag (`W/"…"`) and a list with an empty item or a `*` are malformed.
- A download whose file is removed meanwhile may get 404. A stored file that's damaged or lost gets 503, except that a large one that's damaged in the middle may break off its download instead. The log may call a file missing when it was only replaced, though that download succeeds.
- A removed file's name stays taken, and an upload under it brings the file back. Until the file is back, it's in every `removed` that reaches it, even if it was purged or this machine removed it.
- `moved_to` is null while `to` is outside the folders that a machine has when it asks, whichever it had at the move.
- A move takes no local name along. An upload under the old name brings the old original back, and leaves the moved file alone.
- Purging a removed original leaves any folder that has taken its path.
- A machine's removal under the name of a file that's already removed gets 412 if its condition is false, and otherwise 404, as the owner's plain removal does.
- `purge=false` is a plain removal, on a machine too. A machine's `purge=true` gets 400 whatever the path.
- Names survive a folder being taken from a machine and given back.
- The store holds 100,000 files and folders, and 100 machines. A file may have 4 GiB, an original path 1,024 bytes, and the owner's or one machine's uploads 256 GiB in all.
- Earlier versions count toward their uploader's 256 GiB, and not toward the 100,000. A removed original counts as one of those while it has versions, besides any folder that takes its path. So a full store refuses a restore only if it has to make folders again, but it refuses any move to a new path.
- Machines share the store's capacity. One can use up the files and folders for everyone, with about 200 very deep paths, and the owner then shuts it out and purges some.
- When the server's memory is full, the owner can still purge files, discard versions, shut a machine out, and retire it, which frees its names. A plain removal or a move adds a version, so it may then get 507. With under 128 MB, purging a file that's hundreds of folders deep may get 507 until some room has been made.
- Each version takes about 600 bytes of the server's memory, so a full store with 20 of every file needs over 1.2 GB.
- A machine may have a label of 200 bytes, 256 folders, 256 reserved names of 255 bytes, and 1,024 bytes in each list of characters.
