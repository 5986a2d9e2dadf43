# Reviews
Each review describes the commit that it names. Of their six bugs, 3 and 6 are still open.

## 2027-01-08, at 64e0beb
Three bugs were seen. None loses data, gives a wrong name, or lets a machine read or change a file outside its folders.

### Bugs, worst first
**1. Files that a machine can't reach can stop it from getting a manifest.**
- Input: start with `STET_MEMORY=128M`. Store `Small/a.txt`, and register a machine with README.md's limits that reaches only `Small`. For each i from 0 to 93,999, store `x` as `Acme/Client project {i / 2000}/Correspondence and meeting notes {i / 20}/Minutes of the steering committee {i}.docx`, rounding down. Replace the first 9,400 with `y`, and ask for the machine's manifest.
- Right answer: 200, with its one file. The store is within its limits, and by rule 5 the machine's replies don't depend on other files.
- Seen: 200 before the replacements, and 500 `unsure` every time after them. The store wasn't full, since it took another 84,600 replacements. After those and a restart, the manifest still got 500, though the machine's upload got 200. With `STET_MEMORY=96M`, the 94,000 files alone are enough.

**2. A large file that's damaged in the middle gets 200, and not 503.**
- Input: store 5,000,000 random bytes, flip one bit halfway through their file in the data's blobs/ folder, and download it by `GET /file` or `GET /local`.
- Right answer: 503. NOTES.md says "A stored file that's damaged or lost gets 503", as it does with 70,000 bytes.
- Seen: the download begins as a success, and the connection closes after 2,490,368 bytes. A client that checks the length notices, but one that goes by the status keeps half a file. The owner may prefer to change that rule.

**3. An illegal name isn't refused as illegal if an original has that very path.** This is minor.
- Input: store `Acme/Plan?.txt`, get the manifest of README.md's laptop, and upload to `/local` under `Acme/Plan?.txt`, with and without `If-None-Match: *`.
- Right answer: 422 `illegal_name`, as for `Acme/Other?.txt`. NOTES.md lists the refusals that a false condition replaces, and says "A path's other refusals come first".
- Seen: 412 with the condition. Without it, 409 `not_in_manifest` says "Ask for a new manifest", which doesn't help.

### For the owner to decide
Each of these was seen, and is documented or could fairly be wanted, but could hurt a user.
- **`DELETE /versions` ignores `sha256` and conditions.** With `&sha256=` naming one of two versions, or with a false `If-Match`, it gets 204 and discards both for good.
- **`moved_to` can lead to an unrelated file.** Between two manifests, move `a` to `b` and `b` to `c`. The machine is told that `a` went to `b`, which is in none of its lists. If a new `b` has been stored too, a machine that follows README.md renames its copy of `a` to that file's name.
- **A move out of a machine's folders has a null `moved_to`,** where the ticket gives `to`. This is the open question in NOTES.md.
- **Purging a moved file doesn't erase it.** It still downloads as a version of its old path.
- **An upload under a moved file's old name, with no condition, brings the old original back.** The moved file doesn't get the edit.
- **A machine can erase contents for good, though it can't purge.** After 21 different uploads, the owner's version gets 404.
- **Correcting a name's case adds a number for good.** Moving `plan.txt` to `Plan.txt` gives the laptop `Plan_2.txt`.
- **A machine can never reuse a file's name for a folder, or the reverse.** Once it has made and removed `notes`, uploading `notes/a` gets 409, even after a purge.
- **A long folder name that fitted once leaves later files little room.** Under 219 letters on the laptop, a later `Budget.xlsx` becomes `Budge`, and `x/y/z/b.txt` is impossible.
- **One machine can fill the store for all,** with 197 deep uploads, and `not_a_folder` shows it a file above its folder.
- **Nothing says how much memory a large manifest needs.** A machine that reaches all 94,000 files above gets 500 with 256 MB. With 512 MB, a third such machine does. With 1 GB, all three work.
- **A download with `If-Match` and the file's true `sha256` gets 412.** README.md says that an `ETag` doesn't serve as a hash, but not the reverse.

### Tried without finding a bug
- README.md's example, and every route as a stranger and as a machine.
- 337 random histories of 500 steps against a separate Python model, each on three machines with random limits. They had awkward names, uploads, removals, moves, restores, purges, conditions, changes of folders and kills.
- Eight clients moving and downloading 20 files at once, through 25 kills. No file was lost or doubled, and purging freed them all.
- Odd query text, repeated headers, idempotency keys, partial and cut-off uploads, and paging one file at a time.
- A move, a manifest, a new token, a loss of folders and a 40 s pause, each during an upload.
- A 4 GiB file, one byte more, and a download piped into its own upload.
- Stored files cut short or lost, data reached by a link, and two servers on one folder. With its journal cut in half, the server starts with the earlier files, and logs the torn end.
- Full stores. A first manifest takes 4 s for 94,000 ordinary files, 13 s for 290 paths that are 340 names deep, and 84 s for 99,999 names of 1,000 non-ASCII bytes that collide once cut.

Not tried: the 256 GiB quota, a full disk, and a real Windows or Mac.

## 2027-01-08, second review, at 6ec5095
This looked where the first didn't. The code is the same, so that review's bugs are still open. Three more were seen. None shows on an undamaged disk with README.md's laptop.

### Bugs, worst first
**4. Moving a damaged file can erase the last good copy of its contents.** This needs damage on the disk first.
- Input: store 1,300 bytes as `dst`, and remove it. Store the same bytes as `src`, and flip one bit halfway through that upload's file in the data's blobs/ folder. `src` now gets 503, while `GET /file?path=dst&sha256=…` gets 200. Move `src` to `dst`.
- Right answer: the good copy can still be downloaded. By rule 10, it stays recoverable until the owner discards it or 20 newer versions displace it. NOTES.md says that a damaged file is moved as it is, but not that this costs an undamaged one.
- Seen: the move gets 201. That hash then gets 503 at both paths, and the good copy is gone from the disk.

**5. A name becomes just `1` where there's plenty of room, and stays so for good.**
- Input: register README.md's laptop, but with `forbidden_last_characters` of `". -"`. Store `Acme/F/Agenda01.txt`, where F is `Minutes-` 30 times, and ask for a manifest.
- Right answer: a folder name of about 200 characters that begins `Minutes-`, as the unchanged laptop gets. README.md says that long names are cut and that a forbidden last character becomes `_`. NOTES.md allows a bare number only "in very little room".
- Seen: `Acme/1/Agenda01.txt`. The same happens when the cut ends at a forbidden `_` or U+3000. With `CON` and `_CON` both reserved, `CON.txt` becomes `1.txt`.

**6. An impossible file gets the wrong reason, and then another.** This is minor.
- Input: store `A/1/f` to `A/9/f`, `A/a/f` and `A/aa/d/f`. Register the laptop with a `max_path_length` of 7, reaching `A`, and ask for two manifests.
- Right answer: `no_room` for `A/aa/d/f` both times. NOTES.md says that `no_free_name` takes a crowded folder, and that a folder that took a longer name leaves its deepest files no room. `A/aa` and `A/aa/d` each hold one thing.
- Seen: `no_free_name` in the first manifest and `no_room` in the second, with no change between them.

### For the owner to decide
- **Nothing limits a machine's names, so one machine can fill the server's memory.** With `STET_MEMORY=512M` and a `max_path_length` of 1,024, it uploaded and removed 358 empty files, each under 500 new folders. That took 13 s, and 358 of the 100,000 places. Another machine's upload then got 507, as did its manifest once it needed a new name. Purging them all and restarting didn't help. Retiring the machine did, but `GET /machines` doesn't show which one to retire.
- **Unknown query names are ignored on other routes too,** and not only on `DELETE /versions`. `DELETE /file?purge=true` with one old version's `sha256` erases the file and every version. `GET /local` with an old `sha256` sends the current contents, and `POST /move` moves them. An unescaped `PUT /file?path=F/R&D.txt` replaces `F/R`.
- **A machine that changes a name's case can remove the file.** If it sends the rename as an upload of `Plan.txt` and a removal of `plan.txt`, both succeed, even with a true `If-Match` on the removal. The owner has to restore it.
- **Taking a folder away doesn't stop a download that has begun.** One ran on for 56 s, to its end. Retiring the machine cut one off after 22 s.
- **A mistyped folder costs the real one its name.** If a machine reaches `e` for one manifest, and that's corrected to `E`, its folder is `E_2` for good.
- **Names that differ only by an invisible mark are both issued as they are,** such as `ab` with and without U+200E, even if case and normalization are ignored. README.md mentions HFS+, which is documented to ignore such marks, and no limit can say so except by forbidding them. This wasn't tried on a real disk.
- **`If-Unmodified-Since`, `Content-MD5` and `Content-Digest` are ignored.** An upload is saved even if they're false.

### Tried without finding a bug
- The owner's 256 GiB, filled to the byte, with the stored files made sparse to spare the disk. At that limit: moves, restores, repeated contents, a machine's uploads, a restart, a new `OWNER_TOKEN`, and purging each end of a move.
- Data written by the builds at 41c4172, 99bcb97 and 75a3583. It upgrades with its names and contents, and the old builds then refuse it without harming it.
- Ranges, `HEAD`, and resuming a download after its file was purged and stored again. Encoded and multipart uploads, and names with line breaks or direction marks in a download's headers.
- One stored file copied over another, a missing blobs/ folder, a missing journal and a flipped bit in the journal. None gave wrong bytes or deleted a stored file.
- Writes that fail, by a limit on the size of the server's files. They get 507, and all that was acknowledged survives a restart.
- 500 random crowded trees under tight limits, with each manifest asked for again. Only bug 6 showed.
- Machines with extreme or malformed limits, and with 256 long folders and 256 reserved names.
- 99,000 files in one folder, removed, paged and purged, and 600 clients replacing one file at once. A first manifest takes 15 s for 49,000 folders under one that's 490 deep.

Not tried: a disk that's really full, backups, and a real Windows or Mac.
