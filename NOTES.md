# Notes

## Open questions
- **A new file may not fit under folder names that were already issued.** Shortening the folder would change issued names, and giving it a second local name would split it in two on the machine. So the file is reported as impossible. Would the owner rather have the split?
- **May a machine's limits change?** Issued names could become illegal, so they can't. The owner registers the machine again, and it gets a new token and new names.
- **Two refusals tell a machine a little about what's outside its folders.** `not_a_folder` shows that a file has the path of one of its folders, or of one above it, and `over_quota` shows that the store is full. Hiding those would take a quota for each machine, and refusing the owner such a file. Is that wanted?

## Rules that must always hold
1. No two of my files or folders get names that the machine would treat as equal.
2. Every path that a machine is given meets its limits. A file that can't have one is reported as impossible, and never just left out.
3. A local name leads back to exactly one original, and an upload under it changes no other file.
4. A name that a machine has been given never changes, and never comes to mean another file.
5. A machine's token reads and writes only in the folders that I gave it. Its replies tell it nothing about other files, apart from the two refusals above.
6. An upload that was acknowledged, and a name that was sent, survive a crash.

## Other rules
- Originals are compared byte for byte. A name in one can be any UTF-8 without `/` or NUL, except `.` and `..`.
- A local path keeps the whole hierarchy, including the folders above those that the token reaches.
- Among names issued together, one that's already legal is kept in preference to one that has to be altered.
- A shortened folder leaves up to 12 units to spare for later files. One that fits isn't shortened in advance.
- Folders are shortened by length alone. With room for only a character or two, `no_free_name` can be reported though some other choice of names would have fitted.
- A shortened name keeps an extension of up to 10 bytes if there's room. In very little room, a name may be just a number.
- No local name has an ASCII control character. A machine can't forbid digits. If it forbids `_`, then `-` or `0` is used, and if it forbids `~`, then `_`, `-` or nothing.
- A reserved name that has a dot in it is reserved only as a whole, so `desktop.ini` doesn't rule out `desktop.ini.bak`.
- A name's length is measured as it's issued, even on a machine that ignores normalization.
- Names that only some file systems confuse, such as `ß` and `ss`, are kept apart, and using one for the other gets 409. A plain difference of case or normalization is accepted if the machine ignores it.
- A file or folder that a machine makes keeps its local name in the original tree. If there's already a file there that the name wasn't issued for, the upload gets 409.
- The last upload to an original wins, and earlier contents aren't kept.
- Only the owner removes files. A removed file's name stays taken, and an upload under it brings the file back.
- Names survive a folder being taken from a machine and given back.
- The store holds 100,000 files and folders, and 100 machines. A file may have 4 GiB, an original path 1,024 bytes, and the owner's or one machine's uploads 256 GiB in all.
- When the server's memory is full, the owner can still remove files, shut a machine out, and retire it, which frees its names. With under 128 MB, removing a file that's hundreds of folders deep may get 507 until some room has been made.
- A machine may have a label of 200 bytes, 256 folders, 256 reserved names of 255 bytes, and 1,024 bytes in each list of characters.
