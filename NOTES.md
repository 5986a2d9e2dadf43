# Notes

## Open questions
- **A new file may not fit under folder names that were already issued.** Shortening the folder would change issued names, and giving it a second local name would split it in two on the machine. So the file is reported as impossible. Would the owner rather have the split?
- **May a machine's limits change?** Issued names could become illegal, so they can't. The owner registers the machine again, and it gets a new token and new names.

## Rules that must always hold
1. No two of my files or folders get names that the machine would treat as equal.
2. Every path that a machine is given meets its limits. A file that can't have one is reported as impossible, and never just left out.
3. A local name leads back to exactly one original, and an upload under it changes no other file.
4. A name that a machine has been given never changes, and never comes to mean another file.
5. A machine's token reads and writes only in the folders that I gave it.
6. An upload that was acknowledged, and a name that was sent, survive a crash.
