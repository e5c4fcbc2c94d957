# Reviews

## 2027-01-06, at 51c329c

**No bug found.**

### What I tried
- 400 random series of up to 150 requests through the built command, with every answer and listing compared with a separate model of each ID. They used every command, on pools that begin at ID 1, straddle 2^31 and end at the highest ID.
- Odd names, counts and waiting periods, a subuid file with a byte-order mark, and `export` piped into `check` and `import`.
- A state file cut short at every byte, doubled, with repeated or null fields, reached through symbolic and hard links, and replaced while in use. Full and closed output.
- 150 callers at once, half of them through a link, and 150 resizes killed at random moments. Nothing that was reported was lost.
- Pools and subuid files of 65,000 ranges: shuffled, reversed, nested, and all with one name or one range. The slowest command took 0.25 s.
- The library from another project, with the whole ID space, times 15,000 years away, and the last microsecond of a wait.

I didn't try a power loss, or running as a second user.

### For the owner to decide
None of these breaks a rule, and README.md or NOTES.md names all but the second. I saw each one, and each could hurt a user. The worst come first.

1. **A stale line in the host's subuid file doesn't stop a confirmation.** With `--wait 0s`, and `web:100:100` in that file: `resize web 10`, `confirm web 110-199 1`, and `allocate db 50` prints `db:110:50`. The host now lets both containers use 110-159, and only `check` says so. After a full release and its quarantine, `import` leases the stale line again. Should `confirm` be able to check the file?
2. **A late retry of `resize` or `release` acts on whatever the tenant holds by then.** `resize web 200`, `resize web 300`, and then a retry of the first, quarantines 100 IDs that are in use. `resize web 300` is then refused until that quarantine ends, and nothing undoes it. A retried `release web` likewise releases a new container of that name. `confirm` has release numbers against this. Should these two be able to name the range that they expect?
3. **A backup or an edit of the state file is believed.** Copy the file, `allocate a 10`, and put the copy back: `allocate b 10` gets a's IDs, with no warning. If a file with no quarantines loses its `next_number`, it's read as an old file, so release 1 is given out again, and the earlier `confirm … 1` clears it.
4. **A wrong clock skips the wait.** With a 7-day wait, a shrink made while the clock is 8 days behind is reusable as soon as it's confirmed. An import made while it's 8 days ahead ends every confirmed quarantine for good. (Seen through the library, which is passed the time.)
5. **A confirmation after the wait can't be withdrawn,** even a moment later, while nobody has the IDs yet. `withdraw` exits with 1, and the next `allocate` can give them out.
6. **`export db >> FILE` spoils a file that has no final newline.** It joins two entries into `web:100:100db:200:5`. `check` accepts such a file beforehand, and exits with 2 afterwards.
7. **A tenant whose name begins with `#` keeps `check` at exit 7** for as long as it holds a lease, so a script that goes by the exit code can't see any other difference.

## 2027-01-06, at 112c425

**No bug found.** I looked where the review above didn't.

### What I tried
- Every command on a real disk, with one of six errors or four signals injected at each of its file system calls: 14,110 runs. The file always held the old pool or the new one, no lost change was reported as done, and the next change worked and left nothing behind. Limits on file size and open files too.
- State files named by odd paths (255 bytes, not UTF-8, `..` after a link, chains of links, another user's link), and pipes, devices and folders given as either file. A save keeps the file's owner, mode and attributes.
- A link or a folder's link pointed at another pool during a save, and the file or its lock moved or removed during one. 40 `init`s at once, and 300 callers on a pool of 65,000 leases (19 s in all, nothing lost).
- An upgrade from a file that the first version (af39b03) really wrote, and that version on the file afterwards.
- 34 ways to write `--wait`, names that look like options, near-miss subuid lines, and odd values in the state file.
- 50,000 `--reserve` options, a million entries, and 65,000 names of 1,000 characters. The slowest command took 1.5 s.
- Forging or editing a `Pool` from another project, which the compiler refuses, and filling and emptying one through the library.

I didn't try a power loss, running as a second user, or a network disk.

### For the owner to decide
These are in addition to the seven above. I saw each one, and the worst come first.

8. **A subuid file that's cut short inside its last number is imported.** `bob:165536:65536` cut to `bob:165536:655` gives bob 655 IDs, with exit 0, and `allocate web 65536` then prints `web:166191:65536`, which is mostly bob's. Only `check` on the whole file says so. NOTES.md makes the last newline optional. Should `import` warn when it's missing?
9. **A slip in `--wait` or `reserve` is for good, and neither prints anything.** `--wait 1m` is a minute, and `--wait 7d --wait 0s` takes the last. On an empty pool of 100000-999999, `reserve 100000-1009999` (for `100000-100999`) leaves no ID to allocate. No command undoes either. Should they say what they did?
10. **Where the state file's folder can't be synced at all, commands exit with 0 and don't say so.** Rule 6 then rests on the disk, though NOTES.md says that a failed sync is exit 5. I saw it only by injection: `allocate` when the folder's sync is unsupported (EINVAL), and `list` when the folder can't be opened for reading (EACCES). A real I/O error does give 5. README.md and NOTES.md don't name this.
11. **A tenant named `-h` or `--help` is taken for a request for help,** unless it comes after `--` as NOTES.md says. `release -h` prints the usage and exits with 0, and the lease stays. `allocate -h 1` prints the usage too, where a script expects a subuid line. Should `allocate` refuse a name that begins with `-`?
12. **After a killed save, a reader can hold up every change.** The hidden `.saving~` file that's left has the state file's mode, usually 644. A process that opened it read-only and locked it kept `allocate` waiting until I gave up at 15 s. `list` still worked. README.md and NOTES.md don't name this.
13. **Filling a large pool through the library takes a minute.** 65,000 calls of `allocate` took 57 s, where the command imports as many in under a second. README.md gives the cost of one call, but suggests a quicker way only for reservations.
