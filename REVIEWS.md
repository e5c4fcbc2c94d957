# Reviews

## 2027-01-06, at 51c329c

**No bug found.**

### What I tried
- 400 random series of up to 150 requests through the built command, with every answer and listing compared with a separate model of each ID. They used every command, on pools that begin at ID 1, straddle 2^31 and end at the highest ID.
- Odd names, counts and waiting periods, a subuid file with a byte-order mark, and `export` piped into `check` and `import`.
- A state file cut short at every byte, doubled, with repeated or null fields, reached through symbolic and hard links, and replaced while in use. Full and closed output.
- 150 callers at once, half of them through a link, and 150 resizes killed at random moments. Nothing that was reported was lost.
- Pools and subuid files of 65,000 ranges: shuffled, reversed, nested, and all with one name or one range. The slowest command took 0.25 s.
- The library from another project, with the whole ID space, times 15,000 years away, and the last microsecond of a wait.

I didn't try a power loss, or running as a second user.

### For the owner to decide
None of these breaks a rule, and README.md or NOTES.md names all but the second. I saw each one, and each could hurt a user. The worst come first.

1. **A stale line in the host's subuid file doesn't stop a confirmation.** With `--wait 0s`, and `web:100:100` in that file: `resize web 10`, `confirm web 110-199 1`, and `allocate db 50` prints `db:110:50`. The host now lets both containers use 110-159, and only `check` says so. After a full release and its quarantine, `import` leases the stale line again. Should `confirm` be able to check the file?
2. **A late retry of `resize` or `release` acts on whatever the tenant holds by then.** `resize web 200`, `resize web 300`, and then a retry of the first, quarantines 100 IDs that are in use. `resize web 300` is then refused until that quarantine ends, and nothing undoes it. A retried `release web` likewise releases a new container of that name. `confirm` has release numbers against this. Should these two be able to name the range that they expect?
3. **A backup or an edit of the state file is believed.** Copy the file, `allocate a 10`, and put the copy back: `allocate b 10` gets a's IDs, with no warning. If a file with no quarantines loses its `next_number`, it's read as an old file, so release 1 is given out again, and the earlier `confirm … 1` clears it.
4. **A wrong clock skips the wait.** With a 7-day wait, a shrink made while the clock is 8 days behind is reusable as soon as it's confirmed. An import made while it's 8 days ahead ends every confirmed quarantine for good. (Seen through the library, which is passed the time.)
5. **A confirmation after the wait can't be withdrawn,** even a moment later, while nobody has the IDs yet. `withdraw` exits with 1, and the next `allocate` can give them out.
6. **`export db >> FILE` spoils a file that has no final newline.** It joins two entries into `web:100:100db:200:5`. `check` accepts such a file beforehand, and exits with 2 afterwards.
7. **A tenant whose name begins with `#` keeps `check` at exit 7** for as long as it holds a lease, so a script that goes by the exit code can't see any other difference.
