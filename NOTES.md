# Notes

## Open questions
None.

## Rules that must always hold
1. No ID that I hold is reserved, outside the pool, or held by another tenant.
2. I get one unbroken range of exactly the size that I asked for, and each of its IDs is mine until it's released. A shrink releases the IDs that it gives up, and every rule about a release applies to them.
3. Nobody is given a released ID until the waiting period has passed and the administrator has confirmed that its files are gone.
4. I'm only refused for lack of room if no single gap is large enough, or for a resize, the gap straight after my range. I'm told truly whether quarantined space would have made it fit.
5. A request that's refused changes nothing.
6. What a command has reported is never forgotten, even if the host crashes or two commands run at once. A state file that can't be read is never taken for an empty pool.
7. No command turns one pool into two. A state file that has a second hard link isn't changed.
8. A confirmation counts only for the release that it names. No pool gives out a release number twice, even after the earlier range has been reused.
9. Once I've withdrawn a confirmation, nobody gets those IDs until I confirm with the new number and the whole wait has passed.
10. An import is all or nothing. Once it has succeeded, no ID in that file is given to anyone else until its tenant has released it and that quarantine has ended.
11. `check` exits with 0 exactly if every lease is in the file, and importing the file would succeed and add nothing.
12. No command writes to the subuid file that it's given.
13. After a resize, my range begins where it did, and has exactly as many IDs as I asked for.
14. A resize never changes another tenant's lease.
15. No command accepts a subuid file that ends in the middle of a line.
16. A confirmation with `--subuid` never succeeds while that file gives anyone an ID in its range.
17. With `--expect`, my lease is changed only if it's exactly the range that I named.

## Other rules
- IDs run from 0 to 4294967294.
- `init` exits with 2, and makes no file, if the pool includes ID 0 and none of its reservations does. Existing pools and the library may give out ID 0.
- The pool's bounds and waiting period are fixed when it's created. The period may be zero, and a confirmation is still needed then.
- A tenant's name can't be empty, or have a space, a colon or a control character. Names are compared exactly. One that begins with `-` has to come after `--` on the command line.
- `allocate` exits with 2 for a name that begins with `#`, even one that holds a range. The other commands and the library accept such a name.
- `list`, `check`, `export`, a refusal and an `init` that finds a file sync the state file's folder before they report, in case a killed command didn't. If that fails, they exit with 5.
- Where that folder can't be synced at all, as when the disk doesn't support it or the user can't read the folder, commands go on and don't say so. Rule 6 then rests on the disk.
- A change waits for its turn with no time limit. After a killed save, anyone who can read the hidden `.saving~` file that's left can lock it, and hold up every change.
- A tenant holds one range at a time, and is refused another, even of the same size.
- Quarantine applies to the tenant that released the range too, since a new container may have an old one's name. So a lease can't grow back into what it gave up until that quarantine has ended.
- Each shrink makes a quarantine of its own, in that tenant's name and with the next release number. No other resize takes a number. A shrink prints only the lease's line, so that a script can put it in the subuid file.
- A resize that lacks room exits with 1, even if quarantined space would make it fit. Its `at most N` is the lease's own size if the next ID isn't free.
- A resize to the same size leaves the pool exactly as it was, but still needs a state file that it could change.
- With `--expect`, another range is reported ahead of a lack of room or of release numbers. A tenant that holds nothing is refused as it is without the option, so a retry of a `release` that worked exits with 1.
- Reservations may overlap each other and reach outside the pool. They're listed as they were given, and repeating one changes nothing. A leased or quarantined range can't be reserved, and a reservation can't be taken back.
- A refused request takes no release number. Numbers end at 2^56 - 1, and a pool that has used them all refuses a release, a shrink or a withdrawal. A state file whose next number isn't above all of its quarantines' is damaged.
- A confirmation names the tenant, the exact range and the number of one quarantine, and can't come before the release. It may come before the wait is over. Repeating it for the same release is harmless, but is refused once the quarantine has ended and anything has been allocated, reserved, imported or grown since. An import that adds nothing doesn't count.
- `confirm --subuid` reads that file once, before its turn at the state file. A wrong tenant, range or number is reported ahead of a line that's in the way. A repeated confirmation is checked too, and refusing it doesn't withdraw the first.
- A withdrawal names a quarantine as a confirmation does. It makes the quarantine unconfirmed, even if it already was, and gives it the next release number, so repeating one is refused. The wait ends when it would have. It's refused once `list` shows the IDs as free.
- The waiting period runs from the release, and time spent waiting for the state file doesn't count. The host's clock is trusted. Setting it back makes the wait longer, and setting it forward makes it shorter, as does correcting a clock that was behind at the release.
- A pool isn't tied to one file. A copy of the state file is a second pool, which gives out the same IDs and release numbers.
- "Quarantined space would make it fit" means that one unbroken gap would be large enough if every quarantine ended, confirmed or not. For a resize, that's the gap straight after the lease.
- In a subuid file, only a line feed ends a line. So an entry that ends in CR LF is malformed, as is a line of spaces. An entry has to be UTF-8, and a comment doesn't.
- A subuid file that can't be read or has a malformed line is exit 2, whatever is wrong with the state file. The message names the first such line, counting all lines from 1. If that line has no line feed, it says that the final newline is missing, whatever else is wrong with the line.
- Rule 11 is about the pool, and not its file. `check` can exit with 0 on a state file that's hard-linked or read-only, where `import` exits with 5. If `check` finds differences and its output is lost, it exits with 6.
- A file of 65,000 entries takes about a second at most, in any order and on any pool of that size.
