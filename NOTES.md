# Notes

## Open questions
None.

## Rules that must always hold
1. No ID that I hold is reserved, outside the pool, or held by another tenant.
2. I get one unbroken range of exactly the size that I asked for, and a resize never moves its first ID. Each of its IDs is mine until it's released, and another tenant's resize never changes my lease. A shrink releases the IDs that it gives up, and every rule about a release applies to them.
3. Nobody is given a released ID until the whole waiting period has passed and the administrator has confirmed that its files are gone. After a withdrawal, that takes a confirmation with the new number.
4. A confirmation counts only for the release that it names. No pool gives out a release number twice, even after the earlier range has been reused.
5. I'm only refused for lack of room if no single gap is large enough, or for a resize, the gap straight after my range. I'm told truly whether quarantined space would have made it fit.
6. A request that's refused changes nothing, and an import is all or nothing.
7. What a command has reported is never forgotten, even if the host crashes or two commands run at once. A state file that can't be read is never taken for an empty pool.
8. No command turns one pool into two. A state file that has a second hard link isn't changed.
9. Once an import has succeeded, no ID in that file is given to anyone else until its tenant has released it and that quarantine has ended.
10. `check` exits with 0 exactly if every lease is in the file, and importing the file would succeed and add nothing.
11. No command writes to the subuid file that it's given, or accepts one that ends in the middle of a line.
12. A confirmation with `--subuid` never succeeds while that file gives anyone an ID in its range.
13. With `--expect`, my lease is changed only if it's exactly the range that I named.

## Other rules

### Pools and leases
- The waiting period may be zero, and a confirmation is still needed then.
- Reservations may overlap each other and reach outside the pool. They're listed as they were given.
- A tenant's name can't be empty, or have a space, a colon or a control character. Names are compared exactly.
- A tenant that holds a range is refused another, even of the same size.
- "Quarantined space would make it fit" means that one unbroken gap would be large enough if every quarantine ended, confirmed or not. For a resize, that's the gap straight after the lease.
- A resize to the same size still needs a state file that it could change.
- With `--expect`, another range is reported ahead of a lack of room or of release numbers. A tenant that holds nothing is refused as it is without the option, so a retry of a `release` that worked exits with 1.

### Quarantine
- Quarantine applies to the tenant that released the range too, since a new container may have an old one's name.
- A confirmation can't come before the release, but may come before the wait is over. Repeating it is harmless, but is refused once the quarantine has ended and anything has been allocated, reserved, imported or grown since. An import that adds nothing doesn't count.
- With `confirm --subuid`, a wrong tenant, range or number is reported ahead of a line that's in the way. A repeated confirmation is checked too, and refusing it doesn't withdraw the first.
- A withdrawal works on an unconfirmed quarantine too. Repeating one is refused, since the first changed the number.

### Files
- A state file whose next release number isn't above all of its quarantines' is damaged.
- In a subuid file, only a line feed ends a line. So an entry that ends in CR LF is malformed, as is a line of spaces. An entry has to be UTF-8, and a comment doesn't.
- A subuid file that can't be read or has a malformed line is exit 2, whatever is wrong with the state file. The message names the first such line, counting all lines from 1. If that line has no line feed, it says that the final newline is missing, whatever else is wrong with the line.
- Rule 10 is about the pool, and not its file. `check` can exit with 0 on a state file that's hard-linked or read-only, where `import` exits with 5. If `check` finds differences and its output is lost, it exits with 6.
- A subuid file of 65,000 entries takes about a second at most, in any order and on any pool of that size.
