# Notes

## Open questions
- **May the administrator confirm before the waiting period is over?** The spec asks for both and gives no order, so either order is accepted. A process that outlived its container could still write files after an early confirmation.
- **Can the host's clock be trusted?** It is today. If it's behind by more than the waiting period at a release, and is then corrected, the wait is over at once. If it's briefly ahead while anything is allocated or reserved, confirmed ranges leave quarantine for good. A confirmation is still needed. Refusing changes while the clock is earlier than the last one saved would catch some of this, but one jump forward would then block the pool.
- **Should a pool be tied to one file?** A copy of the state file, or a hard link that's made during a save, is a second pool that gives out the same IDs. Saving the file's path in it would catch both, though not a restored backup, and moving a pool would then need a command.
- **May a quarantined range be reserved?** It's refused, since no range may overlap a reservation. So to retire one for good, the administrator either never confirms it, or has to reserve it after its quarantine ends and before someone is given it.
- **Should a pool be allowed to include ID 0, or the host's own users?** It is, unless they're reserved, so a mistyped `init` can give a container root's ID. The alternative is a lowest ID that takes an option to override.
- **Can a reservation be taken back?** The spec doesn't say so, and there's no way to. Reserved IDs may own files too, so they would have to pass through quarantine.
- **May a tenant hold several ranges?** The spec says that each container borrows "a block", so a tenant holds one at a time.

## Rules that must always hold
1. No ID that I hold is reserved, outside the pool, or held by another tenant.
2. I get one unbroken range of exactly the size that I asked for, and it's mine until it's released.
3. Nobody is given a released ID until the waiting period has passed and the administrator has confirmed that its files are gone.
4. I'm only refused for lack of room if no single gap is large enough, and I'm told truly whether quarantined space would have made it fit.
5. A request that's refused changes nothing.
6. What a command has reported is never forgotten, even if the host crashes or two commands run at once. A state file that can't be read is never taken for an empty pool.
7. No command turns one pool into two. A state file that has a second hard link isn't changed.
8. A confirmation counts only for the release that it names. No pool gives out a release number twice, even after the earlier range has been reused.

## Other rules
- IDs run from 0 to 4294967294.
- The pool's bounds and waiting period are fixed when it's created. The period may be zero, and a confirmation is still needed then.
- A tenant's name can't be empty, or have a space, a colon or a control character. Names are compared exactly. One that begins with `-` has to come after `--` on the command line.
- `list`, a refusal and an `init` that finds a file sync the state file's folder before they report, in case a killed command didn't. If that fails, they exit with 5.
- A tenant that already holds a range is refused another, even of the same size.
- Quarantine applies to the tenant that released the range too, since a new container may have an old one's name.
- Reservations may overlap each other and reach outside the pool. They're listed as they were given, and repeating one changes nothing. One that overlaps a leased or quarantined range is refused.
- A refused request takes no release number. Numbers end at 2^56 - 1, and a pool that has used them all refuses a release. A state file whose next number isn't above all of its quarantines' is damaged.
- A confirmation names the tenant, the exact range and the number of one quarantine, and can't come before the release or be withdrawn. Repeating it for the same release is harmless, but is refused once the quarantine has ended and anything has been allocated or reserved since.
- The waiting period runs from the release, by the host's clock, and time spent waiting for the state file doesn't count. Setting the clock back makes the wait longer, and setting it forward makes it shorter.
- "Quarantined space would make it fit" means that one unbroken gap would be large enough if every quarantine ended, confirmed or not.
