# subids

Allocates unbroken ranges of subordinate user IDs to containers, around the administrator's reservations. Files record their owners by number, so a released range stays in quarantine until a waiting period has passed **and** the administrator has confirmed that its files are gone. Only then is it reused, or merged with its free neighbors.

It's a library written in Stet, with a small command that drives it.

## The command

Build it with `stet build -o tmp/subids`, and put that on your PATH.

```console
$ subids -s pool.json init 100000-299999 --wait 2s --reserve 100000-100999
$ subids -s pool.json allocate web 65536
web:101000:65536
$ subids -s pool.json allocate db 65536
db:166536:65536
$ subids -s pool.json release db
166536-232071 1
$ subids -s pool.json allocate mail 100000
subids: no gap is large enough, but quarantined space would make it fit
$ subids -s pool.json list
100000-100999 1000 reserved
101000-166535 65536 leased web
166536-232071 65536 quarantined db unconfirmed wait-ends=2027-01-06T09:00:02.000Z release=1
232072-299999 67928 free
$ subids -s pool.json confirm db 166536-232071 1
$ sleep 2
$ subids -s pool.json allocate mail 100000
mail:166536:100000
```

A range is written FIRST-LAST, and includes both ends. A real pool would wait longer, as in `--wait 7d`. `init` refuses a pool that includes ID 0, which is root's, unless one of its reservations does too. `reserve FIRST-LAST` adds a reservation later. `--reserve` may be repeated, but giving any other option's value twice is exit 2, even if it's the same value. `allocate` takes the lowest gap that fits, and prints a line in the form of /etc/subuid. The command never edits that file, reads it only for `import`, `check` and `confirm --subuid` (see below), and doesn't look for leftover files.

Each release takes the pool's next **release number**: 1, 2, 3 and so on, across all tenants. `release` prints it after the range, `list` shows it, and `confirm TENANT RANGE NUMBER` has to name it. So a `confirm` that's queued or retried can't count for a later release. In a state file from before releases were numbered, each quarantine has number 0, and the next number is 1. Once it has been saved again, an older `subids` refuses it.

**Confirm with `--subuid /etc/subuid`,** or a line that's left in that file can let two containers share IDs. The file is read as `check` reads it. If any entry, under any name, has an ID in RANGE, the confirmation is refused with exit 1, and the message names the first such line.

If you find leftover files after you've confirmed, `withdraw TENANT RANGE NUMBER` makes the quarantine unconfirmed again. It gives it the next release number, which it prints as `release` does, so the old `confirm` no longer counts. The wait ends when it would have. It works on an unconfirmed quarantine too, whose `confirm` may be on its way, but is refused once `list` shows the IDs as free.

`subids --help` lists the commands, and `subids help COMMAND` describes one. After a command's name, `-h` and `--help` print its usage on standard error and exit with 2, since the request wasn't carried out. Put `--` before a name that may begin with `-`, as in `release -- -h`.

| Exit code | Meaning |
|-|-|
| 0 | It's done, and saved. |
| 1 | It was refused, as when a tenant already holds a range, a lease has no room to grow, an import has a conflict, or `--expect` or `--subuid` stopped it. |
| 2 | The command line is wrong, `allocate` was given a name that begins with `#`, `init` would have left ID 0 free, or the subuid file is malformed or can't be read. |
| 3 | No gap is large enough to allocate, and quarantined space wouldn't make it fit. |
| 4 | No gap is large enough to allocate, but quarantined space would make it fit. |
| 5 | The state file is missing, damaged, hard-linked or can't be written or synced, or `init` found one there. |
| 6 | It's done and saved, but the output was lost. |
| 7 | `check` printed differences. |

Codes 1 to 4 and 7 mean that nothing changed. After a crash or a failing disk, `list` shows whether the change was made. Commands that change the same file take turns. With all 32-bit IDs leased in ranges of 65,536, the file has 7 MB and a command takes under a tenth of a second.

Keep the state file in a folder that can be synced. Where the disk doesn't support that, or you can't read the folder, commands can still exit with 0, and don't warn you that a power loss may undo what they reported. A real I/O error is exit 5.

A killed save may leave a hidden `.saving~` file beside the state file, with the same mode, usually 644. Any process that can read it can lock it, and every change then waits until it lets go, though `list` still works. So keep other users out of that folder.

The host's clock is trusted. If it's behind at a release, the wait is shortened by that much once it's corrected, and may be over at once. If it's ahead while anything is allocated, imported, grown or reserved, a confirmed range can leave quarantine early, and for good. A confirmation is needed whatever the clock says.

A pool isn't tied to one file, so it's up to you to keep it in one. Symbolic links to it are fine. A file with a second hard link can be listed but not changed, since a save would leave the old pool under the other name, and both would give out the same IDs. Remove the other link to go on (`find DIR -samefile FILE` finds it). A copy of the file can't be noticed, and nor can a link that's made while a change is being saved, so never use a copy or an old backup, which would give out the same IDs and release numbers again.

## Resizing a lease

`resize TENANT COUNT` keeps a tenant's first ID, so its files keep their owners, and gives it exactly COUNT IDs. It prints only the lease's new line, even after a shrink, so that a script can put it in the subuid file. The same COUNT changes nothing.

```console
$ subids -s sizes.json init 100000-999999 --wait 7d --reserve 300000-300999
$ subids -s sizes.json allocate web 65536
web:100000:65536
$ subids -s sizes.json resize web 131072
web:100000:131072
$ subids -s sizes.json resize web 262144
subids: there's room for at most 200000, and quarantined space wouldn't make it fit
$ subids -s sizes.json resize web 1000
web:100000:1000
$ subids -s sizes.json list
100000-100999 1000 leased web
101000-231071 130072 quarantined web unconfirmed wait-ends=2027-01-13T09:00:00.000Z release=1
231072-299999 68928 free
300000-300999 1000 reserved
301000-999999 699000 free
$ subids -s sizes.json confirm web 101000-231071 1
```

A lease grows only if `list` shows all of the IDs that it would add as free. It never moves to another gap. Otherwise it's refused with exit 1, and the message gives the largest COUNT that would have worked.

A smaller COUNT releases the lease's highest IDs. They may still own files, so **they go into quarantine**, with the next release number, and `list` shows the range and number to confirm. Until that quarantine has ended, even the same tenant can't grow back into them.

**After a resize, update the tenant's line in the host's subuid file** to the one that was printed. `check` shows the difference until you do. After a shrink, do that and restart the container before you confirm, since it can make files with its old IDs until then. `confirm --subuid` notices the old line, but not a container that's still running.

## Retrying from a script

**In a script, give `resize` and `release` the option `--expect FIRST-LAST`,** with the range that the tenant should hold. Without it, a late retry acts on whatever that name holds by then. With it, a tenant that holds any other range at the moment of the change is refused with exit 1. There's one exception, so that a prompt retry works: if the lease begins at FIRST and already has COUNT IDs, `resize` prints its line and changes nothing.

```console
$ subids -s retry.json init 100-999 --wait 7d
$ subids -s retry.json allocate web 100
web:100:100
$ subids -s retry.json resize web 200 --expect 100-199
web:100:200
$ subids -s retry.json resize web 200 --expect 100-199
web:100:200
$ subids -s retry.json resize web 300 --expect 100-299
web:100:300
$ subids -s retry.json resize web 200 --expect 100-199
subids: that tenant holds 100-399, which isn't the expected range
```

It only compares ranges, so **it can't tell when that name has come to hold the same range again**, whether by being resized back or as a new container.

## Taking over a host

A host already has ranges in /etc/subuid, which a new pool would give out again. `import FILE` makes them leases, `check FILE` shows where the file and the pool differ, and `export` prints the leases as lines for that file. None of them writes to FILE.

Start with `check`, before you allocate anything. Here bob has two ranges, and lxd and root share one.

```console
$ cat /etc/subuid
alice:100000:65536
bob:165536:65536
bob:231072:65536
lxd:296608:65536
root:296608:65536
$ subids -s host.json init 100000-999999 --wait 7d
$ subids -s host.json check /etc/subuid
new alice:100000:65536
clash bob:165536:65536
clash bob:231072:65536
clash lxd:296608:65536
clash root:296608:65536
$ subids -s host.json import /etc/subuid
subids: line 2: bob:165536:65536 has the verdict clash, so nothing was imported
```

A tenant holds one range, and an ID has one tenant. To get past a name with two ranges, or two names that share one, **reserve those IDs first**: all but one of that name's ranges, or the whole of both entries that share IDs. Those entries are then `ignored`, and nobody is given their IDs. A reservation is for good, so reserve no more than you need to.

```console
$ subids -s host.json reserve 231072-296607
$ subids -s host.json reserve 296608-362143
$ subids -s host.json import /etc/subuid
added=2 present=0 ignored=3
$ subids -s host.json check /etc/subuid
```

From then on, those are ordinary leases. Keep the file in step yourself, and `check` says when it isn't.

```console
$ subids -s host.json allocate web 65536
web:362144:65536
$ subids -s host.json release alice
100000-165535 1
$ subids -s host.json check /etc/subuid
quarantined alice:100000:65536
missing web:362144:65536
$ sed -i '/^alice:/d' /etc/subuid
$ subids -s host.json export web >> /etc/subuid
$ subids -s host.json check /etc/subuid
$ subids -s host.json export
bob:165536:65536
web:362144:65536
```

**Don't replace the host's file with what `export` prints.** It leaves out the ignored entries, so here lxd and root would lose their range, and bob his second.

Remove a released tenant's line before you confirm, which `--subuid` checks. Once the quarantine has ended, that line is `new`, and an import would lease it again.

A file that isn't empty has to end with a newline, even after a comment. Otherwise it may have been cut short, so it's refused with exit 2. **A file that's cut between two lines can't be noticed.**

In the file, empty lines and lines that begin with `#` are skipped, and so is an entry that repeats an earlier one exactly. (So `allocate` refuses a name that begins with `#`. A tenant that already has one works with every other command, but is always `missing`.) Every other line is `NAME:FIRST:COUNT`. The name is a tenant's, and the numbers are decimal with no leading zeros, which other tools would read as octal. COUNT is at least 1, and the last ID is at most 4294967294. Each entry gets the first verdict that fits:

| Verdict | Meaning | Conflict |
|-|-|-|
| `present` | That tenant's lease is exactly this range. | |
| `ignored` | Each of its IDs is reserved or outside the pool. | |
| `quarantined` | It overlaps an unfinished quarantine, even that tenant's own. | yes |
| `leased` | It overlaps a lease. | yes |
| `partial` | Some of its IDs are reserved or outside the pool. | yes |
| `second` | That tenant holds another range. | yes |
| `clash` | It shares its name or an ID with another entry that has none of the verdicts above. | yes |
| `new` | Anything else. | |

`import` leases each `new` entry, or nothing if there's any conflict. It keeps the leases that the file doesn't mention, and takes no release number. `check` prints each conflict and `new` entry in the file's order, and then each `missing` lease, lowest first. It exits with 7 if it printed anything. `export TENANT` exits with 1 if that tenant holds no range. With 65,000 entries, each takes about a tenth of a second or less.

## The library

Add it to your Stet project with `stet add DIR host/subids`, where DIR is this folder and `host` is a scope that you choose. It uses no files and no clock, so it needs no grants, and you pass in the time.

```stet
import host/subids { Pool, Range }

test "a released range is reused after its quarantine" {
  now = Moment.from_seconds(1_800_000_000)
  var pool = Pool.new(Range { first: 100_000, last: 199_999 }, 24h)
  pool.reserve(Range { first: 100_000, last: 100_999 }, now)

  range = pool.allocate("web", 65_536, now)
  release = pool.release("web", now)
  expect release.range == range and release.number == 1
  pool.confirm("web", release)

  expect pool.allocate("db", 65_536, now + 23h) fails :room_is_quarantined
  expect pool.allocate("db", 65_536, now + 24h) == range
}
```

`pool.withdraw(tenant, release, now)` returns the `Release` to confirm in place of the old one. `pool.resize(tenant, count, now)` returns a `Resized { range, release }`, whose `release` is the one to confirm if the lease shrank, and otherwise none. A call that's refused fails with a `Refusal`, which is `:cannot_grow(Room { largest_count, fits_later })` for a lease with no room. `reserve`, `allocate` and `resize` take time in proportion to the number of ranges in the pool, so pass a long list of reservations to `Pool.new`. `range_of`, `blocks_in_force` and `free_ranges` read a pool. To store one, save its four fields, with each quarantine's `number`, and pass them to `Pool.restore`. For a pool that was stored before releases were numbered, pass 1 as `next_number`. Check a name or a number from outside with `Tenant.of`, `Count.of` or `ReleaseNumber.of`, since passing a bad one panics.

An `Entry { tenant, range }` is one line of a subuid file, and prints as one. `pool.verdicts(entries, now)` returns a `Finding { entry, verdict }` for each, skipping exact repeats. `pool.import_entries(entries, now)` returns the counts as an `Imported`, or fails with `:conflict(finding)` for the first conflict. `pool.leases()` returns the leases as entries, and `pool.missing_from(entries)` those that aren't among the given ones.

subids.stet lists the library's types, src/pools.stet is the allocator, and src/entries.stet judges and imports entries. Reading and writing files, in src/state_file.stet and src/subuid_file.stet, belongs to the command and isn't part of the package.

## What's proved

### The library

These hold for every pool and every series of requests, going by the times that are passed in.

Leases:

- A leased or quarantined range is inside the pool. It overlaps no reservation, and no other lease or quarantine. A reserved ID is never given out.
- `allocate` gives a tenant exactly as many IDs as it asked for, in the lowest range that fits.
- A tenant that holds nothing is refused only if no gap is large enough. The refusal says truly whether quarantined space would have made it fit.
- A tenant keeps each ID until it's released, or a shrink gives that ID up.
- A refused request leaves the pool as it was, and gives the right reason. `already_holds` names the tenant's range, and `in_use` names the lowest lease or unfinished quarantine in a reservation's way.
- `leases` returns every lease and nothing else, lowest first. `missing_from` returns just those that aren't among the entries.

Resizing:

- After a resize, the range begins where it did and has exactly as many IDs as were asked for. No other tenant's lease changes, and the same count changes nothing at all.
- A lease grows if all of the added IDs are free, and only then. A refusal gives the largest count that would have worked, and says truly whether quarantined space would have made it fit.
- A shrink releases exactly the IDs that it gives up, so the rules of quarantine apply to them.

Quarantine:

- A released ID isn't given out or reserved until that release has been confirmed and the whole waiting period has passed.
- A confirmation is accepted if its tenant, range and number all match one quarantine, and only then. It changes no other, so confirming an earlier release never clears a later one.
- After a withdrawal, nobody is given the IDs until the new number has been confirmed and the original wait is over.
- Each release, shrink or withdrawal takes the next number, and nothing else takes one. No number is given out twice, even after its range has been reused. `Pool.restore` keeps the numbers that it's given.
- A lease can always be released or shrunk, and an unfinished quarantine's confirmation withdrawn, until the pool has used all 2^56 - 1 numbers.

Importing:

- Each entry gets its verdict from the table above, once, in the order given.
- If any entry is a conflict, the import is refused, names the first conflict and changes nothing.
- Otherwise it leases each `new` entry exactly its IDs, adds nothing else, and returns the right counts. Every lease, reservation and unfinished quarantine is kept.
- After an import, each `new` or `present` entry is an ordinary lease under the rules above. An `ignored` entry's IDs are never given out.

### The state file

- The JSON that's written for a pool reads back as the same pool.
- A pool that's read has just what was parsed from its file. A file is refused if it's missing, can't be parsed, or has a lease or quarantine that leaves the pool or overlaps another range.
- Before a change is saved, the file is checked to have no second hard link.
- `list`, a refusal and an `init` that finds a file all sync its folder before they report on it, in case a killed command didn't.

### The command

These hold once the arguments have been parsed. A wrong command line, or a request for help, exits before any of this.

- `init` saves a pool with just the bounds, period and reservations that it was given, and never one in which ID 0 is free.
- Any other change reads the pool, then reads the clock, and saves just what the library makes of the request. `list`, `check`, `export` and a refused command save nothing.
- A change prints nothing on standard output, and doesn't exit with 0, until its save has succeeded.
- `allocate` and `resize` print the range that the tenant has in the saved pool. `release` prints the range that it held. The range and number from `release` or `withdraw` name that tenant's unconfirmed quarantine in the saved pool.
- Exit 1, 3 or 4 means that the library refused the request, that `--expect` or `--subuid` stopped it, or that `export` named a tenant with no range. 3 and 4 are as in the table.
- Exit 2 means that the subuid file was refused before any change began, 6 that only the output was lost, and 7 that `check` printed something.
- `import`, `check` and `confirm --subuid` only read the subuid file, and drop none of its entries. If a line isn't an entry, a comment or empty, or the file ends in the middle of a line, they stop.
- `confirm --subuid` saves nothing if an entry that it read has an ID in its range. The option refuses only a confirmation that the library accepted, and names the first such entry.
- With `--expect`, the pool is changed only if the tenant held exactly that range in the pool that was read for the change. The option never refuses that range, or a resize whose lease begins at FIRST and has COUNT IDs. Its refusal names the range that's held.
- `import` prints the library's counts. For a conflict, it names a line that has that entry.
- `check` finds no difference if every lease is in the file and an import would succeed and add nothing, and only then. It never exits with 0 otherwise.
- `list` has a line for each reservation, lease, unfinished quarantine and free range, lowest first. The free ranges are exactly what could be allocated. No ID of the pool is left out, and only reservations overlap.

No index or sum in the library or the command can go out of range.

### Where the proofs stop

- **Some of what's printed is only tested.** For `list`, it's proved which ranges get a line, but not what the line says, such as its status or release number. For `check`, it's proved whether it prints anything, but not which lines. Nothing is proved of the lines from `export`, or of the words of a message, such as `at most N`.
- **Reading a name and a range from a line of a subuid file is only tested.**
- **A subuid file is read once,** before the command waits for its turn at the state file. A line that's added after that isn't seen.
- **They're about one pool.** A copy, a backup or a hand-edited file can give out the same IDs and numbers again. So can `Pool.restore`, if it's given old fields.
- **They trust Stet's standard library** to parse the arguments, read the clock, and read and sync files. They trust it to save all or nothing, one command at a time.
- **They don't say that a command succeeds.** One that could never read or save its file, and always exited with 5, would satisfy them.

## What's only tested

- That a valid command succeeds, how its arguments are parsed, the words of its messages, and the printed lines named above. Generated requests are run through the library and through the command, and every answer and listing is compared with a model that tracks every ID.
- Which lines of a subuid file are valid and what they mean, that the message names the first bad line, and that a repeated conflict is named by its first line.
- That `resize --expect` exits with 1 for a lease that has COUNT IDs but doesn't begin at FIRST.
- That a repeated option, or a help flag after a command's name, exits with 2.
- That a state file from before releases were numbered opens with the right numbers, and that `init` exits with 2 when it would leave ID 0 free.
- That a kill, a power loss or a failing disk leaves the old state or the new one, and that what `list`, a refusal or a repeated command reports after a kill survives a power loss. These run on a simulated disk.
- That commands that run at once lose nothing, and that the time spent waiting for another one doesn't count toward a quarantine.
- Which names a tenant may have, that `allocate` refuses one that begins with `#`, and that a repeated reservation is kept once.
- That every command is quick on a full pool and with 65,000 entries, and that another project can add the library and run the example above.

Names, IDs, counts and release numbers are checked at run time, as they're read from the command line or a file.

Nothing checks that the host's clock is right, or that a confirmation is true. The state file has no checksum, so an edit that leaves it a valid pool is believed.
