# subids

On a shared host, each container borrows a block of user IDs, called a subordinate range. `subids` hands out those ranges from a pool, around the IDs that the administrator has reserved. Files record their owners by number, so a container that got a recycled range would own whatever the last one left behind. A released range therefore stays in quarantine until a waiting period has passed **and** the administrator has confirmed that its files are gone.

It's a library written in Stet, with a small command that keeps a pool in a state file.

## Allocating and reusing a range

Build the command with `stet build -o tmp/subids`, and put that on your PATH. The examples run as shown in an empty folder. They use a local file named `subuid` where a real host has /etc/subuid. `subids` never writes to that file, so you keep it in step yourself.

First create a pool, and lease a range to each of two tenants. A range is written FIRST-LAST, and includes both ends. `allocate` takes the lowest gap that fits, and prints the tenant's line for the subuid file.

```console
$ subids -s pool.json init 100000-299999 --wait 2s --reserve 100000-100999
$ subids -s pool.json allocate web 65536 | tee -a subuid
web:101000:65536
$ subids -s pool.json allocate db 65536 | tee -a subuid
db:166536:65536
```

When a container is retired, release its range. `release` prints the range and a **release number**, which counts up from 1 across all tenants. Nobody can have those IDs yet.

```console
$ subids -s pool.json release db
166536-232071 1
$ subids -s pool.json allocate mail 100000
subids: no gap is large enough, but quarantined space would make it fit
$ subids -s pool.json list
100000-100999 1000 reserved
101000-166535 65536 leased web
166536-232071 65536 quarantined db unconfirmed wait-ends=2027-01-06T09:00:02.000Z release=1
232072-299999 67928 free
```

Delete the container's files and its line in the subuid file, and then confirm. A confirmation names the tenant, the range and the number, so one that arrives late can't count for a later release. **Always pass `--subuid`,** which refuses the confirmation while any line of that file, under any name, has an ID in the range. Once the wait is over too, the range merges with its free neighbors and is reused.

```console
$ subids -s pool.json confirm db 166536-232071 1 --subuid subuid
subids: line 2: db:166536:65536 still has IDs in that range
$ sed -i '/^db:/d' subuid
$ subids -s pool.json confirm db 166536-232071 1 --subuid subuid
$ sleep 2
$ subids -s pool.json allocate mail 100000 | tee -a subuid
mail:166536:100000
```

A real pool would wait longer, as in `--wait 7d`. Read the [limits](#limits) before you set one up.

## Other jobs

`subids --help` lists the commands, and `subids help COMMAND` describes one.

### Reserving IDs

`init` takes any number of `--reserve` options, and `reserve FIRST-LAST` adds a reservation later. IDs that are leased or in quarantine can't be reserved. `init` refuses a pool that includes ID 0, which is root's, unless a reservation does too.

### Withdrawing a confirmation

If you find leftover files after you've confirmed, run `withdraw TENANT RANGE NUMBER`. It makes the quarantine unconfirmed and prints its new release number, so the old confirmation no longer counts, even if it hasn't arrived yet. The wait ends when it would have.

### Resizing a lease

`resize TENANT COUNT` gives a tenant exactly COUNT IDs, and keeps its first ID, so that its files keep their owners. It prints only the lease's new line, which you should put in the subuid file in place of the old one.

```console
$ subids -s sizes.json init 100000-999999 --wait 7d --reserve 300000-300999
$ subids -s sizes.json allocate web 65536
web:100000:65536
$ subids -s sizes.json resize web 262144
subids: there's room for at most 200000, and quarantined space wouldn't make it fit
$ subids -s sizes.json resize web 131072
web:100000:131072
$ subids -s sizes.json resize web 1000
web:100000:1000
$ subids -s sizes.json list | grep quarantined
101000-231071 130072 quarantined web unconfirmed wait-ends=2027-01-13T09:00:00.000Z release=1
```

A lease grows only into free IDs straight after it. A shrink puts the highest IDs in quarantine under the next release number, and until that ends, even the same tenant can't grow back into them. Update the subuid file and restart the container before you confirm a shrink.

### Retrying from a script

A late retry of `resize` or `release` acts on whatever that name holds by then. So in a script, add `--expect FIRST-LAST`, which refuses a tenant that holds any other range. A prompt retry of a resize still works: if the lease begins at FIRST and already has COUNT IDs, it prints the line and changes nothing.

```console
$ subids -s sizes.json resize web 500 --expect 100000-100999
web:100000:500
$ subids -s sizes.json resize web 500 --expect 100000-100999
web:100000:500
$ subids -s sizes.json release web --expect 100000-100999
subids: that tenant holds 100000-100499, which isn't the expected range
```

### Taking over a host

A new pool would give out the ranges that a host already uses, so import them before you allocate anything. `check FILE` shows where a subuid file and the pool differ, `import FILE` makes its entries leases, and `export` prints the leases, or one tenant's, as lines for it.

A tenant holds one range, and an ID has one tenant. Below, bob has two ranges, and lxd and root share one, so they clash. To get past that, reserve all but one of a name's ranges, and the whole of any entries that share IDs. Those entries are then ignored, and nobody is given their IDs.

```console
$ printf '%s\n' bob:100000:65536 bob:165536:65536 lxd:231072:65536 root:231072:65536 > host
$ subids -s host.json init 100000-999999 --wait 7d
$ subids -s host.json check host
clash bob:100000:65536
clash bob:165536:65536
clash lxd:231072:65536
clash root:231072:65536
$ subids -s host.json reserve 165536-296607
$ subids -s host.json import host
added=1 present=0 ignored=3
$ subids -s host.json allocate web 65536
web:296608:65536
$ subids -s host.json check host
missing web:296608:65536
$ subids -s host.json export web >> host
$ subids -s host.json check host
```

Each entry gets the first verdict that fits:

| Verdict | Meaning | Conflict |
|-|-|-|
| `present` | That tenant's lease is exactly this range. | |
| `ignored` | Each of its IDs is reserved or outside the pool. | |
| `quarantined` | It overlaps an unfinished quarantine, even that tenant's own. | yes |
| `leased` | It overlaps a lease. | yes |
| `partial` | Some of its IDs are reserved or outside the pool. | yes |
| `second` | That tenant holds another range. | yes |
| `clash` | It shares its name or an ID with another entry that has none of the verdicts above. | yes |
| `new` | Anything else. | |

`import` leases each `new` entry, or nothing if there's any conflict, and keeps the leases that the file doesn't mention. `check` prints each conflict and `new` entry in the file's order, and then each lease that's `missing` from the file, lowest first.

An entry is a line `NAME:FIRST:COUNT`, whose COUNT is at least 1. Its numbers are decimal with no leading zeros, which other tools would read as octal. Empty lines, lines that begin with `#` and exact repeats are skipped. A file that isn't empty has to end with a newline, or it's refused as cut short.

## Arguments and exit codes

Put `--` before a name that may begin with `-`, as in `release -- -h`. Otherwise `-h` or `--help` after a command's name prints its usage on standard error and exits with 2. So that a slip isn't missed, giving a second value to any option but `--reserve` also exits with 2.

| Exit code | Meaning |
|-|-|
| 0 | It's done, and saved. |
| 1 | It was refused, as when a tenant already holds a range, a lease has no room to grow, an import has a conflict, or `--expect` or `--subuid` stopped it. |
| 2 | The command line is wrong, `allocate` was given a name that begins with `#`, `init` would have left ID 0 free, or the subuid file is malformed or can't be read. |
| 3 | No gap is large enough to allocate, and quarantined space wouldn't make it fit. |
| 4 | No gap is large enough to allocate, but quarantined space would make it fit. |
| 5 | The state file is missing, damaged, hard-linked or can't be written or synced, or `init` found one there. |
| 6 | It's done and saved, but the output was lost. |
| 7 | `check` printed differences. |

`export TENANT` exits with 1 if that tenant holds no range. Codes 1 to 4 and 7 mean that nothing changed. After a crash or a failing disk, `list` shows whether the change was made. Commands that change the same file take turns.

## The library

Add it to your Stet project with `stet add DIR host/subids`, where DIR is this folder and `host` is a scope that you choose. It uses no files and no clock, so it needs no grants, and you pass in the time.

```stet
import host/subids { Pool, Range }

test "a released range is reused after its quarantine" {
  now = Moment.from_seconds(1_800_000_000)
  var pool = Pool.new(Range { first: 100_000, last: 199_999 }, 24h)
  pool.reserve(Range { first: 100_000, last: 100_999 }, now)

  range = pool.allocate("web", 65_536, now)
  release = pool.release("web", now)
  expect release.range == range and release.number == 1
  pool.confirm("web", release)

  expect pool.allocate("db", 65_536, now + 23h) fails :room_is_quarantined
  expect pool.allocate("db", 65_536, now + 24h) == range
}
```

subids.stet lists the library's types, and src/pools.stet and src/entries.stet describe each call.

- `resize`, `withdraw` and `import_entries` do what their commands do. After a shrink or a withdrawal, confirm the `Release` that comes back. Any call that's refused fails with a `Refusal`.
- `range_of`, `leases`, `blocks_in_force` and `free_ranges` read a pool. `verdicts` and `missing_from` compare it with a list of `Entry` values, each of which prints as a line of a subuid file.
- To store a pool, save its four fields, with each quarantine's `number`, and pass them to `Pool.restore`. If it was stored before releases were numbered, pass 1 as `next_number`.
- Check a name or a number from outside with `Tenant.of`, `Count.of` or `ReleaseNumber.of`, since passing a bad one panics.

## Limits

**What it takes on trust**

- Nothing checks that a confirmation is true. `subids` doesn't look for leftover files, or for a container that's still running with its old IDs.
- The host's clock is trusted. If it's behind at a release, the wait is shortened by that much once it's corrected, and may be over at once. If it's ahead while anything is allocated, imported, grown or reserved, a confirmed range can leave quarantine early, and for good. Setting it back makes a wait longer. A confirmation is needed whatever the clock says.
- `--expect` only compares ranges. It can't tell when a name has come to hold the same range again, whether by being resized back or as a new container.

**What can't be undone**

- A pool's bounds and waiting period are fixed, and a reservation is for good. Neither `init` nor `reserve` prints what it did, so check what you type: `--wait 1m` is a minute.
- A confirmation can't be withdrawn once `list` shows the IDs as free, which is at once if the wait was already over.

**The state file**

- Never use a copy or an old backup. It can't be noticed, and gives out the same IDs and release numbers again. So does `Pool.restore`, if it's given old fields. There's no checksum, so an edit that leaves a valid pool is believed.
- Symbolic links are fine, but a file with a second hard link can only be read until you remove that link (`find DIR -samefile FILE` finds it). A link that's made during a save isn't noticed.
- Keep it in a folder that can be synced. If the disk doesn't support that, or you can't read the folder, commands can still exit with 0, and don't warn that a power loss may undo what they reported. A real I/O error is exit 5.
- Keep other users out of that folder. A killed save may leave a hidden `.saving~` file with the state file's mode, usually 644, and any process that can read it can lock it. Every change then waits with no time limit, though `list` still works.
- In a file from before releases were numbered, each quarantine has number 0, and the next number is 1. Once it has been saved again, an older `subids` refuses it.

**The subuid file**

- It's read once, before the command waits for its turn at the state file, so a line that's added after that isn't seen. A file that's cut between two lines can't be noticed either.
- Don't replace it with what `export` prints, which leaves out the ignored entries.
- A released tenant's line that's left in it is `new` once the quarantine has ended, so an import would lease it again.
- A name that begins with `#` would be a comment there, so the `allocate` command refuses one. The library and the other commands accept such a name, but its lease is always `missing`, which keeps `check` at exit 7.

**Sizes and speed**

- IDs run from 0 to 4294967294. Only `init` guards ID 0, so an existing pool or the library may give it out.
- Release numbers end at 2^56 - 1. A pool that has used them all refuses a release, a shrink or a withdrawal.
- With every ID leased in ranges of 65,536, the state file has 7 MB. A command then takes about a tenth of a second, as it does with a subuid file of 65,000 entries.
- The library's `reserve`, `allocate` and `resize` take time in proportion to the number of ranges, so 65,000 calls take about a minute. Pass a long list to `Pool.new` or `import_entries` instead.

## What's proved

`stet prove` proves the following for every input, and `stet prove --list-claims` gives the exact words.

### The library

These hold for any one pool and every series of requests, going by the times that are passed in.

- A leased or quarantined range is inside the pool, and overlaps no reservation and no other lease or quarantine. A reserved ID is never given out.
- `allocate` gives a tenant exactly as many IDs as it asked for, in the lowest range that fits. The tenant keeps each one until it's released, or a shrink gives it up.
- A tenant that holds nothing is refused only if no gap is large enough, and is told truly whether quarantined space would have made it fit.
- A resize keeps the first ID, gives exactly the count that was asked for, and changes no other tenant's lease. The same count changes nothing. A lease grows if all of the added IDs are free, and only then, and a refusal gives the largest count that would have worked.
- An ID that's released, or given up in a shrink, isn't given out or reserved until that release has been confirmed and the whole waiting period has passed. After a withdrawal, only the new number confirms it.
- A confirmation is accepted if its tenant, range and number all match one quarantine, and only then. It changes no other.
- Each release, shrink or withdrawal takes the next number, nothing else takes one, and none is given out twice. While there are numbers left, a lease can always be released or shrunk, and an unfinished quarantine's confirmation withdrawn.
- Each entry gets its verdict from the table above. If any is a conflict, an import names the first. Otherwise it leases just the `new` entries, keeps everything else that's in force, and returns the right counts. An `ignored` entry's IDs are never given out.
- A refused request leaves the pool as it was, and gives the right reason, such as the lowest range in a reservation's way.

### The command

These hold once the arguments have been parsed.

- `init` saves just the bounds, period and reservations that it was given, and never a pool in which ID 0 is free.
- Any other change reads the pool, then reads the clock, and saves just what the library makes of the request. It prints no result, and doesn't exit with 0, until the save has succeeded. `list`, `check`, `export` and a refused command save nothing.
- A saved pool reads back the same. A state file is refused if it's missing, can't be parsed, or has a lease or quarantine that leaves the pool or overlaps another range. Before a change is saved, the file is checked to have no second hard link.
- `list`, `check`, `export`, a refusal and an `init` that finds a file all sync its folder before they report on it, in case a killed command didn't.
- `allocate`, `resize`, `release` and `withdraw` print the range, and any number, that's in the saved pool. `import` prints the library's counts, or names a line that has the conflicting entry.
- Exit 1, 3 or 4 means that the library refused the request, that `--expect` or `--subuid` stopped it, or that `export` named a tenant with no range. Exits 3, 4, 6 and 7 mean what the table says, and exit 2 means that the subuid file was refused before any change began.
- A subuid file is only read, and none of its entries is dropped. It's refused if a line isn't an entry, a comment or empty, or if it ends in the middle of a line.
- `confirm --subuid` saves nothing if an entry that it read has an ID in its range. The option refuses only a confirmation that the library accepted, and names the first such entry.
- With `--expect`, the pool is changed only if the tenant held exactly that range. The option never refuses that range or a resize's prompt retry, and its refusal names the range that's held.
- `check` finds no difference if every lease is in the file and an import would succeed and add nothing, and only then.
- `list` has a line for each reservation, lease, unfinished quarantine and free range, lowest first. The free ranges are exactly what could be allocated, and no ID of the pool is left out.

No index or sum in the library or the command can go out of range. The proofs trust Stet's standard library to parse the arguments, read the clock, read and sync files, and save all or nothing, one command at a time.

## What's only tested

`stet test --scripts` tests the rest. Among other things, it runs generated requests through the library and the command, and compares every answer with a model that tracks each ID.

The proofs don't say that a command succeeds. One that could never read its file, and always exited with 5, would satisfy them. So that is only tested, and so is each of these:

- The printed words are right. That covers messages, the lines from `export`, which lines `check` prints, and what a line of `list` says, such as its status or release number.
- Arguments are parsed as this page says. Names, IDs, counts and release numbers are checked as they're read. A repeated option, a help flag after a command's name and an `init` that would leave ID 0 free all exit with 2.
- The right name and range are read from each line of a subuid file. A message names the first bad line, or a repeated conflict's first line.
- On a simulated disk, a kill, a power loss or a disk failure leaves the old state or the new one, and what's reported after a kill survives a power loss.
- Commands that run at once lose nothing, and time spent waiting for another doesn't count toward a quarantine.
- A state file from before releases were numbered opens with the right numbers.
- A repeated reservation is kept once.
- `resize --expect` exits with 1 for a lease that has COUNT IDs but doesn't begin at FIRST.
- Every command is quick on a full pool, and with a subuid file of 65,000 entries.
- The examples on this page run as shown.
