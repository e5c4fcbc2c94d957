// These tests run the real main on a simulated machine.

import file_details
import json
import tasks
import server/scenarios { CommandResult, run_command }
import ./helpers { as_lines, span }
import ./pools { Block, Quarantine }
import ./end_to_end/samples { Sample }

// A command has fewer file operations than this.
pub const max_operations = 30

pub fn subids(arguments: Str) -> CommandResult { run_command("--state pool.json {arguments}") }

pub fn printed(stdout: Str) -> CommandResult { CommandResult { stdout } }

pub fn failed(exit_code: u8, message: Str) -> CommandResult {
  CommandResult { exit_code, stderr: "subids: {message}\n" }
}

pub fn differs(lines: [Text]) -> CommandResult {
  CommandResult { exit_code: 7, stdout: as_lines(lines) }
}

fn no_room_above(count: Int) -> CommandResult {
  failed(1, "there's room for at most {count}, and quarantined space wouldn't make it fit")
}

pub fn holds_other(range: Str) -> CommandResult {
  failed(1, "that tenant holds {range}, which isn't the expected range")
}

pub fn host_time() -> Moment { scenarios.main_host().run_function(() => Clock.now()) }

pub fn saved_release_time(block: Int) -> Moment {
  saved = json.parse(scenarios.read_file("pool.json") else panic("there's no state file"))
  saved.at("blocks").item(block).at("status").at("quarantined").at("released_at").decode<Moment>()
}

// Runs a scene, and expects it to leave the state file exactly as it was.
pub fn without_saving(scene: fn()) {
  before = scenarios.read_file("pool.json")
  scene()
  expect scenarios.read_file("pool.json") == before
}

// Runs a scene on a machine that has no state file yet.
pub fn with_machine(scene: fn()) { scenarios.run(main, autostart: false, scene) }

// Runs a scene on a pool of 100-199, in which 100-109 is reserved, db holds 110-129, and web has
// just released 130-159. The file `subuid` has db's lease and two new entries.
pub fn with_pool(scene: fn()) {
  with_machine(() => {
    scenarios.write_file("subuid", "ann:190:5\ndb:110:20\nmail:165:5\n")
    expect subids("init 100-199 --wait 1h --reserve 100-109") == printed("")
    expect subids("allocate db 20") == printed("db:110:20\n")
    expect subids("allocate web 30") == printed("web:130:30\n")
    expect subids("release web") == printed("130-159 1\n")
    scene()
  })
}

const week = 7 * 24h

// A wait that began at the first of these is over in every test, and at the second, in none.
const long_ago = Moment.from_seconds(1_577_836_800)   // 2020-01-01
const far_ahead = Moment.from_seconds(4_102_444_800)  // 2100-01-01

// Writes a state file with these blocks. It's on one line, which a save never is, so that
// `without_saving` notices even a save of the same pool.
fn write_pool(bounds: Range, wait: WaitingPeriod, blocks: [Block], next_number: ReleaseNumber = 1) {
  pool = Pool.restore(bounds, wait, blocks, next_number) else panic("the pool breaks a rule")
  scenarios.write_file("pool.json", state_file.contents_for(pool).replace("\n", ""))
}

fn reserved(range: Range) -> Block { Block { range, status: :reserved } }

fn leased(tenant: Tenant, range: Range) -> Block { Block { range, status: :leased(tenant) } }

fn quarantined(
  tenant: Tenant,
  range: Range,
  number: ReleaseNumber,
  released_at: Moment,
  is_confirmed: Bool,
) -> Block {
  Block { range, status: :quarantined(Quarantine { tenant, released_at, is_confirmed, number }) }
}

test "a range is reused once it has waited and been confirmed, in either order" with scenarios {
  confirms_first = each(true, false)
  with_pool(() => {
    if confirms_first { expect subids("confirm web 130-159 1") == printed("") }
    _ = tasks.sleep(if confirms_first { 59m } else { 1000h })
    expect subids("allocate mail 70").exit_code == 4

    if confirms_first {
      _ = tasks.sleep(1m)
    } else {
      expect subids("confirm web 130-159 1") == printed("")
    }

    expect subids("list") == printed("100-109 10 reserved\n110-129 20 leased db\n130-199 70 free\n")
    expect subids("allocate mail 70") == printed("mail:130:70\n")
  })
}

test "a confirmation that's repeated late doesn't clear a later release" with scenarios {
  with_machine(() => {
    expect subids("init 100000-165535 --wait 0s") == printed("")
    expect subids("allocate db 65536") == printed("db:100000:65536\n")
    expect subids("release db") == printed("100000-165535 1\n")
    confirmation = "confirm db 100000-165535 1"
    expect subids(confirmation) == printed("")

    expect subids("allocate db 65536") == printed("db:100000:65536\n")
    expect subids("release db") == printed("100000-165535 2\n")
    expect subids(confirmation) == failed(1, "that range's quarantine has another release number")
    expect subids("allocate web 65536").exit_code == 4
  })
}

test "a withdrawn confirmation holds a range until the new number is confirmed" with scenarios {
  confirms_in_time = each(true, false)
  with_pool(() => {
    expect subids("confirm web 130-159 1") == printed("")
    scenarios.move_clock(30m)
    expect subids("withdraw web 130-159 1") == printed("130-159 2\n")
    expect subids("confirm web 130-159 1").exit_code == 1

    if confirms_in_time { expect subids("confirm web 130-159 2") == printed("") }
    scenarios.move_clock(29m)
    expect subids("allocate mail 70").exit_code == 4
    scenarios.move_clock(1m)
    if not confirms_in_time {
      expect subids("allocate mail 70").exit_code == 4
      expect subids("confirm web 130-159 2") == printed("")
    }

    expect subids("withdraw web 130-159 2")
      == failed(1, "that tenant doesn't have exactly that range in quarantine")
    expect subids("allocate mail 70") == printed("mail:130:70\n")
  })
}

test "a lease grows up to its neighbor, and a script can retry" with scenarios {
  with_machine(() => {
    write_pool(span(100_000, 999_999), week, [
      leased("web", span(100_000, 165_535)),
      leased("db", span(231_072, 296_607)),
      reserved(span(300_000, 300_999)),
    ])
    expect subids("resize web 131072") == printed("web:100000:131072\n")
    without_saving(() => {
      expect subids("resize web 131072") == printed("web:100000:131072\n")
      expect subids("resize db 68929") == no_room_above(68928)
    })

    expect subids("list").stdout.lines() == [
      "100000-231071 131072 leased web",
      "231072-296607 65536 leased db",
      "296608-299999 3392 free",
      "300000-300999 1000 reserved",
      "301000-999999 699000 free",
    ]
  })
}

test "a lease grows over a quarantine that has ended, up to one that hasn't" with scenarios {
  with_machine(() => {
    write_pool(
      span(100_000, 999_999),
      week,
      [
        leased("web", span(100_000, 165_535)),
        quarantined("old", span(165_536, 199_999), 1, long_ago, is_confirmed: true),
        quarantined("mail", span(250_000, 259_999), 2, far_ahead, is_confirmed: true),
      ],
      next_number: 3,
    )
    expect subids("resize web 150001")
      == failed(1, "there's room for at most 150000, but quarantined space would make it fit")
    expect subids("resize mail 20000") == failed(1, "that tenant holds no range")
    expect subids("resize web 150000") == printed("web:100000:150000\n")
  })
}

test "a shrink's IDs are reused once they've waited and been confirmed" with scenarios {
  with_pool(() => {
    for _ in 0..2 { expect subids("resize db 5") == printed("db:110:5\n") }
    ends = saved_release_time(block: 2) + 1h
    expect subids("list").stdout.lines()[1..3]
      == ["110-114 5 leased db", "115-129 15 quarantined db unconfirmed wait-ends={ends} release=2"]
    expect subids("confirm db 115-129 2") == printed("")
    scenarios.move_clock(59m)
    expect subids("allocate mail 5") == printed("mail:160:5\n")
    scenarios.move_clock(1m)
    expect subids("allocate cache 5") == printed("cache:115:5\n")
  })
}

test "a confirmation is refused while the subuid file gives out its IDs" with scenarios {
  with_machine(() => {
    write_pool(
      span(100, 999),
      0s,
      [
        leased("web", span(100, 109)),
        quarantined("web", span(110, 199), 1, long_ago, is_confirmed: false),
      ],
      next_number: 2,
    )
    scenarios.write_file("stale", "# host\nweb:100:10\nold:199:5\nweb:100:100\n")
    scenarios.write_file("fresh", "web:100:10\n#web:100:100\nann:200:5\n")
    refusal = failed(1, "line 3: old:199:5 still has IDs in that range")
    without_saving(() => {
      expect subids("confirm web 110-199 1 --subuid stale") == refusal
      expect subids("confirm web 110-199 2 --subuid stale")
        == failed(1, "that range's quarantine has another release number")
    })

    expect subids("confirm web 110-199 1 --subuid fresh") == printed("")
    expect subids("confirm web 110-199 1 --subuid stale") == refusal
    expect subids("allocate db 50") == printed("db:110:50\n")
  })
}

test "with --expect, a late retry is refused and a prompt one changes nothing" with scenarios {
  with_machine(() => {
    expect subids("init 100-999 --wait 7d") == printed("")
    expect subids("allocate web 100") == printed("web:100:100\n")
    expect subids("resize web 200 --expect 100-199") == printed("web:100:200\n")
    expect subids("resize web 300 --expect 100-299") == printed("web:100:300\n")

    without_saving(() => {
      expect subids("resize web 200 --expect 100-199") == holds_other("100-399")
      expect subids("resize web 300 --expect 100-299") == printed("web:100:300\n")
      expect subids("resize web 300 --expect 101-399") == holds_other("100-399")
      expect subids("resize web 9000 --expect 100-299") == holds_other("100-399")
      expect subids("release web --expect 100-299") == holds_other("100-399")
    })

    release = "release web --expect 100-399"
    expect subids(release) == printed("100-399 1\n")
    expect subids(release) == failed(1, "that tenant holds no range")
    expect subids("allocate web 300") == printed("web:400:300\n")
    expect subids(release) == holds_other("400-699")
  })
}

test "export, check and release go by the new size" with scenarios {
  (count, verdict) = each((3, "quarantined"), (8, "leased"))
  with_pool(() => {
    expect subids("import subuid").exit_code == 0
    line = "ann:190:{count}"
    expect subids("resize ann {count}") == printed("{line}\n")
    expect subids("export ann") == printed("{line}\n")
    expect subids("check subuid") == differs(["{verdict} ann:190:5", "missing {line}"])
    scenarios.write_file("subuid", subids("export").stdout)
    expect subids("check subuid") == printed("")
    expect subids("release ann").stdout.starts_with("190-{189 + count} ")
  })
}

test "a state file from before releases were numbered has number 0 for each" with scenarios {
  old_file = """
    \{"bounds": "100000-299999", "waiting_seconds": 604800, "blocks": [
      \{"range": "100000-165535", "status": \{"quarantined":
        \{"tenant": "db", "released_at": "2100-01-01T00:00:00.000Z", "is_confirmed": true}}},
      \{"range": "165536-231071", "status": \{"quarantined":
        \{"tenant": "web", "released_at": "2100-01-01T00:00:00.000Z", "is_confirmed": true}}}
    ]}
    """
  with_machine(() => {
    scenarios.write_file("pool.json", old_file)
    expect subids("withdraw db 100000-165535 0") == printed("100000-165535 1\n")
    expect subids("list").stdout.lines() == [
      "100000-165535 65536 quarantined db unconfirmed wait-ends=2100-01-08T00:00:00.000Z release=1",
      "165536-231071 65536 quarantined web confirmed wait-ends=2100-01-08T00:00:00.000Z release=0",
      "231072-299999 68928 free",
    ]
    expect subids("confirm db 100000-165535 0").exit_code == 1
    expect subids("confirm web 165536-231071 0") == printed("")
  })
}

test "a listing shows every kind of range" with scenarios {
  with_pool(() => {
    expect subids("reserve 190-250") == printed("")
    ends = saved_release_time(block: 2) + 1h
    expect subids("list").stdout.lines() == [
      "100-109 10 reserved",
      "110-129 20 leased db",
      "130-159 30 quarantined web unconfirmed wait-ends={ends} release=1",
      "160-189 30 free",
      "190-250 61 reserved",
    ]
    expect subids("confirm web 130-159 1") == printed("")
    expect subids("list").stdout
      .contains("130-159 30 quarantined web confirmed wait-ends={ends} release=1\n")
  })
}

test "export prints the leases, lowest first, or one tenant's" with scenarios {
  with_pool(() => {
    expect subids("allocate cache 5") == printed("cache:160:5\n")
    expect subids("export") == printed("db:110:20\ncache:160:5\n")
    expect subids("export cache") == printed("cache:160:5\n")

    for tenant in ["db", "cache"] { expect subids("release {tenant}").exit_code == 0 }
    expect subids("export") == printed("")
  })
}

test "a host's file is taken over, and its IDs aren't given out again" with scenarios {
  subuid = """
    # made by useradd
    root:1000:1
    bob:296608:65536
    alice:165536:65536

    lxd:100000:65536
    bob:296608:65536

    """
  with_machine(() => {
    write_pool(span(100_000, 999_999), week, [reserved(span(100_000, 165_535))])
    scenarios.write_file("subuid", subuid)
    expect subids("import subuid") == printed("added=2 present=0 ignored=2\n")
    expect subids("check subuid") == printed("")
    expect subids("allocate web 65536") == printed("web:231072:65536\n")
    expect subids("export") == printed("alice:165536:65536\nweb:231072:65536\nbob:296608:65536\n")
    expect subids("check subuid") == differs(["missing web:231072:65536"])
    expect subids("import subuid") == printed("added=0 present=2 ignored=2\n")
    expect scenarios.read_file("subuid") == subuid
  })
}

test "a conflict that's repeated is named by its first line" with scenarios {
  with_pool(() => {
    scenarios.write_file("subuid", "a:160:1\na:160:1\n\nb:170:5\nc:174:1\nb:170:5\n")
    expect subids("import subuid")
      == failed(1, "line 4: b:170:5 has the verdict clash, so nothing was imported")
  })
}

// Writes a pool and a subuid file that have drifted apart in every way.
fn write_drifted_files() {
  subuid = """
    # drifted
    ann:1300:100
    web:1100:100
    db:1200:100
    x:1450:100
    y:1990:20
    web:1600:10
    q:1709:10
    p:1700:10
    z:900:200
    r:1540:20
    """
  write_pool(
    span(1000, 1999),
    week,
    [
      reserved(span(1000, 1099)),
      leased("web", span(1100, 1199)),
      quarantined("db", span(1200, 1299), 2, far_ahead, is_confirmed: true),
      quarantined("old", span(1300, 1399), 1, long_ago, is_confirmed: true),
      leased("mail", span(1400, 1499)),
    ],
    next_number: 3,
  )
  scenarios.write_file("subuid", "{subuid}\n")
}

test "check prints the conflicts and new entries, and then the missing leases" with scenarios {
  with_machine(() => {
    write_drifted_files()
    without_saving(() => {
      expect subids("check subuid") == differs([
        "new ann:1300:100",
        "quarantined db:1200:100",
        "leased x:1450:100",
        "partial y:1990:20",
        "second web:1600:10",
        "clash q:1709:10",
        "clash p:1700:10",
        "new r:1540:20",
        "missing mail:1400:100",
      ])
      expect subids("import subuid")
        == failed(1, "line 4: db:1200:100 has the verdict quarantined, so nothing was imported")
      expect subids("export ann") == failed(1, "that tenant holds no range")
    })
  })
}

test "check is silent while the file agrees, and notices a line that's left in" with scenarios {
  with_pool(() => {
    scenarios.write_file("subuid", "root:1:1\ndb:110:20\ndb:100:10\ndb:110:20\n")
    expect subids("check subuid") == printed("")
    expect subids("release db").exit_code == 0
    expect subids("check subuid") == differs(["quarantined db:110:20"])
  })
}

// Runs a scene on a pool in which #top holds 65,536 IDs, near the highest that there are.
fn with_comment_name(scene: fn()) {
  with_machine(() => {
    write_pool(span(4_294_900_000, 4_294_967_294), week, [
      leased("#top", span(4_294_900_000, 4_294_965_535)),
    ])
    scene()
  })
}

test "a name that already begins with # works with every command but allocate" with scenarios {
  with_comment_name(() => {
    expect subids("allocate '#top' 10").exit_code == 2
    expect subids("resize '#top' 4294967295") == no_room_above(67295)
    expect subids("resize '#top' 65536") == printed("#top:4294900000:65536\n")
    expect subids("export '#top'") == printed("#top:4294900000:65536\n")
    expect subids("release '#top'") == printed("4294900000-4294965535 1\n")
    expect subids("withdraw '#top' 4294900000-4294965535 1") == printed("4294900000-4294965535 2\n")
    expect subids("confirm '#top' 4294900000-4294965535 2") == printed("")
  })
}

test "a lease whose name begins with # is always missing" with scenarios {
  with_comment_name(() => {
    scenarios.write_file("subuid", subids("export").stdout)
    expect subids("check subuid") == differs(["missing #top:4294900000:65536"])
  })
}

test "a subuid file that's malformed or can't be read exits with 2" with scenarios {
  command = each("import", "check", "confirm web 130-159 1 --subuid")
  with_pool(() => {
    without_saving(() => {
      scenarios.write_file("bad", "db:1200:100\n\nb:01600:10\nc:1700\n")
      expect subids("{command} bad") == failed(2, "line 3 isn't a valid NAME:FIRST:COUNT")
      expect subids("{command} pool.json") == failed(2, "line 1 isn't a valid NAME:FIRST:COUNT")
      expect subids("{command} gone") == failed(2, `"gone": no such file or folder`)
      expect run_command("--state gone.json {command} bad").exit_code == 2
    })
  })
}

test "a subuid file that ends in the middle of a line exits with 2" with scenarios {
  command = each("import", "check", "confirm web 130-159 1 --subuid")
  last_line = each("bob:300:65", "bob:165536:655", "bob:16", "db:110:20", "# the end")
  with_pool(() => {
    without_saving(() => {
      scenarios.write_file("cut", "db:110:20\n{last_line}")
      expect subids("{command} cut")
        == failed(2, "line 2 may be cut short: the final newline is missing")
    })
  })
}

test "a refused command says why, and leaves the file as it was" with scenarios {
  (command, expected) = each(
    (
      "allocate mail 70",
      failed(4, "no gap is large enough, but quarantined space would make it fit"),
    ),
    (
      "allocate mail 71",
      failed(3, "no gap is large enough, and quarantined space wouldn't make it fit"),
    ),
    ("allocate db 1", failed(1, "that tenant already holds 110-129")),
    ("reserve 159-170", failed(1, "that overlaps 130-159, which is leased or in quarantine")),
    (
      "resize db 21",
      failed(1, "there's room for at most 20, but quarantined space would make it fit"),
    ),
    ("resize db 91", no_room_above(20)),
    ("resize web 30", failed(1, "that tenant holds no range")),
    ("release web", failed(1, "that tenant holds no range")),
    ("export web", failed(1, "that tenant holds no range")),
    (
      "confirm db 110-129 1",
      failed(1, "that tenant doesn't have exactly that range in quarantine"),
    ),
    ("confirm web 130-159 0", failed(1, "that range's quarantine has another release number")),
    (
      "withdraw db 130-159 1",
      failed(1, "that tenant doesn't have exactly that range in quarantine"),
    ),
    ("withdraw web 130-159 2", failed(1, "that range's quarantine has another release number")),
    ("init 1-9 --wait 1h", failed(5, `"pool.json": it already exists`)),
  )
  with_pool(() => {
    without_saving(() => { expect subids(command) == expected })
  })
}

test "an existing pool may give out ID 0" with scenarios {
  with_machine(() => {
    write_pool(span(0, 9), 0s, [])
    expect subids("allocate web 2") == printed("web:0:2\n")
  })
}

test "a missing or damaged state file stops every command" with scenarios {
  usual = Sample.with_effects([:reads, :changes, :quarantines]).map(sample => sample.arguments)
  command = each(usual + ["export", "confirm web 130-159 1 --subuid subuid"])
  with_machine(() => {
    scenarios.write_file("subuid", "web:1:2\n")
    expect subids(command) == failed(5, `"pool.json": no such file or folder`)
    expect scenarios.read_file("pool.json") is none

    scenarios.write_file("pool.json", "")
    outcome = subids(command)
    expect outcome.exit_code == 5 and outcome.stderr.contains("the state file is damaged")
    expect scenarios.read_file("pool.json") == ""
  })
}

test "a state file with two hard links isn't changed until one is removed" with scenarios {
  name = each("pool.json", "hard.json", "symbolic.json")
  change = each(Sample.with_effects([:changes, :quarantines])).arguments
  with_pool(() => {
    listed = subids("list")
    scenarios.main_host().run_function(() => {
      file_details.make_hard_link("pool.json", "hard.json")
      file_details.make_symlink("pool.json", "symbolic.json")
    })

    expect run_command("--state {name} {change}") == failed(
      5,
      "the state file has another hard link, so a change would split it into two pools",
    )
    expect run_command("--state {name} list") == listed
    expect run_command("--state {name} export") == printed("db:110:20\n")
    expect run_command("--state {name} check subuid")
      == differs(["new ann:190:5", "new mail:165:5"])

    scenarios.main_host().run_function(() => io.remove("hard.json"))
    expect run_command("--state symbolic.json {change}").exit_code == 0
    expect subids("list") != listed
  })
}

test "a lease whose output is lost is still saved" with scenarios {
  with_pool(() => {
    process = scenarios.start_command("--state pool.json allocate mail 5")
    process.close_output()
    expect process.wait_for_exit(1m) == 6
    expect subids("list").stdout.contains("160-164 5 leased mail\n")
  })
}
