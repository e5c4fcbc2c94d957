// Examples with a subuid file: `export`, `import`, `check` and `confirm --subuid`.

import server/scenarios { run_command }
import ../helpers { span }
import ../main {
  differs, failed, far_ahead, leased, long_ago, printed, quarantined, reserved, subids, week,
  with_machine, with_pool, without_saving, write_pool,
}

test "export prints the leases, lowest first, or one tenant's" with scenarios {
  with_pool(() => {
    expect subids("allocate cache 5") == printed("cache:160:5\n")
    expect subids("export") == printed("db:110:20\ncache:160:5\n")
    expect subids("export cache") == printed("cache:160:5\n")

    for tenant in ["db", "cache"] { expect subids("release {tenant}").exit_code == 0 }
    expect subids("export") == printed("")
  })
}

test "a host's file is taken over, and its IDs aren't given out again" with scenarios {
  subuid = """
    # made by useradd
    root:1000:1
    bob:296608:65536
    alice:165536:65536

    lxd:100000:65536
    bob:296608:65536

    """
  with_machine(() => {
    write_pool(span(100_000, 999_999), week, [reserved(span(100_000, 165_535))])
    scenarios.write_file("subuid", subuid)
    expect subids("import subuid") == printed("added=2 present=0 ignored=2\n")
    expect subids("check subuid") == printed("")
    expect subids("allocate web 65536") == printed("web:231072:65536\n")
    expect subids("export") == printed("alice:165536:65536\nweb:231072:65536\nbob:296608:65536\n")
    expect subids("check subuid") == differs(["missing web:231072:65536"])
    expect subids("import subuid") == printed("added=0 present=2 ignored=2\n")
    expect scenarios.read_file("subuid") == subuid
  })
}

test "a conflict that's repeated is named by its first line" with scenarios {
  with_pool(() => {
    scenarios.write_file("subuid", "a:160:1\na:160:1\n\nb:170:5\nc:174:1\nb:170:5\n")
    expect subids("import subuid")
      == failed(1, "line 4: b:170:5 has the verdict clash, so nothing was imported")
  })
}

// Writes a pool and a subuid file that have drifted apart in every way.
fn write_drifted_files() {
  subuid = """
    # drifted
    ann:1300:100
    web:1100:100
    db:1200:100
    x:1450:100
    y:1990:20
    web:1600:10
    q:1709:10
    p:1700:10
    z:900:200
    r:1540:20
    """
  write_pool(
    span(1000, 1999),
    week,
    [
      reserved(span(1000, 1099)),
      leased("web", span(1100, 1199)),
      quarantined("db", span(1200, 1299), 2, far_ahead, is_confirmed: true),
      quarantined("old", span(1300, 1399), 1, long_ago, is_confirmed: true),
      leased("mail", span(1400, 1499)),
    ],
    next_number: 3,
  )
  scenarios.write_file("subuid", "{subuid}\n")
}

test "check prints the conflicts and new entries, and then the missing leases" with scenarios {
  with_machine(() => {
    write_drifted_files()
    without_saving(() => {
      expect subids("check subuid") == differs([
        "new ann:1300:100",
        "quarantined db:1200:100",
        "leased x:1450:100",
        "partial y:1990:20",
        "second web:1600:10",
        "clash q:1709:10",
        "clash p:1700:10",
        "new r:1540:20",
        "missing mail:1400:100",
      ])
      expect subids("import subuid")
        == failed(1, "line 4: db:1200:100 has the verdict quarantined, so nothing was imported")
      expect subids("export ann") == failed(1, "that tenant holds no range")
    })
  })
}

test "check is silent while the file agrees, and notices a line that's left in" with scenarios {
  with_pool(() => {
    scenarios.write_file("subuid", "root:1:1\ndb:110:20\ndb:100:10\ndb:110:20\n")
    expect subids("check subuid") == printed("")
    expect subids("release db").exit_code == 0
    expect subids("check subuid") == differs(["quarantined db:110:20"])
  })
}

test "export, check and release go by the new size" with scenarios {
  (count, verdict) = each((3, "quarantined"), (8, "leased"))
  with_pool(() => {
    expect subids("import subuid").exit_code == 0
    line = "ann:190:{count}"
    expect subids("resize ann {count}") == printed("{line}\n")
    expect subids("export ann") == printed("{line}\n")
    expect subids("check subuid") == differs(["{verdict} ann:190:5", "missing {line}"])
    scenarios.write_file("subuid", subids("export").stdout)
    expect subids("check subuid") == printed("")
    expect subids("release ann").stdout.starts_with("190-{189 + count} ")
  })
}

test "a confirmation is refused while the subuid file gives out its IDs" with scenarios {
  with_machine(() => {
    write_pool(
      span(100, 999),
      0s,
      [
        leased("web", span(100, 109)),
        quarantined("web", span(110, 199), 1, long_ago, is_confirmed: false),
      ],
      next_number: 2,
    )
    scenarios.write_file("stale", "# host\nweb:100:10\nold:199:5\nweb:100:100\n")
    scenarios.write_file("fresh", "web:100:10\n#web:100:100\nann:200:5\n")
    refusal = failed(1, "line 3: old:199:5 still has IDs in that range")
    without_saving(() => {
      expect subids("confirm web 110-199 1 --subuid stale") == refusal
      expect subids("confirm web 110-199 2 --subuid stale")
        == failed(1, "that range's quarantine has another release number")
    })

    expect subids("confirm web 110-199 1 --subuid fresh") == printed("")
    expect subids("confirm web 110-199 1 --subuid stale") == refusal
    expect subids("allocate db 50") == printed("db:110:50\n")
  })
}

test "a subuid file that's malformed or can't be read exits with 2" with scenarios {
  command = each("import", "check", "confirm web 130-159 1 --subuid")
  with_pool(() => {
    without_saving(() => {
      scenarios.write_file("bad", "db:1200:100\n\nb:01600:10\nc:1700\n")
      expect subids("{command} bad") == failed(2, "line 3 isn't a valid NAME:FIRST:COUNT")
      expect subids("{command} pool.json") == failed(2, "line 1 isn't a valid NAME:FIRST:COUNT")
      expect subids("{command} gone") == failed(2, `"gone": no such file or folder`)
      expect run_command("--state gone.json {command} bad").exit_code == 2
    })
  })
}

test "a subuid file that ends in the middle of a line exits with 2" with scenarios {
  command = each("import", "check", "confirm web 130-159 1 --subuid")
  last_line = each("bob:300:65", "bob:165536:655", "bob:16", "db:110:20", "# the end")
  with_pool(() => {
    without_saving(() => {
      scenarios.write_file("cut", "db:110:20\n{last_line}")
      expect subids("{command} cut")
        == failed(2, "line 2 may be cut short: the final newline is missing")
    })
  })
}
