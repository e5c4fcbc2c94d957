// Examples of a lease's life: allocating, resizing, releasing and reusing its IDs.

import tasks
import server/scenarios { CommandResult }
import ../helpers { span }
import ../main {
  differs, failed, far_ahead, holds_other, leased, long_ago, printed, quarantined, reserved,
  saved_release_time, subids, week, with_machine, with_pool, without_saving, write_pool,
}

test "a range is reused once it has waited and been confirmed, in either order" with scenarios {
  confirms_first = each(true, false)
  with_pool(() => {
    if confirms_first { expect subids("confirm web 130-159 1") == printed("") }
    _ = tasks.sleep(if confirms_first { 59m } else { 1000h })
    expect subids("allocate mail 70").exit_code == 4

    if confirms_first {
      _ = tasks.sleep(1m)
    } else {
      expect subids("confirm web 130-159 1") == printed("")
    }

    expect subids("list") == printed("100-109 10 reserved\n110-129 20 leased db\n130-199 70 free\n")
    expect subids("allocate mail 70") == printed("mail:130:70\n")
  })
}

test "a confirmation that's repeated late doesn't clear a later release" with scenarios {
  with_machine(() => {
    expect subids("init 100000-165535 --wait 0s") == printed("")
    expect subids("allocate db 65536") == printed("db:100000:65536\n")
    expect subids("release db") == printed("100000-165535 1\n")
    confirmation = "confirm db 100000-165535 1"
    expect subids(confirmation) == printed("")

    expect subids("allocate db 65536") == printed("db:100000:65536\n")
    expect subids("release db") == printed("100000-165535 2\n")
    expect subids(confirmation) == failed(1, "that range's quarantine has another release number")
    expect subids("allocate web 65536").exit_code == 4
  })
}

test "a withdrawn confirmation holds a range until the new number is confirmed" with scenarios {
  confirms_in_time = each(true, false)
  with_pool(() => {
    expect subids("confirm web 130-159 1") == printed("")
    scenarios.move_clock(30m)
    expect subids("withdraw web 130-159 1") == printed("130-159 2\n")
    expect subids("confirm web 130-159 1").exit_code == 1

    if confirms_in_time { expect subids("confirm web 130-159 2") == printed("") }
    scenarios.move_clock(29m)
    expect subids("allocate mail 70").exit_code == 4
    scenarios.move_clock(1m)
    if not confirms_in_time {
      expect subids("allocate mail 70").exit_code == 4
      expect subids("confirm web 130-159 2") == printed("")
    }

    expect subids("withdraw web 130-159 2")
      == failed(1, "that tenant doesn't have exactly that range in quarantine")
    expect subids("allocate mail 70") == printed("mail:130:70\n")
  })
}

test "a lease grows up to its neighbor, and a script can retry" with scenarios {
  with_machine(() => {
    write_pool(span(100_000, 999_999), week, [
      leased("web", span(100_000, 165_535)),
      leased("db", span(231_072, 296_607)),
      reserved(span(300_000, 300_999)),
    ])
    expect subids("resize web 131072") == printed("web:100000:131072\n")
    without_saving(() => {
      expect subids("resize web 131072") == printed("web:100000:131072\n")
      expect subids("resize db 68929") == no_room_above(68928)
    })

    expect subids("list").stdout.lines() == [
      "100000-231071 131072 leased web",
      "231072-296607 65536 leased db",
      "296608-299999 3392 free",
      "300000-300999 1000 reserved",
      "301000-999999 699000 free",
    ]
  })
}

fn no_room_above(count: Int) -> CommandResult {
  failed(1, "there's room for at most {count}, and quarantined space wouldn't make it fit")
}

test "a lease grows over a quarantine that has ended, up to one that hasn't" with scenarios {
  with_machine(() => {
    write_pool(
      span(100_000, 999_999),
      week,
      [
        leased("web", span(100_000, 165_535)),
        quarantined("old", span(165_536, 199_999), 1, long_ago, is_confirmed: true),
        quarantined("mail", span(250_000, 259_999), 2, far_ahead, is_confirmed: true),
      ],
      next_number: 3,
    )
    expect subids("resize web 150001")
      == failed(1, "there's room for at most 150000, but quarantined space would make it fit")
    expect subids("resize mail 20000") == failed(1, "that tenant holds no range")
    expect subids("resize web 150000") == printed("web:100000:150000\n")
  })
}

test "a shrink's IDs are reused once they've waited and been confirmed" with scenarios {
  with_pool(() => {
    for _ in 0..2 { expect subids("resize db 5") == printed("db:110:5\n") }
    ends = saved_release_time(block: 2) + 1h
    expect subids("list").stdout.lines()[1..3]
      == ["110-114 5 leased db", "115-129 15 quarantined db unconfirmed wait-ends={ends} release=2"]
    expect subids("confirm db 115-129 2") == printed("")
    scenarios.move_clock(59m)
    expect subids("allocate mail 5") == printed("mail:160:5\n")
    scenarios.move_clock(1m)
    expect subids("allocate cache 5") == printed("cache:115:5\n")
  })
}

test "each command sees the quarantine that a shrink opens" with scenarios {
  with_machine(() => {
    blocks = [reserved(span(100, 109)), leased("web", span(110, 169)), leased("db", span(170, 189))]
    write_pool(span(100, 199), week, blocks, next_number: 4)
    scenarios.write_file("stale", "web:110:60\ndb:170:20\n")
    expect subids("resize web 10 --expect 110-169") == printed("web:110:10\n")
    expect subids("allocate mail 50")
      == failed(4, "no gap is large enough, but quarantined space would make it fit")
    expect subids("allocate mail 51")
      == failed(3, "no gap is large enough, and quarantined space wouldn't make it fit")
    expect subids("reserve 169-175")
      == failed(1, "that overlaps 120-169, which is leased or in quarantine")
    expect subids("resize web 500 --expect 110-169") == holds_other("110-119")
    expect subids("withdraw web 120-169 4") == printed("120-169 5\n")
    expect subids("confirm web 120-169 4 --subuid stale")
      == failed(1, "that range's quarantine has another release number")
  })
}

test "with --expect, a late retry is refused and a prompt one changes nothing" with scenarios {
  with_machine(() => {
    expect subids("init 100-999 --wait 7d") == printed("")
    expect subids("allocate web 100") == printed("web:100:100\n")
    expect subids("resize web 200 --expect 100-199") == printed("web:100:200\n")
    expect subids("resize web 300 --expect 100-299") == printed("web:100:300\n")

    without_saving(() => {
      expect subids("resize web 200 --expect 100-199") == holds_other("100-399")
      expect subids("resize web 300 --expect 100-299") == printed("web:100:300\n")
      expect subids("resize web 300 --expect 101-399") == holds_other("100-399")
      expect subids("resize web 9000 --expect 100-299") == holds_other("100-399")
      expect subids("release web --expect 100-299") == holds_other("100-399")
    })

    release = "release web --expect 100-399"
    expect subids(release) == printed("100-399 1\n")
    expect subids(release) == failed(1, "that tenant holds no range")
    expect subids("allocate web 300") == printed("web:400:300\n")
    expect subids(release) == holds_other("400-699")
  })
}

test "a listing shows every kind of range" with scenarios {
  with_pool(() => {
    expect subids("reserve 190-250") == printed("")
    ends = saved_release_time(block: 2) + 1h
    expect subids("list").stdout.lines() == [
      "100-109 10 reserved",
      "110-129 20 leased db",
      "130-159 30 quarantined web unconfirmed wait-ends={ends} release=1",
      "160-189 30 free",
      "190-250 61 reserved",
    ]
    expect subids("confirm web 130-159 1") == printed("")
    expect subids("list").stdout
      .contains("130-159 30 quarantined web confirmed wait-ends={ends} release=1\n")
  })
}

test "a refused command says why, and leaves the file as it was" with scenarios {
  (command, expected) = each(
    (
      "allocate mail 70",
      failed(4, "no gap is large enough, but quarantined space would make it fit"),
    ),
    (
      "allocate mail 71",
      failed(3, "no gap is large enough, and quarantined space wouldn't make it fit"),
    ),
    ("allocate db 1", failed(1, "that tenant already holds 110-129")),
    ("reserve 159-170", failed(1, "that overlaps 130-159, which is leased or in quarantine")),
    (
      "resize db 21",
      failed(1, "there's room for at most 20, but quarantined space would make it fit"),
    ),
    ("resize db 91", no_room_above(20)),
    ("resize web 30", failed(1, "that tenant holds no range")),
    ("release web", failed(1, "that tenant holds no range")),
    ("export web", failed(1, "that tenant holds no range")),
    (
      "confirm db 110-129 1",
      failed(1, "that tenant doesn't have exactly that range in quarantine"),
    ),
    ("confirm web 130-159 0", failed(1, "that range's quarantine has another release number")),
    (
      "withdraw db 130-159 1",
      failed(1, "that tenant doesn't have exactly that range in quarantine"),
    ),
    ("withdraw web 130-159 2", failed(1, "that range's quarantine has another release number")),
    ("init 1-9 --wait 1h", failed(5, `"pool.json": it already exists`)),
  )
  with_pool(() => {
    without_saving(() => { expect subids(command) == expected })
  })
}

// Runs a scene on a pool in which #top holds 65,536 IDs, near the highest that there are.
fn with_comment_name(scene: fn()) {
  with_machine(() => {
    write_pool(span(4_294_900_000, 4_294_967_294), week, [
      leased("#top", span(4_294_900_000, 4_294_965_535)),
    ])
    scene()
  })
}

test "a name that already begins with # works with every command but allocate" with scenarios {
  with_comment_name(() => {
    expect subids("allocate '#top' 10").exit_code == 2
    expect subids("resize '#top' 4294967295") == no_room_above(67295)
    expect subids("resize '#top' 65536") == printed("#top:4294900000:65536\n")
    expect subids("export '#top'") == printed("#top:4294900000:65536\n")
    expect subids("release '#top'") == printed("4294900000-4294965535 1\n")
    expect subids("withdraw '#top' 4294900000-4294965535 1") == printed("4294900000-4294965535 2\n")
    expect subids("confirm '#top' 4294900000-4294965535 2") == printed("")
  })
}

test "a lease whose name begins with # is always missing" with scenarios {
  with_comment_name(() => {
    scenarios.write_file("subuid", subids("export").stdout)
    expect subids("check subuid") == differs(["missing #top:4294900000:65536"])
  })
}

test "an existing pool may give out ID 0" with scenarios {
  with_machine(() => {
    write_pool(span(0, 9), 0s, [])
    expect subids("allocate web 2") == printed("web:0:2\n")
  })
}
