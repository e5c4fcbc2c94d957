// Examples of a state file that's old, missing, damaged or linked, and of output that's lost.

import file_details
import io
import server/scenarios { run_command }
import ../main { differs, failed, printed, subids, with_machine, with_pool }
import ./samples { Sample }

test "a state file from before releases were numbered has number 0 for each" with scenarios {
  old_file = """
    \{"bounds": "100000-299999", "waiting_seconds": 604800, "blocks": [
      \{"range": "100000-165535", "status": \{"quarantined":
        \{"tenant": "db", "released_at": "2100-01-01T00:00:00.000Z", "is_confirmed": true}}},
      \{"range": "165536-231071", "status": \{"quarantined":
        \{"tenant": "web", "released_at": "2100-01-01T00:00:00.000Z", "is_confirmed": true}}}
    ]}
    """
  with_machine(() => {
    scenarios.write_file("pool.json", old_file)
    expect subids("withdraw db 100000-165535 0") == printed("100000-165535 1\n")
    expect subids("list").stdout.lines() == [
      "100000-165535 65536 quarantined db unconfirmed wait-ends=2100-01-08T00:00:00.000Z release=1",
      "165536-231071 65536 quarantined web confirmed wait-ends=2100-01-08T00:00:00.000Z release=0",
      "231072-299999 68928 free",
    ]
    expect subids("confirm db 100000-165535 0").exit_code == 1
    expect subids("confirm web 165536-231071 0") == printed("")
  })
}

test "a missing or damaged state file stops every command" with scenarios {
  usual = Sample.with_effects([:reads, :changes, :quarantines]).map(sample => sample.arguments)
  command = each(usual + ["export", "confirm web 130-159 1 --subuid subuid"])
  with_machine(() => {
    scenarios.write_file("subuid", "web:1:2\n")
    expect subids(command) == failed(5, `"pool.json": no such file or folder`)
    expect scenarios.read_file("pool.json") is none

    scenarios.write_file("pool.json", "")
    outcome = subids(command)
    expect outcome.exit_code == 5 and outcome.stderr.contains("the state file is damaged")
    expect scenarios.read_file("pool.json") == ""
  })
}

test "a state file whose leases overlap is damaged" with scenarios {
  damaged = """
    \{"bounds": "100-199", "waiting_seconds": 604800, "next_number": 1, "blocks": [
      \{"range": "110-169", "status": \{"leased": "web"}},
      \{"range": "169-189", "status": \{"leased": "db"}}
    ]}
    """
  with_machine(() => {
    scenarios.write_file("pool.json", damaged)
    expect subids("allocate mail 5") == failed(
      5,
      "the state file is damaged: its ranges overlap, are out of order, leave the pool or repeat a "
        + "tenant, or its next release number is too low",
    )
  })
}

test "a state file with two hard links isn't changed until one is removed" with scenarios {
  name = each("pool.json", "hard.json", "symbolic.json")
  change = each(Sample.with_effects([:changes, :quarantines])).arguments
  with_pool(() => {
    listed = subids("list")
    scenarios.main_host().run_function(() => {
      file_details.make_hard_link("pool.json", "hard.json")
      file_details.make_symlink("pool.json", "symbolic.json")
    })

    expect run_command("--state {name} {change}") == failed(
      5,
      "the state file has another hard link, so a change would split it into two pools",
    )
    expect run_command("--state {name} list") == listed
    expect run_command("--state {name} export") == printed("db:110:20\n")
    expect run_command("--state {name} check subuid")
      == differs(["new ann:190:5", "new mail:165:5"])

    scenarios.main_host().run_function(() => io.remove("hard.json"))
    expect run_command("--state symbolic.json {change}").exit_code == 0
    expect subids("list") != listed
  })
}

test "a lease whose output is lost is still saved" with scenarios {
  with_pool(() => {
    process = scenarios.start_command("--state pool.json allocate mail 5")
    process.close_output()
    expect process.wait_for_exit(1m) == 6
    expect subids("list").stdout.contains("160-164 5 leased mail\n")
  })
}
