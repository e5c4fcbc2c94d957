// Kills, power losses and a failing disk.

import file_details
import io
import sim
import server/scenarios { run_command }
import ../main { failed, max_operations, printed, subids, with_machine, with_pool }
import ./samples { Sample }

// Runs a command, and kills it if it gets as far as this file operation.
fn kill_at(operation: Int, command: Str) {
  (_, killed) = sim.pause_at_file_operation(
    operation,
    1m,
    () => run_command(command),
    caller => sim.kill(caller),
  )
  if operation == max_operations { expect killed is none }  // So no operation was left out.
}

test "what's reported after a crash survives a power loss" with scenarios {
  operation = each(1..=max_operations)
  state = each("pool.json", "elsewhere/link.json")

  // The allocation and the release are refused, and name any range of mail's.
  report =
    each("list", "allocate mail 41", "release mail --expect 1-1", "export mail", "check subuid")
  with_pool(() => {
    scenarios.main_host().run_function(() => {
      io.make_folders("elsewhere")
      file_details.make_symlink("../pool.json", "elsewhere/link.json")
      io.sync("elsewhere")
    })

    kill_at(operation, "--state pool.json allocate mail 5")
    reported = run_command("--state {state} {report}")
    expect reported.exit_code != 5
    scenarios.power_loss()
    expect subids(report) == reported
  })
}

test "a conflict that's reported after a crash survives a power loss" with scenarios {
  operation = each(1..=max_operations)
  with_pool(() => {
    kill_at(operation, "--state pool.json allocate mail 5")
    reported = subids("import subuid")
    scenarios.power_loss()
    expect subids("import subuid")
      == if reported.exit_code == 0 { printed("added=0 present=3 ignored=0\n") } else { reported }
  })
}

test "a pool that a second init finds survives a power loss" with scenarios {
  operation = each(1..=max_operations)
  with_machine(() => {
    kill_at(operation, "--state pool.json init 1-9 --wait 1h")
    expect [printed(""), failed(5, `"pool.json": it already exists`)].has(
      subids("init 1-9 --wait 1h")
    )
    scenarios.power_loss()
    expect subids("list") == printed("1-9 9 free\n")
  })
}

test "a power loss never undoes the file that a command found or left" with scenarios {
  set_time_limit(120s)
  operation = each(1..=max_operations)
  sample = each(Sample.with_effects([:creates, :changes, :quarantines]))
  (state, killed) = (sample.state(), sample.arguments)

  // Depending on where the kill came, the repeat is a change, a refusal or a save of the same
  // bytes.
  next = each(killed, "list")
  with_pool(() => {
    kill_at(operation, "--state {state} {killed}")
    _ = run_command("--state {state} {next}")
    contents = scenarios.read_file(state)
    scenarios.power_loss()
    expect scenarios.read_file(state) == contents
  })
}

// This compares files, so each command that quarantines IDs has a test of its own below.
test "a crash or a failing disk leaves the old state or the new one" with scenarios {
  sample = each(Sample.with_effects([:creates, :changes]))
  with_pool(() => scenarios.check_all_or_nothing(sample.command_line()))
}

test "a crash or a failing disk leaves a lease at its old size or its new one" with scenarios {
  with_pool(() => {
    expect subids("allocate mail 5") == printed("mail:160:5\n")
    scenarios.check_all_or_nothing("--state pool.json resize mail 10")
  })
}

test "a crash or a failing disk never frees the IDs that a shrink gives up" with scenarios {
  // This is always refused. Its reason says how many IDs db holds, and that the next isn't free.
  probe = "--state pool.json resize db 21"
  with_pool(
    () => scenarios.check_all_or_nothing(
      Sample.resize.command_line(),
      reads: [probe],
      ignored_files: ["pool.json"],
    )
  )
}

test "a crash or a failing disk leaves a range either leased or quarantined" with scenarios {
  // This is always refused. Its reason says whether db's range is in quarantine yet.
  probe = "--state pool.json allocate mail 90"
  with_pool(
    () => scenarios.check_all_or_nothing(
      Sample.release.command_line(),
      reads: [probe],
      ignored_files: ["pool.json"],
    )
  )
}
