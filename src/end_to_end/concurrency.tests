// Commands that run at the same time.

import sim
import server/scenarios
import ../main { host_time, max_operations, printed, saved_release_time, subids, with_pool }
import ./samples { Sample }

test "a wait for the state file doesn't count toward a quarantine" with scenarios {
  with_pool(() => {
    var releases_that_waited = 0
    for operation in 1..=max_operations {
      expect subids("allocate tenant{operation} 1").exit_code == 0

      // Another command stalls for 5 s, which keeps the release waiting if it has the file by then.
      started = host_time()
      (_, finished) = sim.pause_at_file_operation(
        operation,
        5s,
        () => subids("reserve {200 + operation}-300"),
        _ => {
          expect subids("release tenant{operation}").exit_code == 0
          host_time()
        },
      )

      some(ended) = finished else break
      if ended - started >= 5s { releases_that_waited += 1 }
      expect ended - 1s < saved_release_time(block: 2 + operation) <= ended
    }

    expect releases_that_waited > 0
  })
}

// This compares files, so it leaves out the commands that quarantine IDs. test/concurrent.sh runs
// those, and the next two tests run a resize that grows.
test "two commands at once act as if one ran after the other" with scenarios {
  set_time_limit(120s)
  commands = Sample.with_effects([:creates, :changes]).map(sample => sample.command_line()) + [
    Sample.list.command_line(),
    "--state pool.json allocate cache 30",
    "--state new.json init 10-19 --wait 1h",
  ]
  (first, second) = (each(commands), each(commands))
  with_pool(() => scenarios.check_concurrent(first, second))
}

test "a lease that grows takes turns with a command that wants the same IDs" with scenarios {
  rival = each("resize mail 20", "allocate cache 5", "reserve 165-169")
  with_pool(() => {
    expect subids("allocate mail 5") == printed("mail:160:5\n")
    scenarios.check_concurrent("--state pool.json resize mail 20", "--state pool.json {rival}")
  })
}

test "two resizes that expect the same range take turns" with scenarios {
  resize = "--state pool.json resize --expect 160-164 mail"
  with_pool(() => {
    expect subids("allocate mail 5") == printed("mail:160:5\n")
    scenarios.check_concurrent("{resize} 20", "{resize} {each(10, 20)}")
  })
}
