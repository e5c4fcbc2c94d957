// The one list of commands that the other tests in this folder go through.

import server/scenarios { run_command }
import ../main { with_machine }

// What a command does to its state file. One that quarantines IDs saves the time, so no two runs of
// it leave the same file.
pub type Effect = reads | creates | changes | quarantines

// A sample of each command, for the tests that try them all, so a new command needs a row here.
// Each can be run in `with_pool`, where allocate, reserve and import all want the IDs 165-169.
pub table Sample | effect: Effect | arguments: Str {
  init           | :creates       | "init 1-9 --wait=1h"
  reserve        | :changes       | "reserve 165-169"
  allocate       | :changes       | "allocate mail 30"
  resize         | :quarantines   | "resize db 5"
  release        | :quarantines   | "release db"
  confirm        | :changes       | "confirm web 130-159 1"
  withdraw       | :changes       | "withdraw web 130-159 1"
  list           | :reads         | "list"
  import         | :changes       | "import subuid"
  check          | :reads         | "check subuid"
  export         | :reads         | "export db"
}

pub fn Sample.with_effects(effects: [Effect]) -> List<Sample> {
  Sample.all.filter(sample => effects.has(sample.effect))
}

pub fn Sample.state(self) -> Str {
  if @effect is :creates { "new.json" } else { "pool.json" }
}

pub fn Sample.command_line(self) -> Text { "--state {@state()} {@arguments}" }

test "every command that --help lists has a sample" with scenarios {
  with_machine(() => {
    rows = run_command("--help").stdout.lines().filter(line => line.starts_with("  "))
    names = rows.map(row => row.trim().cut(' ').0).filter(name => not name.starts_with("-"))
    expect names == Sample.all.map(sample => sample.name)
  })
}
