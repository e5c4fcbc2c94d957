// Helpers that run the real main on a simulated machine. The tests that use them are in
// end_to_end/.

import json
import server/scenarios { CommandResult, run_command }
import ./helpers { as_lines }
import ./ids { Range }
import ./pools { Block, Pool, Quarantine, ReleaseNumber, Tenant, WaitingPeriod }
import ./state_file

// A command has fewer file operations than this.
pub const max_operations = 30

pub fn subids(arguments: Str) -> CommandResult { run_command("--state pool.json {arguments}") }

pub fn printed(stdout: Str) -> CommandResult { CommandResult { stdout } }

pub fn failed(exit_code: u8, message: Str) -> CommandResult {
  CommandResult { exit_code, stderr: "subids: {message}\n" }
}

pub fn differs(lines: [Text]) -> CommandResult {
  CommandResult { exit_code: 7, stdout: as_lines(lines) }
}

pub fn holds_other(range: Str) -> CommandResult {
  failed(1, "that tenant holds {range}, which isn't the expected range")
}

pub fn host_time() -> Moment { scenarios.main_host().run_function(() => Clock.now()) }

pub fn saved_release_time(block: Int) -> Moment {
  saved = json.parse(scenarios.read_file("pool.json") else panic("there's no state file"))
  saved.at("blocks").item(block).at("status").at("quarantined").at("released_at").decode<Moment>()
}

// Runs a scene, and expects it to leave the state file exactly as it was.
pub fn without_saving(scene: fn()) {
  before = scenarios.read_file("pool.json")
  scene()
  expect scenarios.read_file("pool.json") == before
}

// Runs a scene on a machine that has no state file yet.
pub fn with_machine(scene: fn()) { scenarios.run(main, autostart: false, scene) }

// Runs a scene on a pool of 100-199, in which 100-109 is reserved, db holds 110-129, and web has
// just released 130-159. The file `subuid` has db's lease and two new entries.
pub fn with_pool(scene: fn()) {
  with_machine(() => {
    scenarios.write_file("subuid", "ann:190:5\ndb:110:20\nmail:165:5\n")
    expect subids("init 100-199 --wait 1h --reserve 100-109") == printed("")
    expect subids("allocate db 20") == printed("db:110:20\n")
    expect subids("allocate web 30") == printed("web:130:30\n")
    expect subids("release web") == printed("130-159 1\n")
    scene()
  })
}

pub const week = 7 * 24h

// A wait that began at the first of these is over in every test, and at the second, in none.
pub const long_ago = Moment.from_seconds(1_577_836_800)   // 2020-01-01
pub const far_ahead = Moment.from_seconds(4_102_444_800)  // 2100-01-01

// Writes a state file with these blocks. It's on one line, which a save never is, so that
// `without_saving` notices even a save of the same pool.
pub fn write_pool(
  bounds: Range,
  wait: WaitingPeriod,
  blocks: [Block],
  next_number: ReleaseNumber = 1,
) {
  pool = Pool.restore(bounds, wait, blocks, next_number) else panic("the pool breaks a rule")
  scenarios.write_file("pool.json", state_file.contents_for(pool).replace("\n", ""))
}

pub fn reserved(range: Range) -> Block { Block { range, status: :reserved } }

pub fn leased(tenant: Tenant, range: Range) -> Block { Block { range, status: :leased(tenant) } }

pub fn quarantined(
  tenant: Tenant,
  range: Range,
  number: ReleaseNumber,
  released_at: Moment,
  is_confirmed: Bool,
) -> Block {
  Block { range, status: :quarantined(Quarantine { tenant, released_at, is_confirmed, number }) }
}
