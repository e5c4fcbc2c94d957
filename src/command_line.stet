// The command line's grammar. The comments on Options, on Command's cases and on the options are
// what `--help` prints.

import cli
import io
import ./ids { Count, Range }
import ./pools { ReleaseNumber, Tenant, WaitingPeriod }

// Allocates ranges of subordinate user IDs, and quarantines the ones that are released.
pub data Options {
  state: cli.File,  // the file that keeps the pool between runs
  command: Command,
}
  where not leaves_root_free(command),
    "the pool includes ID 0, which is root's, so reserve it or begin it higher"

pub type Command =
  | init(pool: Range, Init)                    // create a pool of the IDs FIRST-LAST
  | reserve(range: Range)                      // keep the IDs FIRST-LAST from ever being allocated
  | allocate(tenant: NewTenant, count: Count)  // lease a range, and print it as TENANT:FIRST:COUNT
  // grow a lease in place, or quarantine its highest IDs
  | resize(tenant: Tenant, count: Count, Expect)
  | release(tenant: Tenant, Expect)  // quarantine a tenant's range, and print FIRST-LAST NUMBER
  // say that a release's files are gone
  | confirm(tenant: Tenant, range: Range, number: Number, Confirm)
  | withdraw(tenant: Tenant, range: Range, number: Number)  // undo that, and print a new number
  | list  // print every range, with its size and status
  | import(file: cli.File)  // lease the new entries of a subuid file, or none if any conflicts
  | check(file: cli.File)  // print where a subuid file differs from the pool
  | export(tenant: Tenant?)  // print every lease, or one tenant's, as TENANT:FIRST:COUNT

// Only `allocate` asks this of a name, since a pool may already have a tenant that breaks it.
type NewTenant = Tenant
  where not it.starts_with("#"), "can't begin with #, which starts a comment in a subuid file"

pub data Init {
  wait: WaitingPeriod,   // the least time that a released range stays in quarantine, such as 168h
  reserve: List<Range>,  // IDs that must never be allocated
}

pub data Expect {
  range: Range?,  // refuse if the tenant holds any other range
}

pub data Confirm {
  subuid: cli.File?,  // refuse if this subuid file gives anyone an ID in RANGE
}

// A release number as it's typed. One that's too large is still a whole number, so it's read as the
// largest Size, which no quarantine has, and is refused as any other wrong number is.
pub data Number { value: ReleaseNumber }

pub Number is Shown, FromText {
  misfit = "must be a whole number from 0 up"

  fn text(self) -> Text { "{@value}" }

  fn read(text: Str) -> Number? { Number { value: try text.parse_size_clamped() } }
}

pub fn leaves_root_free(command: Command) -> Bool {
  command is :init(pool, init) and pool.has(0) and not init.reserve.any(range => range.has(0))
}

pub Options is cli.Cli { state as "-s --state FILE", command as "COMMAND" }
pub Init is cli.Cli { wait as "--wait TIME", reserve as "--reserve FIRST-LAST" }
pub Expect is cli.Cli { range as "--expect FIRST-LAST" }
pub Confirm is cli.Cli { subuid as "--subuid FILE" }

// Fails if the command line is wrong or asks for help, and leaves it to `report_usage` to say so.
pub fn read() -> Options {
  cli.read<Options>("subids", reject_repeats: true, prints_help: false)
}

// Prints the help or the mistake, and returns the exit code. A -h after a command's name may be
// meant as a tenant, so it mustn't look like a success.
pub fn report_usage(stop: cli.Error) -> u8 {
  // Only the arguments tell `COMMAND -h` from `help COMMAND`.
  has_help_flag = Env.args().any(argument => argument == "-h" or argument == "--help")
  if stop.reason is :help and stop.command != "" and has_help_flag {
    for line in stop.help { io.print_error("{line}") }
    return 2
  }

  cli.report(stop)
}
