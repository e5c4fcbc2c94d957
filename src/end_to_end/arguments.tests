// What the command line accepts and refuses, and how it answers a request for help.

import server/scenarios { CommandResult, run_command }
import ../main { failed, printed, subids, with_machine, with_pool, without_saving }
import ./samples { Sample }

test "a wrong command line exits with 2" with scenarios {
  command = each(
    "",
    "allocate mail 0",
    "allocate mail 4294967296",
    "allocate a:b 1",
    "allocate '' 1",
    "resize db",
    "resize db 0",
    "resize db 4294967296",
    "resize a:b 1",
    "resize db 5 --expect 129-110",
    "release db --expect",
    "release db --expect ''",
    "reserve 5-4",
    "reserve 0-4294967295",
    "confirm web",
    "confirm web 130-159 1 --subuid",
    "confirm web 130-159 1 --subuid ''",
    "import",
    "check",
    "export a:b",
    "export ''",
    "export db web",
    "init 1-9",
    "init 1-9 --wait=-1s",
  )
  with_pool(() => { expect subids(command).exit_code == 2 })
}

test "an option that's given twice exits with 2, and no file is made or changed" with scenarios {
  (option, arguments) = each(
    ("--wait", "-s new.json init 100000-999999 --wait 7d --wait 0s"),
    ("--wait", "-s new.json init --wait=7d 100000-999999 --wait 7d"),
    ("--state", "-s pool.json -s new.json init 1-9 --wait 7d"),
    ("--state", "-s new.json --state=pool.json release db"),
    ("--state", "-s new.json release db -s pool.json"),
    ("--state", "release db -spool.json -spool.json"),
    ("--subuid", "-s pool.json confirm web 130-159 1 --subuid subuid --subuid subuid"),
    ("--expect", "-s pool.json resize db 5 --expect 110-119 --expect 110-129"),
    ("--expect", "-s pool.json release --expect=110-129 db --expect 110-129"),
  )
  with_pool(() => {
    without_saving(() => {
      expect run_command(arguments) == failed(2, "{option} was given twice (see --help)")
    })

    expect scenarios.read_file("new.json") is none
  })
}

test "a request for a tenant named -h exits with 0 only if it's carried out" with scenarios {
  with_pool(() => {
    expect subids("allocate -h 1").exit_code == 2
    expect subids("allocate -- -h 1") == printed("-h:160:1\n")
    expect subids("release -h").exit_code == 2
    expect subids("release -- -h") == printed("160-160 2\n")
  })
}

test "-h or --help anywhere after a command's name prints its usage as an error" with scenarios {
  words = each(Sample.all).arguments.words().list()
  with_pool(() => {
    without_saving(() => {
      usage = subids("help {words[0]}").stdout
      expect usage.starts_with("usage: subids {words[0]} ")
      for at in 1..=words.size {
        for flag in ["-h", "--help"] {
          expect subids("{words[..at].join(" ")} {flag} {words[at..].join(" ")}")
            == CommandResult { exit_code: 2, stderr: usage }
        }
      }
    })
  })
}

test "help that's asked for before a command's name is printed, with exit 0" with scenarios {
  arguments = each("--help", "-h", "-s pool.json --help release", "help", "help release")
  with_machine(() => {
    outcome = run_command(arguments)
    expect outcome == printed(outcome.stdout) and outcome.stdout.starts_with("usage: subids ")
  })
}

test "a release number that's missing, or isn't a whole number from 0 up, exits with 2"
    with scenarios {
  (command, number) = (each("confirm", "withdraw"), each("", "-1", "1.0", "one", "''"))
  with_pool(() => {
    expect subids("{command} web 130-159 {number}").exit_code == 2
  })
}

test "a number that's too large for any release is a wrong number" with scenarios {
  // These are 2^56 + 1 and 2^64 + 1, which would be web's number if they wrapped.
  (command, number) =
    (each("confirm", "withdraw"), each("72057594037927937", "18446744073709551617"))
  with_pool(() => {
    expect subids("{command} web 130-159 {number}")
      == failed(1, "that range's quarantine has another release number")
  })
}

test "allocate refuses a name that begins with #" with scenarios {
  with_pool(() => {
    without_saving(() => {
      expect subids("allocate '{each("#web", "#")}' 10") == failed(
        2,
        "TENANT: can't begin with #, which starts a comment in a subuid file (see --help)",
      )
    })

    expect subids("allocate 'web#1' 10") == printed("web#1:160:10\n")
  })
}

test "init refuses a pool that would give out ID 0, and makes no file" with scenarios {
  arguments = each("0-299999", "0-0", "0-299999 --reserve 1-99999")
  with_machine(() => {
    expect subids("init {arguments} --wait 7d") == failed(
      2,
      "the pool includes ID 0, which is root's, so reserve it or begin it higher (see --help)",
    )
    expect scenarios.read_file("pool.json") is none
  })
}

test "a pool may include ID 0 if any reservation does" with scenarios {
  with_machine(() => {
    expect subids("init 0-9 --wait 7d --reserve 5-6 --reserve 0-0 --reserve 8-9") == printed("")
    expect subids("allocate web 2") == printed("web:1:2\n")
  })
}

test "a waiting period may be given in days, with several reservations" with scenarios {
  with_machine(() => {
    expect subids("init 0-9 --wait 7d --reserve 8-20 --reserve 0-1") == printed("")
    expect subids("list") == printed("0-1 2 reserved\n2-7 6 free\n8-20 13 reserved\n")
    expect subids("allocate web 6") == printed("web:2:6\n")
    expect subids("release web") == printed("2-7 1\n")
    expect subids("confirm web 2-7 1") == printed("")

    scenarios.move_clock(7 * 24h - 1s)
    expect subids("allocate db 1").exit_code == 4
    scenarios.move_clock(1s)
    expect subids("allocate db 1") == printed("db:2:1\n")
  })
}
