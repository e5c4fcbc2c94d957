// Runs generated requests through the command, and compares each answer with the slow model's.

import server/scenarios { CommandResult }
import ../helpers { as_lines }
import ../main { differs, failed, holds_other, host_time, printed, subids, with_machine }
import ../model { Answer, Model, Offset, Request, Step }
import ../pools { Refusal }

// What a step passes as --expect or --subuid, if its command has that option.
data Conditions { offsets: (Offset, Offset)?, listed: List<model.SmallEntry>? }

type Steps = List<(Step, Conditions)> where it.size <= 12

test "the command agrees with a record of every ID" (steps: Steps) with scenarios {
  with_machine(() => {
    expect subids("init 2-13 --wait 2h") == printed("")
    var expected = Model.new(host_time())
    opening = model.opening.map(step => (step, Conditions { offsets: none, listed: none }))
    for (step, given) in opening + steps {
      if step is :wait(hours) { scenarios.move_clock(hours * 1h) }
      for request in expected.begin(step) {
        if request is :import(entries) {
          scenarios.write_file("subuid", as_lines(entries.map(model.subuid_line)))
          lines = expected.differences(entries)
          expect subids("check subuid")
            == if lines.is_empty() { printed("") } else { differs(lines) }
          expect subids("export") == printed(as_lines(expected.leases().map(model.subuid_line)))
        }

        (option, refusal) = prepare_option(expected, request, given)
        expect subids("{arguments_for(request)} {option}")
          == (refusal else result_for(request, expected.answer(request)))
      }

      listed = subids("list")
      expect listed.exit_code == 0 and to_the_hour(listed.stdout) == to_the_hour(expected.listing())
    }
  })
}

// Returns the request's option, and the refusal that the model says it causes, if any.
fn prepare_option(expected: Model, request: Request, given: Conditions) -> (Text, CommandResult?) {
  if request is :resize(name, _) | :release(name) and given.offsets is some(offsets) {
    range = expected.near_lease(name, offsets)
    count: Int? = if request is :resize(_, wanted) { wanted } else { none }
    held = expected.unexpected_lease(name, count, range)
    return ("--expect {range}", held.map(lease => holds_other("{lease}")))
  }

  if request is :confirm(_, _, _) and given.listed is some(listed) {
    entries = listed.map(model.entry_for)
    scenarios.write_file("subuid", as_lines(entries.map(model.subuid_line)))
    refusal = expected.entry_in_the_way(request, entries)
      .map(at => failed(1, "line {at + 1}: {entries[at]} still has IDs in that range"))
    return ("--subuid subuid", refusal)
  }

  ("", none)
}

fn arguments_for(request: Request) -> Text {
  match request {
    :reserve(range) => "reserve {range.first}-{range.last}"
    :allocate(name, count) => "allocate {name} {count}"
    :resize(name, count) => "resize {name} {count}"
    :release(name) => "release {name}"
    :confirm(name, range, number) => "confirm {name} {range.first}-{range.last} {number}"
    :withdraw(name, range, number) => "withdraw {name} {range.first}-{range.last} {number}"
    :import(_) => "import subuid"
  }
}

fn result_for(request: Request, answer: Answer) -> CommandResult {
  match answer {
    :done => printed("")
    :range(range) | :shrunk(range, _, _) => {
      (:allocate(name, count) | :resize(name, count)) =
        request else panic("only an allocation or a resize is answered with a range")
      printed("{name}:{range.first}:{count}\n")
    }
    :numbered(range, number) => printed("{range.first}-{range.last} {number}\n")
    :imported(counts) =>
      printed("added={counts.added} present={counts.present} ignored={counts.ignored}\n")
    :refused(:conflict(finding)) => {
      :import(entries) = request else panic("only an import has a conflict")
      at = entries.find(finding.entry) else panic("a conflict is one of the entries")
      failed(1, "line {at + 1}: {Refusal.conflict(finding)}")
    }
    :refused(:no_room) => failed(3, "{Refusal.no_room}")
    :refused(:room_is_quarantined) => failed(4, "{Refusal.room_is_quarantined}")
    :refused(refusal) => failed(1, "{refusal}")
  }
}

// Each command takes a few milliseconds, and the model's clock only counts the waits.
fn to_the_hour(listing: Str) -> List<List<Str>> {
  listing.lines().map(line => line.split(' ').map(word => word.cut(':').0))
}
