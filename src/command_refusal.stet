// Every way in which a command can be refused. Nothing is saved after any of them.

import ./ids { Range }
import ./pools { Refusal }
import ./subuid_file { Line }

// The command's own reasons aren't added to Refusal, whose cases the library's callers match on.
pub type CommandRefusal =
  | library(Refusal)  // The library refused the request.
  | at_line(line_number: Int, Refusal)  // It refused an import, for the entry on this line.
  | still_listed(Line)  // With --subuid, this line has an ID that's being confirmed.
  | holds_other(Range)  // With --expect, the tenant holds this range, and another was expected.

pub CommandRefusal is Shown {
  fn text(self) -> Text {
    match self {
      :library(refusal) => "{refusal}"
      :at_line(line_number, refusal) => "line {line_number}: {refusal}"
      :still_listed(line) => "line {line.number}: {line.entry} still has IDs in that range"
      :holds_other(range) => "that tenant holds {range}, which isn't the expected range"
    }
  }
}
