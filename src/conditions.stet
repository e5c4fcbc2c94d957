// What the command's options ask of a change, beyond the library's own rules.

import ./ids { Range }
import ./subuid_file { Line }

// This is apart from Refusal, whose cases the library's callers match on.
pub type Unmet =
  | still_listed(Line)  // This line of the subuid file has an ID that's being confirmed.

pub Unmet is Shown {
  fn text(self) -> Text {
    match self {
      :still_listed(line) => "line {line.number}: {line.entry} still has IDs in that range"
    }
  }
}

// Fails at the first line that gives anyone an ID in the range.
pub fn check_unlisted(range: Range, lines: [Line]) fails Unmet {
  if lines.first_where(line => line.entry.range.overlaps(range)) is some(line) {
    fail :still_listed(line)
  }
}
