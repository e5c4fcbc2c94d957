// What the command's options ask of a change, beyond the library's own rules.

import ./ids { Count, Range }
import ./subuid_file { Line }

// This is apart from Refusal, whose cases the library's callers match on.
pub type Unmet =
  | still_listed(Line)  // This line of the subuid file has an ID that's being confirmed.
  | holds_other(Range)  // The tenant holds this range, and another was expected.

pub Unmet is Shown {
  fn text(self) -> Text {
    match self {
      :still_listed(line) => "line {line.number}: {line.entry} still has IDs in that range"
      :holds_other(range) => "that tenant holds {range}, which isn't the expected range"
    }
  }
}

// Fails at the first line that gives anyone an ID in the range.
pub fn check_unlisted(range: Range, lines: [Line]) fails Unmet {
  if lines.first_where(line => line.entry.range.overlaps(range)) is some(line) {
    fail :still_listed(line)
  }
}

// A tenant that holds nothing is left for the library to refuse.
pub fn check_expected(held: Range?, expected: Range?) fails Unmet {
  if held is some(lease) and expected is some(range) and lease != range { fail :holds_other(lease) }
}

// Whether the lease is already what a resize of the expected range would make it.
pub fn is_resized_already(held: Range?, expected: Range?, count: Count) -> Bool {
  held is some(lease) and lease.first == expected?.first and lease.size() == count
}
