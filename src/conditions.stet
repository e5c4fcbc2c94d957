// What the command's options ask of a change, beyond the library's own rules.

import ./command_refusal { CommandRefusal }
import ./ids { Count, Range }
import ./subuid_file { Line }

// Fails at the first line that gives anyone an ID in the range.
pub fn check_unlisted(range: Range, lines: [Line]) fails CommandRefusal {
  if lines.first_where(line => line.entry.range.overlaps(range)) is some(line) {
    fail :still_listed(line)
  }
}

// A tenant that holds nothing is left for the library to refuse.
pub fn check_expected(held: Range?, expected: Range?) fails CommandRefusal {
  if held is some(lease) and expected is some(range) and lease != range { fail :holds_other(lease) }
}

// Whether the lease is already what a resize of the expected range would make it.
pub fn is_resized_already(held: Range?, expected: Range?, count: Count) -> Bool {
  held is some(lease) and lease.first == expected?.first and lease.size() == count
}
