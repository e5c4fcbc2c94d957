// What the command's options ask of a change, beyond the library's own rules.

import ./command_refusal { CommandRefusal }
import ./ids { Count, Range }
import ./subuid_file { Line }

// Fails at the first line that gives anyone an ID in the range.
pub fn check_unlisted(range: Range, lines: [Line]) fails CommandRefusal {
  if lines.first_where(line => line.entry.range.overlaps(range)) is some(line) {
    fail :still_listed(line)
  }
}

// The rule for --expect: a tenant that holds any other range is refused. One that holds nothing is
// left for the library to refuse. A resize passes its `count`, and a release doesn't.
pub fn check_expected(held: Range?, expected: Range?, count: Count? = none) fails CommandRefusal {
  if held is some(lease) and expected is some(range) and lease != range {
    // A prompt retry finds the lease as its first try left it, and so changes nothing.
    is_retry = lease.first == range.first and lease.size() == count
    if not is_retry { fail :holds_other(lease) }
  }
}
