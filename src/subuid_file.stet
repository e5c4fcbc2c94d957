// Reads a host's subuid file, which has a line NAME:FIRST:COUNT for each range.

import io
import ./ids { Count, Id, Range }
import ./pools { Entry, Tenant }

// Lines are counted from 1, including those that are skipped.
pub data Line { number: Int, entry: Entry }

pub type BadFile = unreadable(io.Error) | malformed(line_number: Int)

pub BadFile is Shown {
  fn text(self) -> Text {
    match self {
      :unreadable(error) => "{error}"
      :malformed(line_number) => "line {line_number} isn't a valid NAME:FIRST:COUNT"
    }
  }
}

// Returns the lines that are entries, or fails at the first one that's malformed.
pub fn read(path: Path) -> List<Line> fails BadFile {
  contents = io.read(path) catch error { fail :unreadable(error) }
  parse(contents)
}

pub fn entries(lines: [Line]) -> List<Entry> { lines.map(line => line.entry) }

fn parse(contents: [u8]) -> List<Line> fails BadFile {
  var lines = List<Line>()
  for at, text in contents.split('\n').list() {
    if text.is_empty() or text.starts_with("#") { continue }
    entry = parse_entry(text) else fail :malformed(at + 1)
    lines.push(Line { number: at + 1, entry })
  }

  lines
}

fn parse_entry(text: [u8]) -> Entry? {
  (name, some(numbers)) = text.cut(':') else return none
  (first_digits, some(count_digits)) = numbers.cut(':') else return none
  tenant = try Tenant.of(try name.utf8())
  first = try Id.of(try parse_number(first_digits))
  count = try Count.of(try parse_number(count_digits))
  Entry { tenant, range: Range { first, last: try Id.of(first + count - 1) } }
}

// Other tools read a number with a leading zero as octal, so it would mean other IDs to them.
fn parse_number(digits: [u8]) -> Int? {
  if digits.size > 1 and digits[0] == '0' { return none }
  digits.parse_digits(10)
}
