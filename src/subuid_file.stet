// Reads a host's subuid file, which has a line NAME:FIRST:COUNT for each range.

import io
import ./ids { Count, Id, Range }
import ./pools { Entry, Tenant }

// Lines are counted from 1, including those that are skipped.
pub data Line { number: Int, entry: Entry }

pub type BadFile = unreadable(io.Error) | malformed(line_number: Int) | cut_short(line_number: Int)

pub BadFile is Shown {
  fn text(self) -> Text {
    match self {
      :unreadable(error) => "{error}"
      :malformed(line_number) => "line {line_number} isn't a valid NAME:FIRST:COUNT"
      :cut_short(line_number) => "line {line_number} may be cut short: the final newline is missing"
    }
  }
}

// Returns the lines that are entries, or fails at the first one that's malformed.
pub fn read(path: Path) -> List<Line> fails BadFile {
  claim never uses files except [files.read]
  claim if succeeds {
    last io.read(path) returned contents and result == parse(contents)
  }

  // A file that ends in the middle of a line is never accepted.
  claim if succeeds {
    last io.read(path) returned contents and (contents.is_empty() or contents.last() == '\n')
  }

  contents = io.read(path) catch error { fail :unreadable(error) }
  parse(contents)
}

pub fn entries(lines: [Line]) -> List<Entry> {
  claim result.size == lines.size and every at, line in lines { result[at] == line.entry }

  lines.map(line => line.entry)
}

fn parse(contents: [u8]) -> List<Line> fails BadFile {
  spec texts = contents.split('\n').list()

  // No line is dropped or made up.
  claim if succeeds { has_entries_of(result, texts) }

  parts = contents.split('\n').list()
  var lines = List<Line>()
  for at, text in parts {
    // The final newline is tested here, and not before the loop, so that an earlier bad line is
    // named first. If it's there, the last part is empty.
    if at == parts.size - 1 and not text.is_empty() { fail :cut_short(at + 1) }
    if text.is_empty() or text.starts_with("#") { continue }
    entry = parse_entry(text) else fail :malformed(at + 1)
    lines.push(Line { number: at + 1, entry })
  }

  lines
}

fn parse_entry(text: [u8]) -> Entry? {
  (name, some(numbers)) = text.cut(':') else return none
  (first_digits, some(count_digits)) = numbers.cut(':') else return none
  tenant = try Tenant.of(try name.utf8())
  first = try Id.of(try parse_number(first_digits))
  count = try Count.of(try parse_number(count_digits))
  Entry { tenant, range: Range { first, last: try Id.of(first + count - 1) } }
}

// Other tools read a number with a leading zero as octal, so it would mean other IDs to them.
fn parse_number(digits: [u8]) -> Int? {
  if digits.size > 1 and digits[0] == '0' { return none }
  digits.parse_digits(10)
}

spec fn has_entries_of(lines: [Line], texts: [[u8]]) -> Bool {
  (every line in lines {
    1 <= line.number <= texts.size
      and not is_skipped(texts[line.number - 1])
      and parse_entry(texts[line.number - 1]) == line.entry
  })
    and every at in 0..texts.size {
      is_skipped(texts[at]) or any line in lines { line.number == at + 1 }
    }
}

spec fn is_skipped(text: [u8]) -> Bool { text.size == 0 or text[0] == '#' }
