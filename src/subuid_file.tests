import ./helpers { as_lines, span }

test "comments and empty lines are skipped, but counted" {
  ending = each("\n", "\n\n", "\n\n#\n")
  expect parse("# made by useradd\nroot:0:1\n\n#bob:5:5\ncafé:100000:65536{ending}") == [
    Line { number: 2, entry: Entry { tenant: "root", range: span(0, 0) } },
    Line { number: 5, entry: Entry { tenant: "café", range: span(100_000, 165_535) } },
  ]
}

test "a file may have no entries" { expect parse(each("", "\n", "# nothing\n")) == [] }

test "an entry may end at the last ID" {
  expect parse_entry("a:0:4294967295")?.range == span(0, ids.max_id)
  expect parse_entry("a:4294967294:1")?.range == span(ids.max_id, ids.max_id)
}

test "the first malformed line is named" {
  line = each(
    "a",
    "a:1",
    "a:1:",
    "a::1",
    ":1:1",
    "a:1:1:",
    "a:1:1:1",
    "a b:1:1",
    " a:1:1",
    "a:1:1 ",
    "a:1:1\r",
    "a:1:1 # why",
    " # why",
    " ",
    "\r",
    "a:01:1",
    "a:00:1",
    "a:1:01",
    "a:1:0",
    "a:+1:1",
    "a:-1:1",
    "a:0x10:1",
    "a:1_0:1",
    "a:4294967295:1",
    "a:4294967294:2",
    "a:0:4294967296",
    "a:2:9223372036854775807",
    "a:18446744073709551617:1",
  )
  expect parse("b:1:1\n\n{line}\n{each("c\n", "c", "")}") fails :malformed(3)
  expect parse("b:1:1\n\n{line}") fails :cut_short(3)
}

test "an entry has to be UTF-8, and a comment doesn't" {
  latin1: List<u8> = [0xe9]
  expect parse(concat(["# caf", latin1, "\ncaf", latin1, ":1:1\n"])) fails :malformed(2)
}

test "an entry reads back from its text" (entry: Entry) { expect parse_entry("{entry}") == entry }

type FewEntries = List<Entry> where it.size <= 4

test "wherever a file is cut, it's refused or gives whole entries" (whole: FewEntries) {
  contents = as_lines(whole.flat_map(entry => ["# {entry.tenant}", "{entry}"])).into_bytes()
  for size in 1..=contents.size {
    kept = contents[..size]
    whole_lines = kept.count(byte => byte == '\n')
    if kept.last() == '\n' {
      expect entries(parse(kept))
        == whole[..whole_lines / 2].filter(entry => not entry.tenant.starts_with("#"))
    } else {
      expect parse(kept) fails :cut_short(whole_lines + 1)
    }
  }
}
