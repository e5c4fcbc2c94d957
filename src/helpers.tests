// Helpers that several modules' tests share.

import ./ids { Id, Range }

pub fn span(first: Id, last: Id) -> Range { Range { first, last } }

pub fn as_lines(lines: [Text]) -> Text { lines.map(line => "{line}\n").join("") }
