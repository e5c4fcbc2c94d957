// Helpers that several modules' tests share.

import ./ids { Id, Range }

pub fn span(first: Id, last: Id) -> Range { Range { first, last } }
