// User IDs, and unbroken ranges of them.

// IDs have 32 bits, and the kernel keeps the highest value to mean "no ID".
pub const max_id = 4_294_967_294

pub type Id = Int where 0 <= it <= max_id
pub type Count = Int where 1 <= it <= max_id + 1

// The IDs from `first` to `last`, including both. A range is never empty.
pub data Range { first: Id, last: Id } where first <= last

// A range is written as usermod takes it, such as 100000-165535.
pub Range is Shown, FromText {
  misfit = "must be FIRST-LAST, with FIRST <= LAST <= 4294967294"

  fn text(self) -> Text { "{@first}-{@last}" }

  fn read(text: Str) -> Range? {
    (before, after) = text.cut('-')
    first = try parse_id(before)
    last = try parse_id(try after)
    if first > last { return none }
    Range { first, last }
  }
}

fn parse_id(digits: Str) -> Id? { Id.of(try digits.parse_digits(10)) }

pub fn Range.size(self) -> Count {
  claim every id: Int { @has(id) == (@first <= id < @first + result) }

  @last - @first + 1
}

pub fn Range.has(self, id: Int) -> Bool { @first <= id <= @last }

pub fn Range.overlaps(self, other: Range) -> Bool {
  claim result == any id: Id { @has(id) and other.has(id) }

  @first <= other.last and other.first <= @last
}

pub fn Range.contains(self, other: Range) -> Bool {
  claim result == every id: Id {
    if other.has(id) { @has(id) }
  }

  @first <= other.first and other.last <= @last
}
