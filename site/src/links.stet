// How a puzzle is named: in the address, and in the book's "Go to No." box.
import unicode
import ./ornaments { Ornament }

pub const last_number = 4294967295
pub type Number = u32 where 1 <= it

pub data PuzzleId { ornament: Ornament, number: Number }

// What follows the "#" in a puzzle's address. It's made from the name alone, so it has no marks.
pub fn PuzzleId.link(self) -> Text { "{@ornament.name}-{@number}" }

// Only an exact link names a puzzle.
pub fn parse_link(text: Str) -> PuzzleId? {
  claim if result is some(id) { id.link() == text }

  (name, digits) = text.cut('-')
  id = PuzzleId { ornament: try Ornament.from_name(name), number: try from_digits(try digits) }
  if id.link() == text { id } else { none }
}

pub proof fn every_link_opens_its_puzzle(id: PuzzleId) { claim parse_link(id.link()) == id }

// Reads a number that someone typed, which may have outer spaces and leading zeros.
pub fn parse_number(typed: Str) -> Number? { from_digits(unicode.trim(typed)) }

fn from_digits(digits: Str) -> Number? { Number.of(try digits.parse_digits(10)) }
