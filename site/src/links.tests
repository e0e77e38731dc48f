test "each ornament has its own name in a link" {
  expect Ornament.all.map(ornament => PuzzleId { ornament, number: 12 }.link()).join(" ")
    == "pineapple-12 strawberry-12 lantern-12 bell-12 balloon-12 queen-12"
  expect parse_link("queen-4294967295") == PuzzleId { ornament: :queen, number: last_number }
}

test "anything but an exact link names no puzzle" {
  wrong = [
    "bell-0", "bell-012", "Bell-12", "bell", "mango-3", "bell-4294967296", "", "bell-", "-12",
  ]
  nearly = ["bell-+12", "bell--12", "bell-12 ", "bell- 12", "bell-12-1", "bell%2D12", "bell-12#"]
  for text in wrong[..] + nearly { expect parse_link(text) is none }
}

test "a typed number may have outer spaces and any number of leading zeros" {
  for typed in ["7", " 007 ", "\u{a0}7\u{3000}", "{"0".repeat(100)}7"] {
    expect parse_number(typed) == 7
  }

  expect parse_number("4294967295") == last_number
}

test "nothing else is a number" {
  wrong = ["", "0", "-3", "+3", "2.5", "1e3", "12a", "4294967296"]
  odd = [" ", "000", "1 2", "1,000", "1_000", "0x10", "٣", "4294967297", "18446744073709551617"]
  for typed in wrong[..] + odd { expect parse_number(typed) is none }
}
