import codec
import sha256 { sha256 }
import test_tabs { css }
import ./links { PuzzleId }
import ./playing { new_player, save_with, still }
import ./samples { clues_written }

test "every ornament's puzzles can be set, with clues in under half of the cells" {
  ornament = each(Ornament.all)
  puzzle = ornament.puzzle(each(1, 2, 3, u32.max_value()))
  expect puzzle.answer.gaps == ornament.gaps and puzzle.answer.cells == ornament.cells
  expect 2 * puzzle.clues.size < ornament.gaps * ornament.cells
}

// Each of these draws five spots in a row, which once left the setter no way to glue the next gap.
test "puzzles whose first try walls off a gap can be set" {
  (ornament, number) = each(
    (Ornament.lantern, 28843),
    (Ornament.bell, 47637),
    (Ornament.balloon, 24447),
    (Ornament.queen, 15807),
  )
  expect ornament.puzzle(u32(number)).answer.gaps == ornament.gaps
}

// Only a puzzle's number is saved, so a change here would leave saved marks on other clues.
test "a number goes on giving the same puzzle" {
  expect Ornament.strawberry.puzzle(1).answer.written() == "xxxoxxo .o..xox oxoxx.x .o.xo.x xxoxxox"
}

// Covers every clue of an ornament's first dozen puzzles, and of some that are far along.
fn fingerprint(name: Str) -> Text {
  ornament = Ornament.from_name(name) else return "no such ornament"
  numbers = List.filled_by(13, i => u32(i)) + [1000, 65536, u32.max_value()]
  written = numbers.map(number => clues_written(ornament.puzzle(number)))
  codec.hex(sha256(written.join("\n"))[..8])
}

// These go by name, as saves do. If one fails, mend the code and keep the fingerprint.
test fingerprint {
  "pineapple"  => "84d578782e526c2f"
  "strawberry" => "a74e480844e62b38"
  "lantern"    => "c854ebe1d1c97dfd"
  "bell"       => "fcb2a24690465578"
  "balloon"    => "d93c902c518a8e44"
  "queen"      => "c8796a53f27f0b00"
}

// The puzzles are pinned in native code, but the page sets them in JavaScript.
test "the page gives a saved number the clues that are pinned for it" with test_tabs {
  set_time_limit(120s)
  ornament = each(Ornament.all)
  number = u32.max_value()
  var expected = List.filled_by(ornament.gaps, gap => "Gap {gap + 1} has {ornament.cells} cells.")
  for clue in ornament.puzzle(number).clues {
    expected[clue.gap].add(" Cell {clue.cell + 1}: {clue.what.name} {clue.number}.")
  }

  saved = save_with("", on: PuzzleId { ornament, number })
  expect new_player(saved: saved, device: still).tab.texts(css("#gaps li")) == expected
}
