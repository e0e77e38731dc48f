// The board in words: the pocket that's pointed at, and the rest for a screen reader.
import ./board_layout { Cursor }
import ./clues { Clue }
import ./game
import ./pockets { measure, pocket_at }
import ./stack { Spot, Stack }

pub view Readout(cursor: Cursor?, lit: Cursor?) {
  <p id="readout">
    if lit is some(at) { {describe_pocket(game.marked, at)} }
  </p>
  <div class="sr-only">
    <p id="cursor" aria-live="polite">
      if cursor is some(at) { {describe_spot(game.marked, at.spot)} }
    </p>
    <ul id="gaps">
      for gap in 0..game.marked.gaps { <li>{describe_gap(game.marked, game.clues, gap)}</li> }
    </ul>
  </div>
}

fn describe_pocket(marked: Stack, at: Cursor) -> Text {
  pocket = pocket_at(marked, at.spot.gap, at.cell)
  length = measure(marked, pocket, :length).with_noun("cell", "cells")
  neighbors = measure(marked, pocket, :neighbors).with_noun("pocket", "pockets")
  "This pocket is {length} long and borders {neighbors}."
}

fn describe_spot(marked: Stack, spot: Spot) -> Text {
  state = match marked.mark(spot.gap, spot.joint) {
    :glue => "glue"
    :dry => "crossed out"
    :blank => if marked.is_blocked(spot.gap, spot.joint) { "blocked" } else { "blank" }
  }

  "Gap {spot.gap + 1}, after cell {spot.joint}: {state}."
}

fn describe_gap(marked: Stack, all: [Clue], gap: Int) -> Text {
  var words = "Gap {gap + 1} has {marked.cells} cells."
  for clue in all {
    if clue.gap == gap {
      words.add(" Cell {clue.cell + 1}: {clue.what.name} {clue.number}.")
    }
  }

  for joint in 1..marked.cells {
    if marked.is_glued(gap, joint) { words.add(" Glue after cell {joint}.") }
  }

  words
}
