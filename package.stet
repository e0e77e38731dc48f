stet 56 sha384:658c0ceddce032c2ec93ad0d6c2df790ca35b82e3f3ce2910de0543e517042ed50e513aa28f6096ac7d51be6bb79e9c1

// The sites that the page may load from or send to. It checks each address against this as it runs (stet doc NEEDS, Pages).
limits site
  may connect to self

  // The pictures show only what the player has marked, so no view may get at a puzzle's answer.
  only site/src/game may use site/src/ornaments.Ornament.puzzle, site/src/hints.hint_for
  only site/src/ornaments may use site/src/setter.set_puzzle
  only site/src/setter may use site/src/puzzle.Puzzle.from_clues
  only site/src/puzzle, site/src/hints may use site/src/solver.deduce, site/src/solver.follow

  // Only the game changes the shelf, and new marks only come from an edit.
  only site/src/game may use site/src/saves.change
  only site/src/edits may use site/src/game.save_marks

  // Only these show the shelf. Any other file has to use `saves.read`, and so can't miss a save.
  only site/src/game, site/src/book, site/src/garland may use site/src/saves.stet except site/src/saves.read, site/src/saves.refresh

  // Only the book brings a puzzle up open.
  only site/src/book may use site/src/navigation.look_at
  only site/src/navigation may use site/src/game.bring_up, site/src/game.start_look

ui site/
