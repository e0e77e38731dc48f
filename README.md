# Glue for a Paper Pineapple

A logic puzzle about honeycomb decorations. You see a stack of tissue edge on, with a row for each gap between sheets. Find the hidden spots of glue from the pockets that they make, and then fan the ornament open. Any mistake shows as a gaping or pinched pocket.

There are six ornaments of growing size, each with an endless series of puzzles. The ones that you finish hang on a garland, and your work is saved in the browser.

It's written in Stet, whose pages are experimental, and it has only been tried in Chromium.

    stet run --watch    # serves it at http://127.0.0.1:8080, and needs Node 22.15 or later
    stet test           # runs the tests, some of them in Chromium
    stet prove          # proves the claims
    stet release        # writes the site to site/dist

## How to play

- **Press a dot** to glue it. To cross spots out, drag along a gap, right-click, or pick Cross out.
- **Point at a pocket** to measure it, and to see which pockets border it.
- **Fan it open** with the button, or by pulling the ornament. Faults stay marked until they change.
- **Hint** points out a wrong mark, or shows the next step and the rule that forces it.
- On the board, the arrows move, Space marks and X crosses out. O opens, H hints and Ctrl+Z undoes.

## The rules

1. Glue goes between cells, so a pocket is a whole number of cells long. It ends at glue or at the paper's edge.
2. A light tag gives the length of its pocket.
3. A dark diamond counts the pockets that border its own, above and below together.
4. Glue never sits directly above glue in the next gap. The page refuses such a mark.
5. Every gap has at least two spots.
6. The clues force every spot.
7. The ornament is made only from the glue that you've marked. It repeats your stack in mirror image, round the spine and from the waist down.

A pocket gapes if it's over one of its clues, or if it's the longest in a gap that's short of glue. Otherwise it's pinched if it's under one.

## What's proved

These hold for every input, whenever the code returns.

- No stack has glue directly above glue, whether it's an answer, your marks or a saved game (stack.stet).
- Every puzzle's answer fits its clues and has two or more spots in each gap, and no other gluing does (puzzle.stet).
- The check finds a fault in any glue that differs from the answer, and none in the right glue, whatever is crossed out (puzzle.stet).
- A hint only adds marks that are right, only objects to a mark that's wrong, and only says that you've found it all when you have (hints.stet).
- A drag never adds or removes glue, and a press changes glue at no spot but its own (strokes.stet).

In these proofs a diamond counts the pockets that share a sheet with its own, each once. The code counts the glue that a pocket passes, and is proved to get the same number (pockets.stet).

## What's only tested

- That the setter finishes, and that hints always have a next step. Small puzzles are also checked by trying every gluing, with separate code.
- Which pocket a fault is shown in, and whether it gapes or is pinched.
- That the sheets of the board and the ornament meet at your glue and nowhere else.
- The page: its controls, sentences, saving and layout. Tests read the marks, clues and faults back from the canvas's pixels, though they only compare a clue's digit with other digits.

## The code

It's all in site/src.

| Part | Files |
|-|-|
| The rules | stack, pockets, clues, puzzle, strokes |
| Solving and setting | fitting, solver, setter, hints, ornaments |
| Shapes and movement | honeycomb, ring, outlines, board_layout, motion |
| Painting | board_picture, ornament_picture, trimmings, confetti, drawing, inks |
| State | game, progress, animation |
| Views | app, board, readout, stage, garland, controls, status, help |

A saved game has its puzzle's number and not its clues. So a change to the setter, or to what the solver can deduce, would leave saved marks on a different puzzle. A test pins one puzzle to catch that.

The page uses Stet's look, icons, tabs, dialog, tooltips, shortcuts, extra/undo and extra/gestures. It leaves out toasts, because each message is about something on the board and has to stay beside it. The board doesn't use extra/gestures, since a stroke starts at the press and goes by spots and not by distance.
