# Glue for a Paper Pineapple

This page is a logic puzzle about honeycomb decorations, which are stacks of tissue glued together at scattered spots. You work out where the glue is from the pockets that it makes, and then fan the ornament open to see if you were right. There are six ornaments of growing size, each with puzzles numbered from 1 to 4294967295.

## Run it

You need Stet, and Node 22.15 or later. Run this in the project's folder, and open http://127.0.0.1:8080.

    stet run --watch

Stet's pages are experimental, and this one has only been tried in Chromium.

## Finish your first puzzle

The board shows the stack edge on, with a row of cells for each gap between two sheets. Glue goes on the dots between cells, and divides a gap into pockets.

- A pocket is a whole number of cells long, and ends at glue or at the paper's edge.
- A light tag gives the length of its pocket.
- A dark diamond counts the pockets that border its own, above and below together.
- Every gap has at least two spots of glue.
- Glue never sits directly above glue, and the page refuses such a mark.
- The clues force every spot, so you never have to guess.

Open http://127.0.0.1:8080/#pineapple-1. Here its tags are written as `[3]`, and its diamonds as `<4>`.

    cell    1     2     3     4     5     6     7     8
    gap 1      .     . [3] .     .     . [1] .     .
    gap 2  [3] .     . <4> . <2> . [4] . <5> .     .
    gap 3      .     . [4] .     .     .     . [2] . <3>
    gap 4      . [4] .     .     .     .     . [3] .

Press a dot to glue it, and press it again if you slip.

1. The `[1]` in gap 1 is a pocket by itself, so **glue gap 1 after cells 5 and 6.**
2. The `[3]` in gap 2 starts at the edge. The `<2>` and the `<5>` disagree, so they're in different pockets, and the `[4]` has to cover cells 5 to 8. **Glue gap 2 after cells 3 and 4.**
3. The `[3]` in gap 1 can't end above that glue, so it ends after cell 5. **Glue gap 1 after cell 2.**
4. The `<5>` has three pockets above it, so it needs two below, with one spot between them. Only the spot after cell 6 suits the `[2]`. The `[4]` can't end below glue, so it ends there too. **Glue gap 3 after cells 2 and 6.**
5. The `<3>` has one pocket above it, so it needs two below, and the `[3]` in gap 4 ends between those. **Glue gap 4 after cells 4 and 7.**

Your board now has glue at each `o`.

    cell    1     2     3     4     5     6     7     8
    gap 1      .     o [3] .     .     o [1] o     .
    gap 2  [3] .     . <4> o <2> o [4] . <5> .     .
    gap 3      .     o [4] .     .     .     o [2] . <3>
    gap 4      . [4] .     .     o     .     . [3] o

Press **Fan it open**. The page says "Every pocket holds. Your pineapple is finished.", and hangs it on the garland at the top. Press **Next: Strawberry** to go on.

## How the page behaves

### Marking and measuring

- To cross out spots that can't have glue, drag along a gap, right-click, or pick Cross out.
- Point at a pocket of the shut stack to measure it, and to see which pockets border it.
- With either tool, a finger does the same once it's been held for half a second. It can then slide to any pocket without scrolling the page, and the last one stays lit. A hold leaves your marks, Undo, Redo and the hint alone.
- Until then, a finger shows the mark that a tap would make where it landed. It becomes a drag once it's both nearer to another spot and 10 CSS pixels or more from there. A second finger can tap or drag in the same way during a hold.
- Hint points out a wrong mark, or shows the next step and the rule that forces it. Scrolling from the board drops the hint.
- Clear the marks asks first, unless the puzzle is finished and the glue in your marks is right. One Undo brings them back.
- On the board, the arrows move, Space marks, and X crosses out if your keyboard types an x. O opens, S spins the open ornament, H hints and Ctrl+Z undoes. Only the arrows, S, Undo and Redo repeat when they're held.

### Opening the ornament

- You can also open it by pulling it to the left. A drag to the right never opens it, even as it folds, unless the hand comes back by 10 CSS pixels or more, or past where it began.
- The ornament repeats your stack in mirror image, round the spine and from the waist down.
- A pocket gapes if it's over one of its clues, or is the longest in a gap that's short of glue. Otherwise it's pinched if it's under one. These faults stay marked until they change.
- The garland hangs each ornament's most recently finished glue, so fanning a finished puzzle open hangs it again.
- A press while the stack folds goes by where the spots will be.

### Moving between puzzles

- New puzzle and Make another go to the next number that's neither marked nor finished, and wrap round to 1. Next can leave a short phone's board partly off the screen.
- Picking another ornament brings up its most recently visited puzzle, or No. 1. A visit is a puzzle coming up in any tab.
- A puzzle comes up with no hint, faults, Undo or Redo, even after a reload, or if it was already on show and you picked it in the book.
- The address names the puzzle on show, as in `#bell-12`, and Copy link copies all of it. The names are pineapple, strawberry, lantern, bell, balloon and queen. Whoever opens a link sees their own marks.
- With nothing after `#`, the most recently visited puzzle comes up. So it does for a link that isn't exact, and the page then says that it names no puzzle. Pasting such a link leaves an extra step for Back, which may seem to do nothing.
- Back and Forward retrace your visits, and drop any unfinished stroke, pull or question.

### The book

- Book lists this ornament's marked and finished puzzles in rising order, and pictures the finished ones. A cross counts as a mark. Press an entry to bring it up, or type a number in "Go to No.", which ignores outer spaces and leading zeros.
- Pressing a finished entry is a visit that starts a *look*. The ornament comes up open to spin, with the sentence and buttons of a finish but no confetti. On a phone it scrolls into sight.
- A look shows the glue that finished the puzzle, on the board too. Your marks are kept, Clear the marks goes by them, and they're back when you fold it shut in any of the usual ways. Pasting its own link doesn't end a look.

### Presses that are ignored

- A second press does nothing if the first shut a dialog, finished a puzzle, ended a look, or was on Next or Make another. That goes for one that begins within half a second and 30 CSS pixels of where the first was let go on the screen, and for any drag or hold that it turns into. Other presses, and keys, act at once.
- A touch that lands while the page glides only stops it, though it can go on to scroll. After any scrolling, the page counts as gliding until it's been still for a tenth of a second and one more frame.

### Saves and tabs

- Your work is saved in the browser, and all tabs share that save. Each tab stays on its own puzzle, also through a reload. Work on another puzzle leaves its marks, hint and Undo alone, while its book and garland keep up.
- If another tab changes the marks of this one's puzzle, they come up here and Undo is wiped. They win over a mark or a Clear that was made without seeing them, and over marks that are waiting for room.
- A browser has room for about 5 MB, or some 20,000 finished Queen pineapples. Work that doesn't fit waits in its tab, and is saved with the next change or visit that has room. A finish that's waiting is kept whatever other tabs have done.
- The warning about room comes at the first save that fails, and again with each change of marks, or finish, that isn't saved. It goes once a save works.
- A save from before the book keeps its numbers, marks and garland. Each load takes in what's new in it, except marks on a puzzle that has since been marked here, or on a No. 0. An ornament that it hung finishes the saved number only if the glue is right for that puzzle. Otherwise it isn't in the book, and hangs until that ornament is next finished.
- Marks, and even a finish, can still be lost. Work that's waiting goes if its tab is reloaded or closed, a browser that's killed may lose its last minute, and a damaged save starts an empty book. One of two saves within a few milliseconds may be lost too, and a visit is a save.

## What must always hold

1. Every puzzle keeps its own marks. Moving between puzzles, by any route and in any tab, never loses them or puts them on another.
2. A puzzle is called finished only if you fanned open its own right glue. It then stays finished, even if its marks change.
3. The ornament is made only from the glue that you've marked, or in a look, that you finished it with. Neither a link nor the book reveals any other.
4. Only pressing a finished entry brings a puzzle up open.
5. A look never changes what hangs on the garland, and nor does pushing it shut.
6. A double click or tap on anything that shuts a dialog does just what a single one does.
7. When your marks or a finish can't be saved, the page says so.

## What's proved, and what's only tested

**The rules are proved.** Each puzzle has one answer, every mistake shows, hints never mislead, and a finished puzzle stays finished. A proof holds for every input, whenever its code gives an answer.

**The page around them is only tested.** That covers handing the rules the right puzzle, spot and marks, drawing what they answer, timing presses, and the browser's storage.

| Subject | Proved | Only tested |
|-|-|-|
| Puzzles | Each has just one answer that fits its clues, with two or more spots in each gap. That it fits is checked as the puzzle is made. No stack has glue above glue. A diamond counts each bordering pocket once. | The setter finishes, though it relies on chance. A number keeps its puzzle, which is pinned for 16 of each ornament. |
| Faults | Any wrong glue has a fault, and the right glue has none. Just the broken rules get one, in the pocket and of the kind given above. | The faults on show are for the marks on the table. |
| Hints | A hint points out a wrong mark if there is one, and never a right one. Otherwise it says that all the glue is found just when it is, or keeps your marks and adds right ones. The rule that it names forces those, with any other clue in the same pocket. | There's always a next step, and the hint is for the marks on the table. Each call checks that there's a step, and that the marks are the puzzle's size. |
| Marking | A press toggles just its own spot, unless it's refused. Moving to another spot makes it a drag, unless that's a wobble. A drag crosses out just the unglued spots that it spans in its gap, or rubs crosses out if Cross out began it on one. A hold changes no mark. A drag stays a drag, and a hold stays a hold. | The 10 pixels of a wobble, the half second of a hold, what a hold measures, Undo and Redo are as described. |
| Clear | No control runs Clear without your yes, unless the page finds no unfinished marks. This relies on Stet's experimental model of pages. | The page is right about that, and your yes is about the marks that get cleared. |
| Finishing | Opened glue finishes its puzzle, and hangs, just when it fits the clues and has two or more spots in each gap. That changes no marks and no other puzzle. Nothing makes a finished puzzle unfinished. | Only fanning open finishes a puzzle, and by that puzzle's own clues. A drag to the right doesn't open it. |
| One change to the save | New marks replace saved ones just when those are the ones that you saw, and change nothing else that's marked, finished or hung. A visit changes none of those. Work that was waiting keeps its finishes, and its marks unless another tab changed them. | The save is stored and read back, and each change is saved or warned of. Tabs don't lose each other's work. The right glue hangs after a wait. Old saves are carried over. |
| Book and links | A book lists just its marked and finished puzzles, once each and in rising order, with no glue but what finished each. New puzzle's number is the next that isn't in it. Every puzzle's link is read as that puzzle, and no other text is a link. | The address follows the puzzle. "Go to No." takes just numbers. Only a finished entry comes up open, on its right glue, and ending a look leaves the garland and your marks alone. |
| Pictures | Nothing is proved. | The clues and the ornament's glue are read back from the pixels. Pictures stay sharp, and come back after the graphics restart. A long book draws just those in sight. |
| The rest | Nothing is proved. | Second presses and touches on a gliding page do nothing. The controls, sentences and layout are as described. |

The compiler also checks the limits in package.stet. Only game.stet can get at a puzzle's answer or ask for a change to the save, and only the book can start a look. Starting one finishes, hangs and marks nothing, except to carry along work that was waiting. That game.stet doesn't pass the answer on is only tested.

The tests have gaps. All touch is simulated. Ornaments are only traced still and from the front, and a folded one on the garland is only compared with another puzzle's. No diamond above 8 has been found to read. A refused Copy link and the page's speed were only tried by hand.

The claims share a few short functions with the code, so read those as part of them.

| File | Functions |
|-|-|
| stack.stet | `has_spot`, `mark`, `is_glued`, `is_blocked`, `is_undecided` |
| shelf.stet | `attempt`, `finished_glue`, `is_finished`, `is_marked`, `is_in_book`, `has_attempt`, `hung`, `read_stack` |
| Others | `has_cell` in pockets.stet, `is_wrong` in hints.stet, `is_refused_by` in strokes.stet, `link` in links.stet |

## The code

    stet test           # runs the tests, most page tests in Chromium
    stet test --scripts # also runs test/*.mjs, which drive the built page in real time
    stet prove          # proves the claims
    stet release        # writes the site to site/dist

The code is in site/src, and each file begins by saying what it's for.

| Part | Files |
|-|-|
| The rules | stack, pockets, clues, puzzle, strokes, links, shelf, old_save |
| Solving and setting | fitting, solver, setter, hints, ornaments |
| Shapes and movement | honeycomb, ring, outlines, board_layout, motion |
| Painting | painter, screen, board_picture, ornament_picture, trimmings, confetti, drawing, inks |
| State, where each imports only earlier ones | saves, stroking, game, edits, navigation, animation |
| Ignoring presses | presses, repeats, gliding |
| Views | app, board, readout, stage, garland, book, controls, status, help |

The *shelf* holds a book for each ornament, and is stored under "paper-pineapple-books". The save from before the book is under "paper-pineapple", and is only read. A save has a puzzle's number and not its clues, so a change to the setter, the solver or the ornaments' order would leave marks on a different puzzle. The fingerprints in ornaments.tests catch that.

Tests are in the .tests file of their module, or of their subject: book_pictures, clearing, hinting, holding, looking, pressing, saving, or sharing and wandering for two tabs. Their helpers are in playing, tracing, samples and digits.

The page uses Stet's look, icons, tabs, dialog, tooltips, toasts, shortcuts, extra/undo and extra/gestures. It leaves these out:

- Messages about the board aren't toasts, because they have to stay beside it.
- The book isn't an extra/data_table, since it's a grid of pictures with nothing to sort, and a loop's `row_height` doesn't work in a grid.
- The shelf isn't in `storage.records`, where the later of two tabs' saves always wins.
- The board and repeats.stet don't use extra/gestures. A stroke starts at the press and goes by spots, that part has no long press, and its `Taps` only tells of a double tap once the second has lifted.
