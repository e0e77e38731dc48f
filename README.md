# Glue for a Paper Pineapple

A logic puzzle about honeycomb decorations. You see a stack of tissue edge on, with a row for each gap between sheets. Find the hidden spots of glue from the pockets that they make, and then fan the ornament open. Any mistake shows as a gaping or pinched pocket.

There are six ornaments of growing size, each with puzzles numbered from 1 to 4294967295. The ones that you finish hang on a garland, a book keeps every puzzle that you've worked on, and each has a link to send to a friend. Your work is saved in the browser.

It's written in Stet, whose pages are experimental, and it has only been tried in Chromium.

    stet run --watch    # serves it at http://127.0.0.1:8080, and needs Node 22.15 or later
    stet test           # runs the tests, some of them in Chromium
    stet test --scripts # also runs test/*.mjs, which drive the built page in real time
    stet prove          # proves the claims
    stet release        # writes the site to site/dist

## How to play

- **Press a dot** to glue it. To cross spots out, drag along a gap, right-click, or pick Cross out.
- **Point at a pocket** of the shut stack to measure it, and to see which pockets border it.
- **Hold a finger** on the shut stack for half a second to do the same, with either tool. It can then slide to any pocket, and the last one stays lit when you lift it. A hold leaves your marks, Undo, Redo and the hint as they were, and doesn't scroll the page. Until the half second is up, the finger shows the mark that a tap would make where it landed. It becomes a drag once it's both nearer to another spot and 10 CSS pixels or more from where it landed. A second finger can still tap or drag during a hold, and has the same 10 pixels.
- **Fan it open** with the button, or by pulling the ornament to the left. A drag to the right never opens it, even while it's still folding, unless the hand comes back by 10 CSS pixels or more, or past where it began. Faults stay marked until they change.
- **Hint** points out a wrong mark, or shows the next step and the rule that forces it.
- **Clear the marks** asks first, unless the puzzle is finished and the glue in your marks is right. One Undo brings cleared marks back.
- **A double click or tap counts once** if its first press shuts a dialog, finishes a puzzle, ends a look, or is on Next or Make another. A second press then does nothing if it begins within half a second and 30 CSS pixels of where the first was let go, on the screen. Nor does any drag or hold that it turns into. Other presses, and keys, act at once.
- **A touch that lands while the page glides** only stops it, though it can go on to scroll it again.
- On the board, the arrows move, Space marks and X crosses out. O opens, S spins the open ornament, H hints and Ctrl+Z undoes. Only the arrows, S, Undo and Redo repeat when they're held.

## The book and links

- **Every puzzle keeps its own marks.** New puzzle and Make another go to the next number that's neither marked nor finished, and wrap round to 1. Picking another ornament brings up its most recently visited puzzle, or No. 1.
- **A puzzle comes up with no hint, faults, Undo or Redo,** and shut unless you pressed its finished entry. That goes for the one on show too, if you pick it in the book.
- **Fanning open the right glue finishes a puzzle for good,** even if its marks later change. The garland hangs each ornament's most recently finished glue, so fanning a finished puzzle open again hangs it again.
- **Book** lists this ornament's marked and finished puzzles in rising order, and pictures the finished ones. A cross counts as a mark. Press an entry to bring it up, or type a number in "Go to No.", which ignores outer spaces and leading zeros.
- **Press a finished entry to admire it.** Its ornament comes up already fanned open, to see at full size and spin, with the sentence and the buttons of a puzzle that you've just finished. On a phone it scrolls into sight. It's a visit like any other, but only a look, so no confetti falls and the garland doesn't change. It folds shut in the usual ways.
- **A look shows the glue that finished the puzzle,** on the board too, even if you've changed its marks since. Those marks are kept, and are back when it folds shut. Clear the marks goes by them, so it still asks if they aren't right.
- **The address names the puzzle on show,** as in `#bell-12`. The names are pineapple, strawberry, lantern, bell, balloon and queen. **Copy link** copies the whole address. A link carries no marks, so whoever opens it sees their own.
- **Back and Forward** retrace the puzzles that you've visited, and drop any unfinished stroke, pull or question.
- With nothing after `#`, the most recently visited puzzle comes up. So it does for anything but an exact link, and the page then says that the link doesn't name a puzzle.
- **Each tab stays on its own puzzle,** also through a reload. Work on another puzzle leaves its marks, hint and Undo alone, while its book and garland keep up. A visit is a puzzle coming up in any tab.
- **Work that there's no room for waits in its tab,** and is saved with the next change or visit that has room. If another tab has changed the same puzzle's marks meanwhile, its marks win, and a finish is kept either way. The warning comes at the first save that fails, and comes back with each change to your marks, or finish, that isn't saved. It goes once a save works.
- **Saves from before the book** keep their numbers, marks and garland. A hung ornament finishes the saved number only if its glue is right for that puzzle. Otherwise it isn't in the book, and hangs until that ornament is next finished.

These must always hold:

- Moving between puzzles, by any route and in any tab, never loses marks or puts them on another puzzle.
- A puzzle is called finished only if you fanned open its own right glue, and then it stays finished.
- Neither a link nor the book reveals glue that you haven't marked.
- Looking at a finished ornament never changes what hangs on the garland, and nor does pushing it shut.
- Only pressing a finished entry brings a puzzle up open.
- A double click or tap on anything that shuts a dialog does just what a single one does.
- When your marks or a finish can't be saved, the page says so.

## The rules

1. Glue goes between cells, so a pocket is a whole number of cells long. It ends at glue or at the paper's edge.
2. A light tag gives the length of its pocket.
3. A dark diamond counts the pockets that border its own, above and below together.
4. Glue never sits directly above glue in the next gap. The page refuses such a mark.
5. Every gap has at least two spots.
6. The clues force every spot.
7. The ornament is made only from the glue that you've marked, or during a look, the glue that you finished it with. It repeats your stack in mirror image, round the spine and from the waist down.

A pocket gapes if it's over one of its clues, or if it's the longest in a gap that's short of glue. Otherwise it's pinched if it's under one.

## Limits

- Undo doesn't outlast a reload or a change of puzzle.
- A bad link that's pasted leaves an extra step for Back, so one Back may seem to do nothing.
- A browser that's killed may lose its last minute of saves.
- A browser gives the page about 5 MB, which holds some 20,000 finished Queen pineapples. If it's full, the page says that it can't save, and work that's still waiting is lost at a reload.
- A damaged save starts an empty book.
- X needs a keyboard layout that types an x.
- Next can leave a short phone's board partly off the screen.
- A look outlasts pasting its own link.
- Scrolling from the board drops the hint.
- Marks that the page from before the book had on a No. 0, which came after the last number, aren't carried over.
- The page counts as gliding until it's been still for a tenth of a second, and then drawn one more frame. So a touch that soon after any scrolling is ignored, even if the page has just stopped.
- A press while the stack folds goes by where the spots will be.

## What's proved

These rules hold for every input, whenever their code gives an answer. That the page hands them the right puzzle, spot and marks, and draws what they answer, is only tested.

Puzzles and hints:

- No stack has glue directly above glue, whether it's an answer, your marks or a saved game (stack.stet).
- A diamond's count is the number of pockets that border its own, each counted once (pockets.stet).
- Every puzzle has just one answer that fits its clues and has two or more spots in each gap. That it fits is checked as each puzzle is made (puzzle.stet).
- Any glue that differs from the answer has a fault, and the right glue has none, whatever is crossed out (puzzle.stet).
- Each broken rule gets a fault, and no other does. The fault is in the clue's own pocket, or in the longest pocket of a gap that's short of glue. That pocket gapes or is pinched as the rules above say, even if it has several faults (clues.stet).
- A hint points out a wrong mark if there is one, and never a right one. If there's none, it says that you've found all the glue just when you have (hints.stet).
- Any other hint keeps all of your marks, and adds at least one, all of them right. The one rule that it names forces them, given your marks and any other clue in the same pocket (hints.stet).

Marking (strokes.stet):

- A press toggles its own spot, unless that would put glue above glue, and changes no other.
- A press that moves to another spot is a drag, even if it comes back, unless it only wobbled. What counts as a wobble is only tested.
- A drag crosses out the unglued spots of its gap, from where it starts to where it ends. With Cross out, one that starts on a cross rubs them out instead. It changes no other spots, and never adds or removes glue.
- A hold stays a hold wherever it goes, and changes no mark. A drag never turns into one.

The books (shelf.stet) and links (links.stet):

- New marks replace a puzzle's saved ones just when those are the ones that you were looking at. That changes no other puzzle, and nothing that's finished or hung.
- Recording a visit changes no marks, and nothing that's finished or hung.
- Glue that's fanned open finishes its puzzle, and hangs, just when it fits the clues and has two or more spots in each gap. That changes no marks and no other puzzle.
- Adding work that was waiting to a newer save keeps the newer marks of any puzzle whose marks changed there. Each other puzzle that the tab worked on gets the marks that were waiting, and no finish that was waiting is lost. What then hangs is only tested.
- No change to the books makes a finished puzzle unfinished.
- New puzzle's number is the next one that isn't in the book, counting up and wrapping round to 1.
- A book lists just its marked and finished puzzles, once each and in rising order. The only glue in an entry is the glue that's saved as having finished that puzzle.
- Every puzzle's link is read as that puzzle, and no other text is read as a link.

The rules about the books cover one change at a time, in one tab's memory. Storing the books in the browser and reading them back is only tested, and so is what an old save does to your marks and garland. Marks, and even a finish, can still be lost if two tabs save at once, or if the browser is killed, or if a tab is closed while it has no room.

One more rule is about the page itself, and relies on Stet's experimental model of pages. No control runs Clear without your yes, unless the page finds that you have no unfinished marks (app.stet). That it's right about that, and that your yes is about the marks that get cleared, are only tested.

The claims and the code share the few lines that read a stack: `has_spot`, `mark`, `is_glued`, `is_blocked` and `is_undecided` in stack.stet, and `has_cell` in pockets.stet. So read those as part of the claims, along with `is_wrong` in hints.stet, `is_refused_by` in strokes.stet, `link` in links.stet, and the functions that read a save in shelf.stet: `attempt`, `finished_glue`, `is_finished`, `is_marked`, `is_in_book`, `has_attempt`, `hung` and `read_stack`.

## What's checked as it's built, or as it runs

- The compiler lets only game.stet ask for a puzzle or a hint, and lets no view call the setter or the solver (package.stet). That game.stet doesn't pass the answer on is only tested.
- The compiler lets only game.stet change the books, and only the book start a look (package.stet). It also checks that starting one calls nothing that finishes a puzzle, hangs an ornament or saves marks, except to carry along work that was already waiting for room (game.stet).
- Each time that you ask for a hint, the page checks that the marks are the size of their puzzle, and that an unfinished puzzle has a step to offer. It stops that action with an error if not.

## What's only tested

- **That the ornament is made only from your glue (rule 7).** The sheets' shapes meet at the glue and nowhere else, on scattered stacks of all six sizes. Page tests then find those shapes in the pixels: on the board, on the stage when it's folded, held or open, and on the garland. Those are still pictures, seen from the front. They find them in the book's pictures too, and on the stage during a look. A folded ornament on the garland isn't traced, but looks the same for two different puzzles.
- **That the clues are drawn as they are.** Tests read the place, kind and number of each from the pixels of three puzzles. The numbers in those go up to 7, and an 8 is read from a fourth. A diamond could say 9 or 10, but too rarely for one to have been found.
- **That a saved number keeps its puzzle.** Every clue of 16 puzzles of each ornament is pinned, and one of each is also read from the page.
- **That the setter finishes.** Every gap that it accepts is tried, and leaves a way to glue the next. Beyond that it relies on chance.
- **That hints always have a next step,** by following them to the end on each ornament. Small puzzles are also checked for one answer by trying every gluing, with separate code.
- **That the page shows the hint and the faults for the marks that are on the table,** and that a look is open on a finished puzzle's right glue. game.stet's three claims check that after every event of a page test.
- **That tabs don't lose each other's work.** The rule for a save is proved, but not that the page passes it the puzzle and the marks that were on show, or that Undo is wiped just when another tab changes that puzzle's marks. Two tabs also wander by every route beside a plain model.
- **That each change is either saved or warned of,** and that waiting work is saved once there's room. One tab plays beside a plain model, while storage fills and empties and another tab saves.
- **That a puzzle is finished only by fanning it open,** and that the page checks the glue against that puzzle's own clues.
- **That only a finished entry brings a puzzle up open,** and that spinning it or folding it shut leaves the garland and your marks alone.
- **That a drag to the right never opens an ornament,** on drawn mixes of folds, frames and drags.
- **That old saves are carried over,** with their numbers, marks and garland.
- **That the address follows the puzzle,** through links, Back, Forward and reloads, and what "Go to No." accepts. That Copy link reports a refusal was only tried by hand.
- **That a long book draws just the pictures in sight.** Its speed was measured by hand. With 500 finished Queen pineapples, it shows in about 60 ms and has those pictures within 0.7 s, on a desktop processor with no GPU.
- **That a finger is a hold after half a second,** that a move of under 10 pixels is a wobble, that a hold measures what a mouse would, and that it leaves Undo, Redo and the hint alone. The tests use Chromium's simulated touches, and it hasn't been tried on a real phone.
- **That a second press does nothing,** as a tap, a drag or a hold, by mouse and by finger. The tests try every button of every dialog, both taps that finish a puzzle, Next, and five ways to end a look. test/busy.mjs double-taps a page that's stalled for a second.
- **That a touch on a gliding page presses nothing.** Page tests try every button and canvas on the table just after a scroll, and test/gliding.mjs stops a simulated flick in real time.
- **That every picture comes back by itself when the browser's graphics restart.** test/graphics.mjs ends Chromium's graphics process, and compares each canvas with what it had, in the book and How to play too.
- **The rest of the page:** its controls, sentences, undo, saving and layout, which spot the pointer is at, and where hints and faults are drawn.

## The code

It's all in site/src, apart from the scripts in test/.

| Part | Files |
|-|-|
| The rules | stack, pockets, clues, puzzle, strokes, links |
| Solving and setting | fitting, solver, setter, hints, ornaments |
| Shapes and movement | honeycomb, ring, outlines, board_layout, motion |
| Painting | board_picture, ornament_picture, trimmings, confetti, drawing, inks |
| State | game, shelf, saves, old_save, animation, screen, presses |
| Views | app, board, readout, stage, garland, book, controls, status, help |

A saved game has its puzzle's number and not its clues. So a change to the setter, to what the solver can deduce, or to the ornaments' order would leave saved marks on a different puzzle. The fingerprints in ornaments.tests are there to catch that.

Tabs share one save. If a tab has missed a change to its puzzle's marks, its next mark or Clear is dropped, and the newer work comes up instead. The same goes for a change that comes while Clear is asking. Two saves within a few milliseconds of each other can still lose one, since a browser has no lock on its storage, and a visit is a save too.

The books are saved under "paper-pineapple-books". The save from before them, under "paper-pineapple", is only read, so a tab that still has the old page open can't erase them. What's new in it is taken in at each load, except marks on a puzzle that has since been marked on the new page.

The page uses Stet's look, icons, tabs, dialog, tooltips, toasts, shortcuts, extra/undo and extra/gestures. Only Copy link and the warning about saving have toasts, because the other messages are about the board and have to stay beside it. The book is a grid of pictures with nothing to sort, so it isn't an extra/data_table, and a loop's `row_height` doesn't work in a grid. The books are one slot and not `storage.records`, where the later of two tabs' saves always wins. presses.stet doesn't use the `Taps` of extra/gestures, which only tells of a double tap once the second has lifted. The board doesn't use extra/gestures, since a stroke starts at the press and goes by spots and not by distance, and that part has no long press.
