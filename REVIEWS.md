# Reviews

## 2027-01-09, at 43b42c6

I drove the built page in headless Chromium, in real time, by mouse, keys and simulated touch. I tried looks from the book on a desktop and at four phone and tablet sizes, with reduced motion and without, and then double clicks, odd links, Back, two tabs, an old save, full storage, a killed browser, and books of 500 and 20,000. I didn't try a real phone or another browser.

I also tried the proved rules about puzzles on the page, against a separate solver, on 48 puzzles of all six ornaments with numbers up to 4294967295. Each had one answer, and its hints led to that answer. The measures and the counts of faults for random marks agreed. The slowest of 300 Queen pineapples came up in 0.7 s.

Below, "the ticket's start" is: finish Pineapple No. 1, press New puzzle, finish No. 2, and press New puzzle. Gaps and cells count from 1, and the window is 1280 by 800 unless it says otherwise.

### Bugs

**1. A double click in the book changes the saved marks of the puzzle that it brings up.**

- Input: from the ticket's start, mark No. 3's right glue, press New puzzle and then Book. Double-click the words "No. 3, started", with 150 ms between the clicks.
- Right answer: No. 3 comes up with its nine spots. README.md says that moving between puzzles, by any route, never loses marks.
- What it did: No. 3 came up with eight. The glue after cell 6 in gap 4 was gone, with no warning, and was still gone after a reload.
- Other double presses in the book go wrong too:
  - On a 390 by 800 phone, a double tap on the middle of that entry added wrong glue after cell 7 in gap 4.
  - Typing 9 in "Go to No." and double-clicking Go saved a spot of glue on the untouched No. 9.
  - Double-clicking "No. 1, finished" brought No. 1 up shut, above "Press a dot to glue it", which is what the ticket complains of. So did a double tap on the phone.
  - With Nos. 3 to 8 started, double-clicking "No. 6, started" brought it up fanned open, with "4 gaping". Only a finished entry may bring a puzzle up open.
  - With No. 1 on show and shut, double-clicking "Close the book" fanned it open, and hung it in place of No. 2.

**2. Pushing an admired ornament shut as it folds opens it again, and changes the garland.**

- Input: from the ticket's start, press "No. 1, finished", and then fold it by a tap on the ornament, by O or by "Fold it shut". Within 0.4 s, drag the ornament 40 pixels to the right, which is the way that shuts it, and let go.
- Right answer: it shuts, and No. 2's glue still hangs. Looking never changes what hangs, and the player never pulled it open. The same drag half a second after the fold, or later, leaves it shut.
- What it did: it fanned open, and No. 1's glue hung in place of No. 2's.

### For the owner to decide

README.md names the first four as limits. I saw each of these happen.

- **A press while the stack folds acts at once.** So during a look at No. 1, a double click on its glue after cell 2 in gap 1 folds it and then removes that glue from the saved marks. The puzzle stays finished. A double click on the ornament folds it, opens it and hangs it.
- **Two tabs that save at once lose a mark,** even on different puzzles, and in six tries of six. Saves 10 ms apart were safe with a book of 500. With a book of 20,000, saves 50 ms apart still lost one, and 150 ms was safe.
- **A killed browser loses recent work.** Nine spots that were marked 2 s before the kill were gone.
- **The largest book is slow.** With 20,000 finished Queen pineapples, Book took 4 s to open and a look took nearly 5 s. With 500, they took 0.1 s and 0.5 s.
- **A look outlasts leaving the page.** Go to another site during a look and press Back, and the ornament is still open. It also stays open if you paste that same puzzle's link. The ticket has Back and links bring a puzzle up shut, though these may count as never having left it.
- **Scrolling a phone by a swipe on the board drops the hint,** though it changes no mark. A hold keeps it.

## 2027-01-09, second review, at e1d8998

I looked where the review above didn't, and didn't try its two bugs again. I drove the built page in headless Chromium, in real time, by mouse, keys and simulated touch. I didn't try a real phone or another browser. "The ticket's start" and the counting are as above, and TICKET.md gives the right glue.

I found nothing wrong with shortcuts behind a dialog, a held Enter on buttons, an arrow held on the garland for 14 s, drags that end off the canvas, pinches, odd text in "Go to No.", an address with a query, dark mode, or a tab that comes back after missing another's saves. The code for hints also answered, and blamed no right mark, for 96,000 random sets of right marks on 2,400 puzzles of all six ornaments. That was in a test that I didn't commit.

### Bugs

**1. After one failed save, opening a second tab stops the first from saving, even when there's room again.**

- Input: from the ticket's start, fill the site's local storage with other keys. Glue No. 3 after cell 1 in gap 1, and dismiss "Your changes couldn't be saved on this device." Remove those keys. Open `#pineapple-9` in a second tab, and close it. In the first tab, finish No. 3, press New puzzle, mark a spot on No. 4, and reload.
- Right answer: the book says "3 finished, 1 started", and No. 3's glue hangs. There's room, a finished puzzle stays finished, and README.md says that tabs don't lose each other's work. The same steps without the second tab save everything. Failing that, the page should say that it isn't saving.
- What it did: it called No. 3 finished, and the book said "3 finished", with no further warning. After the reload the book said "2 finished, 0 started", and No. 2's glue hung. Waiting 70 s before finishing didn't help.
- If the second tab stays open and marks No. 9, the first tab's book never lists it.

**2. A double tap on "Keep working" removes a saved spot of glue.** This is like the first bug of the review above, but it's outside the book.

- Input: on a 390 by 800 phone, mark No. 3's right glue, and tap "Clear the marks". Double-tap the middle of "Keep working", with 150 ms between the taps.
- Right answer: all nine spots stay, since the player has just chosen to keep them.
- What it did: the glue after cell 3 in gap 3 was gone, with no warning, and was still gone after a reload. On an 820 by 1180 tablet, No. 1 lost its glue after cell 4 in gap 4 in the same way.
- On that phone, other double taps go wrong too:
  - With No. 1's right glue marked, a double tap on "Clear them" cleared it, and then saved glue after cell 6 in gap 3. One Undo gave a blank board, and it took two to bring the marks back. README.md says one.
  - From the ticket's start, with No. 1 then brought up shut, a double tap on "Got it" in How to play fanned it open, and hung it in place of No. 2.

**3. Touching the page to stop it scrolling changes the saved marks, or the garland.**

- Input: on a 390 by 664 phone, from the ticket's start, mark No. 3's right glue and scroll to the foot of the page. Flick the ornament 200 pixels down, so that the page glides back toward the board. After 0.1 s, stop it with a brief touch, which lands on the glue after cell 2 in gap 4.
- Right answer: the page stops, and the marks stay. Chromium doesn't count that touch as a click, and the same touch on Hint does nothing.
- What it did: that glue was gone, and was still gone after a reload, in three tries of three. On a blank spot, such a touch saved new glue.
- With No. 1 on show and shut, I flicked the other way and stopped the page on the ornament. It fanned open, and hung in place of No. 2, also in three tries of three.

**4. Every picture goes blank when the browser's graphics restart.**

- Input: start Chromium with accelerated canvases (I used `--enable-gpu --use-angle=swiftshader --enable-unsafe-swiftshader --ignore-gpu-blocklist --enable-gpu-rasterization`). Mark three spots on No. 1, and move the pointer off the board. End the graphics process with the DevTools command `Browser.crashGpuProcess`, which stands in for a driver's reset, or a phone taking back its memory.
- Right answer: the board, the ornament and the garland come back, since the browser restores all eight canvases.
- What it did: all eight were still empty 6 s later, above "Press a dot to glue it". Clicking the empty board marked a spot, and brought back the board and the ornament. The garland stayed empty. No marks were lost.

**5. On a phone, a double tap on "Fan it open" shuts the ornament that it has just finished.**

- Input: on a 390 by 800 phone, mark No. 1's right glue, and double-tap "Fan it open". I tried 80, 150 and 250 ms between the taps, with reduced motion and without.
- Right answer: it stays open, with "Every pocket holds", as it does after a double click on a desktop. A test in app.tests is there so that a double click doesn't skip past the finished ornament.
- What it did: each time, the page scrolled to an ornament that ended up shut, and said "Press a dot to glue it". The finish was saved.

### For the owner to decide

I saw each of these happen.

- **The warning about saving comes only once.** If it's dismissed while storage is still full, later marks and a finish go unsaved with no word.
- **A damaged save looks like a first visit.** With its last nine characters cut off, the page came up with an empty book and garland, and no message. One bad puzzle number also emptied the book. The old text is kept under "paper-pineapple-books.unread", but the page doesn't offer it. I damaged it by hand, and found no way for the page to do so.
- **On a phone, "Next: Strawberry" leaves the new board partly off the top of the screen.** At 390 by 664, only about the last of its five gaps is in sight.
- **X does nothing on a Russian keyboard layout,** though Ctrl+Z works there.
- **An open ornament keeps the page busy for as long as it's open.** A Queen pineapple took all of the page's thread, with no GPU, and about 6% when shut.
