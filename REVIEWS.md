# Reviews

## 2027-01-09, at 43b42c6

I drove the built page in headless Chromium, in real time, by mouse, keys and simulated touch. I tried looks from the book on a desktop and at four phone and tablet sizes, with reduced motion and without, and then double clicks, odd links, Back, two tabs, an old save, full storage, a killed browser, and books of 500 and 20,000. I didn't try a real phone or another browser.

I also tried the proved rules about puzzles on the page, against a separate solver, on 48 puzzles of all six ornaments with numbers up to 4294967295. Each had one answer, and its hints led to that answer. The measures and the counts of faults for random marks agreed. The slowest of 300 Queen pineapples came up in 0.7 s.

Below, "the ticket's start" is: finish Pineapple No. 1, press New puzzle, finish No. 2, and press New puzzle. Gaps and cells count from 1, and the window is 1280 by 800 unless it says otherwise.

### Bugs

**1. A double click in the book changes the saved marks of the puzzle that it brings up.**

- Input: from the ticket's start, mark No. 3's right glue, press New puzzle and then Book. Double-click the words "No. 3, started", with 150 ms between the clicks.
- Right answer: No. 3 comes up with its nine spots. README.md says that moving between puzzles, by any route, never loses marks.
- What it did: No. 3 came up with eight. The glue after cell 6 in gap 4 was gone, with no warning, and was still gone after a reload.
- Other double presses in the book go wrong too:
  - On a 390 by 800 phone, a double tap on the middle of that entry added wrong glue after cell 7 in gap 4.
  - Typing 9 in "Go to No." and double-clicking Go saved a spot of glue on the untouched No. 9.
  - Double-clicking "No. 1, finished" brought No. 1 up shut, above "Press a dot to glue it", which is what the ticket complains of. So did a double tap on the phone.
  - With Nos. 3 to 8 started, double-clicking "No. 6, started" brought it up fanned open, with "4 gaping". Only a finished entry may bring a puzzle up open.
  - With No. 1 on show and shut, double-clicking "Close the book" fanned it open, and hung it in place of No. 2.

**2. Pushing an admired ornament shut as it folds opens it again, and changes the garland.**

- Input: from the ticket's start, press "No. 1, finished", and then fold it by a tap on the ornament, by O or by "Fold it shut". Within 0.4 s, drag the ornament 40 pixels to the right, which is the way that shuts it, and let go.
- Right answer: it shuts, and No. 2's glue still hangs. Looking never changes what hangs, and the player never pulled it open. The same drag half a second after the fold, or later, leaves it shut.
- What it did: it fanned open, and No. 1's glue hung in place of No. 2's.

### For the owner to decide

README.md names the first four as limits. I saw each of these happen.

- **A press while the stack folds acts at once.** So during a look at No. 1, a double click on its glue after cell 2 in gap 1 folds it and then removes that glue from the saved marks. The puzzle stays finished. A double click on the ornament folds it, opens it and hangs it.
- **Two tabs that save at once lose a mark,** even on different puzzles, and in six tries of six. Saves 10 ms apart were safe with a book of 500. With a book of 20,000, saves 50 ms apart still lost one, and 150 ms was safe.
- **A killed browser loses recent work.** Nine spots that were marked 2 s before the kill were gone.
- **The largest book is slow.** With 20,000 finished Queen pineapples, Book took 4 s to open and a look took nearly 5 s. With 500, they took 0.1 s and 0.5 s.
- **A look outlasts leaving the page.** Go to another site during a look and press Back, and the ornament is still open. It also stays open if you paste that same puzzle's link. The ticket has Back and links bring a puzzle up shut, though these may count as never having left it.
- **Scrolling a phone by a swipe on the board drops the hint,** though it changes no mark. A hold keeps it.
