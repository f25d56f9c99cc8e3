# Reviews

## 2027-01-09, at 86e7f6f

I found one small bug, in how the lists look, and none in the rules, the hints or the stars.

### What I tried

All of it was on the built site in Chromium, and none with a real phone or screen reader.

- I played the 15 cases and 120 random links beside a model of my own, with slips, hints and reloads.
  The ears, grid, piles, explanations, stars and endings all agreed. So did 36 chance deals, and
  the README's counts of 11,024 and 28,344 puzzles.
- Double clicks and taps that change the screen, a held Enter, the game's keys in each dialog, Back
  with a dialog open, and drags that were quick, slow, by pen or with the other buttons.
- Broken and oddly spelled links, and the site in a subfolder.
- A frozen tab, one in the back/forward cache, full storage (the page warns), damaged records,
  5,000 records, and a killed browser.
- The largest grids and longest histories at 14 window sizes from 320 to 2,560 pixels, and
  high-contrast themes.

### Bug

1. **In a light high-contrast theme, the marked tile can't be read.**
   - Input: turn on a light high-contrast theme. I emulated `forced-colors: active` with
     `prefers-color-scheme: light`. Open `?case=lynx-knows`, cross out 2 & 3, and open Cases.
   - Right answer: the marked tile shows "14. Lynx knows", its stars and "Round 1 of 4" as clearly
     as the others, which are dark blue on white. The README gives every tile its stars and its
     line, and this is the one for the puzzle that's being played.
   - What it did: the title and the line are cream on white, a contrast of about 1.2 to 1, and the
     three empty stars can't be seen at all. New deal does the same, as with
     `?case=gap.product.hare_lower.1.8.2`. A dark high-contrast theme is readable.

### For the owner to decide

1. **Should solved tiles narrow down an unsolved one?** A table's list is sorted by rounds and then
   by cards. At New deal's first table with Lynx, solve puzzles 1 and 3, whose tiles then say "It
   was 1 & 6" and "It was 2 & 6". Round 1 of puzzle 2 leaves 1 & 6, 2 & 3, 2 & 6 and 3 & 4, and only
   2 & 3 lies between those two. Rule 4's proof doesn't cover this, and links rely on the order.
2. **Should a half-done dealt puzzle be easier to find again?** Take a chance deal, cross something
   out, and come back by the front page. New deal is back at its first table, no list shows the
   puzzle, and chance never deals it again. Its place is saved, but you need its address or all of
   its table's settings.
3. **Is it all right to lose stars in a crash?** I solved case 1 and killed the browser 15 seconds
   later. It came back in round 2 with no stars. After 70 seconds they were kept. The README allows
   this. Two tabs that saved different puzzles within 5 ms also lost a move, which one person is
   unlikely to manage.
4. **Should the page say when it can't read what's saved?** With the saved text cut short, every
   puzzle starts afresh without a word. One bad cross, such as `{"hare": 0, "fox": 1}`, costs that
   puzzle its three stars. The old text is kept under another key, but the player isn't told. The
   README allows this, and I only got there by editing the storage.
5. **Are numbers enough to tell untouched puzzles apart?** At the table that the ticket complains
   of, tiles 1, 2, 3 and 5 still differ only by their number, since later ears are hidden (rule 4).

## 2027-01-09, a second review, at ce5494e

I looked where the review above didn't, and found two small bugs. In both, the grid moves during a
drag, and the wrong deals get crossed out. I found none in the rules, the tiles or the saves.

### What I tried

All of it was on the built site in Chromium, and none with a real phone or screen reader.

- Whether the grid stays put during a move: seven puzzles at every width from 340 to 1,139 pixels,
  and drags on a scrolled page in seven windows.
- 400 random tables in New deal, over random saved places. The lists agreed with a model of my own,
  as did the link, ears, line and stars of all 439 tiles, and looking saved nothing.
- The threads, pixel by pixel, in 26 pictures of four grids, with crosses and with **See as**. None
  was drawn over a number. In 90 small grids at six sizes, no numbers or facts' names overlapped.
- The keys with Ctrl, Alt, Meta, Shift and Caps Lock, and H while a dialog had lost the focus. No
  star was lost by accident.
- Storage that the browser forbids (the page plays on, and warns), fonts up to twice the usual size,
  a script that loads slowly, forced dark mode, a one-round puzzle, and **Play again**.
- Every long chance deal for two players, until none was left. With the processor slowed six times,
  50 long deals, half with Lynx, took at most 0.3 s each. 180 changes of case left no nodes behind.

### Bugs

1. **After an explanation, a drag on a scrolled page crosses out deals in another row.**
   - Input: in a window whose page is 1366 by 657, as on a small laptop, open
     `?case=two-quiet-ears`. Press **Explain a deal**, and scroll to the bottom to read the advice
     under it. Drag the mouse straight across from the middle of 2 & 2 to the middle of 2 & 4.
   - Right answer: 2 & 2, 2 & 3 and 2 & 4 are crossed out, as they are without the explanation. The
     README says that a drag crosses out the deals that it goes over.
   - What it did: the grid jumped 63 pixels down as the first crosses appeared. It crossed out
     2 & 2, 2 & 3, **1 & 3 and 1 & 4**, and left 2 & 4. Undo takes them back, if you notice.
   - Case 2 does the same at 1280 by 720, and case 13 at 1366 by 657. At 800 by 900, where the
     explanation can't be read without scrolling, a drag along row 4 of case 12 crossed out 3 & 5 to
     3 & 9. On a phone, tapping the explained deal crossed the right one, but the grid jumped 39
     pixels, which is more than a row.
2. **At some widths, the tenth cross moves the grid, and a drag goes on in the row above.**
   - Input: at 1050 by 800, open `?case=the-long-silence`, and cross out all nine deals of row 1.
     Drag straight across from 3 & 3 to 3 & 9, 10 pixels above the middle of those 44-pixel cells.
   - Right answer: 3 & 3 to 3 & 9 are crossed out, as they are at 1280 by 800.
   - What it did: the grid jumped 20 pixels down. It crossed out 3 & 3, 3 & 4 and **2 & 4 to
     2 & 9**, and left 3 & 5 to 3 & 9.
   - The widths are few, and depend on the font. With Liberation Sans and no scrollbar, the grid
     jumps at 547 to 554 and 1,041 to 1,055 pixels in this case, and at 519 to 526 and 988 to 1,002
     in case 10. Each of the seven puzzles had two such bands.

### For the owner to decide

1. **Is a puzzle new if only the seats have changed?** The README says that a chance deal is new,
   but it can be one that you've played, with Hare's and Fox's facts swapped. That has the same
   crosses in every round, and the same answer. I began each Long deal for two until none was left,
   and 39 of the 82 were such repeats, starting with the eighth. Another was case 12, as
   `product.sum.hare_no_higher.1.9.8`, which is titled "A fresh deal" and ends in 2 & 8 too.
2. **Should a replay win back the stars?** I solved case 1 with a slip and a hint, for one star,
   pressed **Play again**, and made the same crosses for three. The README allows this, but it means
   that a hint costs a star only until you replay.
3. **Should a phone have a free way to point?** The page says "Point at a deal to see which others
   look like it. That's always free." A tap shows the lookalikes, but also crosses the deal out, so
   each look takes a second tap to undo.
4. **Should the pad hold up when a browser forces dark mode on pages?** With Chromium's automatic
   dark mode emulated, the pad turns dark and can still be played. But once case 1 is solved, the
   grid's round numbers are pale green on pale green, and "1 & 2" is off-white on gold.
