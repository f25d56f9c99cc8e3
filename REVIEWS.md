# Reviews

## 2027-01-09, at 86e7f6f

I found one small bug, in how the lists look, and none in the rules, the hints or the stars.

### What I tried

All of it was on the built site in Chromium, and none with a real phone or screen reader.

- I played the 15 cases and 120 random links beside a model of my own, with slips, hints and reloads.
  The ears, grid, piles, explanations, stars and endings all agreed. So did 36 chance deals, and
  the README's counts of 11,024 and 28,344 puzzles.
- Double clicks and taps that change the screen, a held Enter, the game's keys in each dialog, Back
  with a dialog open, and drags that were quick, slow, by pen or with the other buttons.
- Broken and oddly spelled links, and the site in a subfolder.
- A frozen tab, one in the back/forward cache, full storage (the page warns), damaged records,
  5,000 records, and a killed browser.
- The largest grids and longest histories at 14 window sizes from 320 to 2,560 pixels, and
  high-contrast themes.

### Bug

1. **In a light high-contrast theme, the marked tile can't be read.**
   - Input: turn on a light high-contrast theme. I emulated `forced-colors: active` with
     `prefers-color-scheme: light`. Open `?case=lynx-knows`, cross out 2 & 3, and open Cases.
   - Right answer: the marked tile shows "14. Lynx knows", its stars and "Round 1 of 4" as clearly
     as the others, which are dark blue on white. The README gives every tile its stars and its
     line, and this is the one for the puzzle that's being played.
   - What it did: the title and the line are cream on white, a contrast of about 1.2 to 1, and the
     three empty stars can't be seen at all. New deal does the same, as with
     `?case=gap.product.hare_lower.1.8.2`. A dark high-contrast theme is readable.

### For the owner to decide

1. **Should solved tiles narrow down an unsolved one?** A table's list is sorted by rounds and then
   by cards. At New deal's first table with Lynx, solve puzzles 1 and 3, whose tiles then say "It
   was 1 & 6" and "It was 2 & 6". Round 1 of puzzle 2 leaves 1 & 6, 2 & 3, 2 & 6 and 3 & 4, and only
   2 & 3 lies between those two. Rule 4's proof doesn't cover this, and links rely on the order.
2. **Should a half-done dealt puzzle be easier to find again?** Take a chance deal, cross something
   out, and come back by the front page. New deal is back at its first table, no list shows the
   puzzle, and chance never deals it again. Its place is saved, but you need its address or all of
   its table's settings.
3. **Is it all right to lose stars in a crash?** I solved case 1 and killed the browser 15 seconds
   later. It came back in round 2 with no stars. After 70 seconds they were kept. The README allows
   this. Two tabs that saved different puzzles within 5 ms also lost a move, which one person is
   unlikely to manage.
4. **Should the page say when it can't read what's saved?** With the saved text cut short, every
   puzzle starts afresh without a word. One bad cross, such as `{"hare": 0, "fox": 1}`, costs that
   puzzle its three stars. The old text is kept under another key, but the player isn't told. The
   README allows this, and I only got there by editing the storage.
5. **Are numbers enough to tell untouched puzzles apart?** At the table that the ticket complains
   of, tiles 1, 2, 3 and 5 still differ only by their number, since later ears are hidden (rule 4).
