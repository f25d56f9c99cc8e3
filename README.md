# The Twitching Ear

A logic puzzle in a web page. Hare and Fox each have a card, face down, and each is privately told a
different fact about the pair, such as its sum. In each round, an ear twitches if its owner can name
both cards. You watch the ears, and cross out deals on a grid until one is left. At some tables Lynx
joins them, with no card and a third fact.

    stet run --watch    # serves it at http://127.0.0.1:8080
    stet prove          # proves the rules
    stet test --scripts # runs the tests, some of them in Chromium, and the script in test/
    stet release        # writes the site to site/dist, for any folder of any static host

It's written in Stet, whose pages are experimental. It has only been tried in Chromium.

## The owner's decisions

1. The front page's address stays as it is. It opens the first unsolved case, and doesn't name it.
2. The number of rounds is public.
3. Undo doesn't outlast a reload.
4. No two-player dealt puzzle becomes a case, since that would rename it and orphan its stars.
5. A table's list keeps its order, and untouched tiles may look alike.
6. A half-done dealt puzzle is found by its address or its table.
7. A crash or damaged storage may lose stars, unannounced.
8. Playing again can win back stars.
9. A tap both points at a deal and crosses it out.
10. A browser's forced dark mode, unlike high contrast, isn't supported.

## How to play

- Each cell is a deal, with the number that each player would hear. If a deal wouldn't make the ears
  do what you see, click it or drag over it. Then press **Next round**, which checks your crosses.
- Point at a deal to see the others that look like it.
- **See as Hare**, **See as Fox** and, if she's there, **See as Lynx** group the deals that look alike
  to that player, and say what a twitch or a still ear reveals. **Explain a deal** reasons through
  one cell.
- There's a star for solving a puzzle, one for making no slips, and one for taking no hints.
- Twelve **Cases** lead up to the classic riddle of the sum and the product, and three more bring in
  Lynx. **New deal** finds others, with or without her, at random or from facts and a deck that you
  choose. The address of one is a link to it.
- In both lists, a puzzle's tile has your stars, the ears so far and a line on how it stands. The one
  that's on the screen is marked, and New deal's are numbered as their links are.

## The rules that it keeps

1. An ear twitches exactly when one remaining deal fits that player's private fact.
2. All the players update from the same public history.
3. The true deal is the only cell left after the final round.
4. The page doesn't show the answer before the end, or what the ears will do in a later round.
5. A link that names a puzzle always leads to that one, and saved stars stay with theirs.
6. In every puzzle with Lynx all three ears count, and a table lists every such puzzle. An ear counts
   if, in some round, a deal in play disagrees with that ear and with neither of the others.
7. A tile agrees with the puzzle that it opens.
8. Looking at a list changes nothing that's saved, and costs no star.
9. Making or rubbing out a cross never moves the grid, in any window, however it's scrolled.
10. A drag marks just the deals that it goes over, at any speed.
11. A chance deal is never a case, the puzzle on the screen or one that you've begun, in any seating.
    Two puzzles are the same if they have the same lowest card, highest card, house rule, true deal
    and facts, whoever is told which. Each seating still has its own link, tile, place and stars.

The first three are the brief's. Where it was silent, these were also decided:

- No player sees either card, not even their own. All they have is their fact and the history.
- The ears all move at once. So a deal that you cross out still counts until the round is over.
- The final round is the one that leaves one deal, even if nobody has twitched by then. A deal that
  the ears would never single out isn't offered as a puzzle.
- With Lynx, the three facts all differ and the highest card is at most 7. Switching her on in New
  deal turns an 8 or a 9 into 7, and it stays 7 when she's switched off again.
- A link has her fact after Fox's, as in `sum.product.gap.hare_no_higher.1.4.3`. Its last number
  counts the table's puzzles by rounds, then Hare's card, then Fox's.
- An explanation names the first of Hare, Fox and Lynx whose ear disagrees with a deal, and goes
  through every player to bring one back.
- Lynx sits between Hare and Fox, and so do her ear in the history and her number in a cell. On a
  phone, a small grid with her leaves out the facts' names, to keep the three numbers clear.
- Rule 4 holds for tiles too. A tile has the ears of the rounds that have begun, as the pad's history
  does, and only a number for each later one. So an untouched puzzle shows just its first round.
- A solved puzzle's tile names its deal. Otherwise it gives the round if there's a cross, a finished
  round, a slip or a hint, and has no line if there's none. After **Play again** the puzzle is
  untouched once more, so its tile keeps its stars, and hides the deal and the later ears.
- Tiles outlast a reload, but the table that's set in New deal doesn't, since choosing one saves
  nothing.
- Each move of a drag is taken as a straight line, wherever it starts and ends. A press becomes a
  drag when it leaves its cell, so that deal is marked even if the drag meets no other.
- A cross takes away a verdict or an explanation, but its room stays until the round is over, or
  until the next one takes its place.
- In a high-contrast theme, the marked tile has the same colors as the others, and a thick edge.
- A thread passes behind the grid's numbers, and behind the facts' names on a small grid.
- Your place and your best stars in each puzzle are kept in the browser. Two tabs on one puzzle show
  the same game. If a tab has missed a save, its next move is dropped, and it catches up. A
  browser that's killed may lose the last minute of saves.
- Undo goes back to the start of the round, by up to 1,000 steps. It doesn't outlast a reload, a
  change of puzzle, or a move at this puzzle in another tab.

## What's proved

These hold for every deck, choice of facts and deal, with Lynx or without. The proofs cover the
game's logic, and not the page around it. What's drawn, how it's worded, what each click or key
does, and which puzzle or saved record the logic is handed are only tested. So is the arithmetic of
each fact and house rule.

**The puzzles**

- Rules 1 to 3 hold. A puzzle starts with each of its deck's deals once, and each round keeps just
  those that would have caused the ears that were seen.
- A player who twitches can't be wrong, and one who is still has another deal that fits.
- The true deal is never ruled out, and every round rules something out.
- Rule 6 holds. A deal makes a puzzle exactly when the ears single it out and, if Lynx is there, all
  three count. A table's list has every such deal, and no other.
- Every deal has a row and a column in the grid. Those are in order, and never repeated.
- A table's seatings are all the ways to tell its facts, and no others, and two puzzles count as the
  same just as rule 11 says. That chance then keeps to that rule is only tested.

**Playing**

- The deals in play are just those that the finished rounds have left, and the ears do what the true
  deal would cause among them. A puzzle is solved exactly when one deal is left.
- Crossing out and rubbing out change just the chosen deals, and Invert flips every deal in play.
  Only the main button begins a drag, and a finger never does. Which deals a drag passes is only
  tested.
- **Next round** succeeds exactly when the crosses are on just the deals that don't fit the ears, so
  never with the true deal crossed out. Those deals then go, and the next round has no crosses.
- Wrong crosses are a slip, and the missed and the mistaken deals are counted correctly. Pressing
  **Next round** with no crosses isn't a slip.
- An unsolved puzzle earns no stars. A solved one earns three, less one for any slip and one for any
  hint. That each kind of hint gets counted is only tested.
- A puzzle's record gives back the place that your last move led to, and no move lowers its best
  stars. A move from an out-of-date place changes nothing. Keeping the record in the browser is only
  tested, and a crash or damaged storage can lose stars.

**What's kept secret**

- Part of rule 4 holds. The game gives the answer only once the puzzle is solved, a round's ears only
  once it has begun, and the round that ruled a deal out only once that's over. Two puzzles at one
  table agree on all of these, and on the deals in play, for as long as their ears agree.
- That doesn't stop you from guessing by other signs. The number of rounds is public, and a table's
  list is sorted by rounds and then by cards, so solved tiles can narrow down their neighbors.
- A tile's line names a deal exactly when one is left, and it's the true one. Otherwise it gives the
  round that you're on, or nothing if there's no cross, finished round, slip or hint.

**Hints and the ending**

- A deal that a hint says to cross out is never the true one. It conflicts with the ear that the
  hint names, which is the first at the table to conflict. A deal that a hint says to bring back
  fits every ear.
- An explanation's lookalikes are just the other deals in play with that number, once each. There
  are none exactly when that ear would twitch.
- **See as** puts each deal in the one pile for its number, and no pile is empty. A deal is alone in
  its pile exactly when it would make that ear twitch.
- The ending lists just the other deals that fitted each player's number, with the round that ruled
  each out, earliest first. The round in which a player knew is that of their first twitch.

## What the compiler checks

A puzzle's true deal and its rounds are private, and package.stet lets only the rules read them. So a
view doesn't compile if it directly reads the answer, a later round or the deals that this round
rules out, or directly makes, resumes or checks an attempt.

There are ways around that. A hint's explanation and the ending may read ahead, and it's only tested
that they wait their turn. Any view can start a `game` of its own, and a tile can ask for a saved
attempt, so either could get the answer by passing a solved puzzle's name. And a view could work the
answer out for itself, as the solver can.

## What's checked as it runs

- A saved record has to be readable, with its cards and stars in range, or that one puzzle starts
  afresh. If the saved text isn't a set of records at all, they all do. Neither is announced.
- A table's facts have to differ, and with Lynx its cards stop at 7. A link that breaks either rule
  is no such case. Asking for Lynx's fact at a table without her panics.
- Naming a puzzle panics if the dealer doesn't list it, and a case with no solution stops the build.

## What's only tested

- The arithmetic of each fact, and which deals each house rule allows. The proofs take these as given.
- That links and saved stars keep their meaning. Each puzzle that a link can name, 11,024 without
  Lynx and 28,344 with her, is pinned by a checksum from a separate program, along with the name that
  its stars are saved under. That covers the order of a table's list.
- That a chance deal has the right length and players, and can be any such puzzle. Its speed was only
  measured by hand, in Chromium: under 40 ms, and 0.5 s to find that no long one with Lynx is left.
- Rule 11. With every puzzle but one begun in a drawn seating, chance has to deal that one, in each
  of its seatings. All 39 long deals for two are dealt in turn. A puzzle has the same number in every
  seating, which is checked at every table that chance deals from.
- What the page shows in each round. All fifteen cases and twelve dealt puzzles are played through,
  and the ears, the history, the grid and each player's view are compared with a separate model of
  the players.
- That the page gives nothing away. For three pairs of puzzles, the text and a list of attributes
  have to match until the ears differ. In each round of five cases, no open cell may stand out. One
  pair and one case have Lynx.
- Rule 7. In each round of all fifteen cases, a tile's ears and line are compared with the model and
  the pad. New deal's tiles are read back at three tables, and one pair of them has to match until
  their ears differ. Both lists are watched from another tab, and after a reload.
- Rule 8, by pointing at each tile of both lists and pressing the game's keys there.
- That the largest grid and the longest history with Lynx, the final round without her, Cases and New
  deal's longest list fit a phone that's 360 pixels wide.
- Undo, saving, and that each kind of hint costs a star. Generated mixes of moves and reloads are
  compared with a model, on the first case, in one tab and in two.
- That a damaged record leaves the others alone, on generated JSON.
- Rule 9. Two cases have the same layout with one cross as with all, at every sixth width from 320
  to 1,154 pixels. In three, a cross is changed in each of nine ways, in 54 drawn windows that are
  scrolled, with drawn hints and verdicts.
- Rule 10, along each straight line of one grid, and along 48 drawn paths in and out of two grids,
  at two speeds. A path that's within a pixel of a cell's edge may go either way, so none is drawn.
- That the words, stars and ears on each screen can be read in a light and a dark high-contrast
  theme, and that the marked tile is as clear as the others. A Python script measures their colors in
  Chromium's own two themes.
- That Tab reaches every tooltip, and that no highlight in grid.css replaces the focus ring.
- The wording, the threads, and the handling of the mouse, touch and keys, by examples worked by hand.
  A test can't read pixels, so it only checks the markup and the styles that hide a thread behind a
  number. The result was looked at in screenshots.

## The code

It's all in site/src. A view's styles are in the .css file of the same name.

| Part | Files |
|-|-|
| The rules, with no vars or views | deals, facts, knowledge, puzzle, attempt, hints, recap, record, stroke |
| Puzzles | cases, dealer, links |
| State and input | game, progress, pencil, cursor, commands |
| The table | app, table, scene, animals, coach, ending, wording |
| The solver's pad | pad, rounds, grid, threads |
| The dialogs | masthead, casebook, new_deal, tile, help, stars |

It uses Stet's look, icons, dialog, tooltips, shortcuts, list_keys and extra/undo. It leaves out
extra/data_table, since the grid is a game board whose cells are buttons under an SVG overlay, with
no records to sort or filter. It leaves out toasts, since a check's verdict has to stay beside the
grid until a cross changes, and tabs, since a player's view is a hint that's usually off.
