# The Twitching Ear

A logic puzzle in a web page. Hare and Fox each have a card, face down, and each is privately told a
different fact about the pair, such as its sum. In each round, an ear twitches if its owner can name
both cards. You watch the ears, and cross out deals on a grid until one is left. At some tables Lynx
joins them, with no card and a third fact.

    stet run --watch    # serves it at http://127.0.0.1:8080
    stet prove          # proves the rules
    stet test           # runs the tests, some of them in Chromium
    stet release        # writes the site to site/dist, for any folder of any static host

It's written in Stet, whose pages are experimental. It has only been tried in Chromium.

## The owner's decisions

1. The front page's address stays as it is. It opens the first unsolved case, and doesn't name it.
2. The number of rounds is public.
3. Undo doesn't outlast a reload.
4. No two-player dealt puzzle becomes a case, since that would rename it and orphan its stars.

## How to play

- Each cell is a deal, with the number that each player would hear. If a deal wouldn't make the ears
  do what you see, click it or drag over it. Then press **Next round**, which checks your crosses.
- Point at a deal to see the others that look like it.
- **See as Hare**, **See as Fox** and, if she's there, **See as Lynx** group the deals that look alike
  to that player, and say what a twitch or a still ear reveals. **Explain a deal** reasons through
  one cell.
- There's a star for solving a puzzle, one for making no slips, and one for taking no hints.
- Twelve **Cases** lead up to the classic riddle of the sum and the product, and three more bring in
  Lynx. **New deal** finds others, with or without her, at random or from facts and a deck that you
  choose. The address of one is a link to it.
- In both lists, a puzzle's tile has your stars, the ears so far and a line on how it stands. The one
  that's on the screen is marked, and New deal's are numbered as their links are.

## The rules that it keeps

1. An ear twitches exactly when one remaining deal fits that player's private fact.
2. All the players update from the same public history.
3. The true deal is the only cell left after the final round.
4. The page doesn't show the answer before the end, or what the ears will do in a later round.
5. A link that names a puzzle always leads to that one, and saved stars stay with theirs.
6. In every puzzle with Lynx all three ears count, and a table lists every such puzzle. An ear counts
   if, in some round, a deal in play disagrees with that ear and with neither of the others.
7. A tile agrees with the puzzle that it opens.
8. Looking at a list changes nothing that's saved, and costs no star.

The first three are the brief's. Where it was silent, these were also decided:

- No player sees either card, not even their own. All they have is their fact and the history.
- The ears all move at once. So a deal that you cross out still counts until the round is over.
- The final round is the one that leaves one deal, even if nobody has twitched by then. A deal that
  the ears would never single out isn't offered as a puzzle.
- With Lynx, the three facts all differ and the highest card is at most 7. Switching her on in New
  deal turns an 8 or a 9 into 7, and it stays 7 when she's switched off again.
- A link has her fact after Fox's, as in `sum.product.gap.hare_no_higher.1.4.3`. Its last number
  counts the table's puzzles by rounds, then Hare's card, then Fox's.
- An explanation names the first of Hare, Fox and Lynx whose ear disagrees with a deal, and goes
  through every player to bring one back.
- Lynx sits between Hare and Fox, and so do her ear in the history and her number in a cell. On a
  phone, a small grid with her leaves out the facts' names, to keep the three numbers clear.
- Rule 4 holds for tiles too. A tile has the ears of the rounds that have begun, as the pad's history
  does, and only a number for each later one. So an untouched puzzle shows just its first round.
- A solved puzzle's tile names its deal. Otherwise it gives the round if there's a cross, a finished
  round, a slip or a hint, and has no line if there's none. After **Play again** the puzzle is
  untouched once more, so its tile keeps its stars, and hides the deal and the later ears.
- Tiles outlast a reload, but the table that's set in New deal doesn't, since choosing one saves
  nothing.
- A thread passes behind the grid's numbers, and behind the facts' names on a small grid.
- Your place and your best stars in each puzzle are kept in the browser. Two tabs on one puzzle show
  the same game. If a tab has missed a save, its next move is dropped, and it catches up. A
  browser that's killed may lose the last minute of saves.
- Undo goes back to the start of the round, by up to 1,000 steps. It doesn't outlast a reload, a
  change of puzzle, or a move at this puzzle in another tab.

## What's proved

These hold for every deck, choice of facts and deal, with Lynx or without. They're about the values
that the page is given. No proof covers what a view draws, or which rule a button calls.

- Rules 1 to 3 hold for every puzzle that can be made. A puzzle starts with each of its deck's
  deals once, and each round keeps just those that would have caused the ears that were seen.
- A deal makes a puzzle exactly when the ears single it out and, if Lynx is there, all three count.
  The dealer's list for a table has every such deal, and no other. That's rule 6.
- A player who twitches can't be wrong, and one who is still has another deal that fits.
- The true deal is never ruled out, and every round rules something out.
- The deals in play are just those that the finished rounds have left, and the current ears are what
  the true deal would cause among them. A puzzle counts as solved exactly when one deal is left.
- The answer is given only once the puzzle is solved, a round's ears only once it has begun, and the
  round that ruled a deal out only once that's over. Two puzzles at one table whose ears have agreed
  so far agree on all of these, and on the deals in play.
- A tile's line names a deal exactly when one is left, and it's the true one. Otherwise it gives the
  round that's being played, unless there's no cross, finished round, slip or hint, and then there's
  no line. Putting that in words, and handing a tile the right record, are only tested.
- Crossing out, rubbing out and inverting change just the crosses that they should.
- A check finishes a round exactly when there are crosses, and they're on just the deals that don't
  fit the ears. So it never passes with the true deal crossed out. Those deals then go, and no
  others, and the next round begins with no crosses. A check that fails counts the missed and the
  mistaken deals correctly.
- A wrong check is a slip, and a blank one isn't. The number of stars follows from whether the puzzle
  is solved, and whether a slip or a hint was noted.
- The deal that a hint says to cross out really conflicts with the ear that it names, and is never
  the true deal. That ear is the first to conflict, and its owner is at the table. A deal that a hint
  says to bring back really fits every ear.
- The lookalikes that an explanation is given are just the other deals in play with that number, once
  each. There are none exactly when that ear would twitch.
- Each of a hint's piles has just the deals that give its number, and no deal is left out. None is
  empty or repeated, and a pile has one deal exactly when that deal would make the ear twitch.
- The ending's doubts are just the other deals that fitted a player's number, with the round that
  ruled each out, earliest first. The round in which a player knew is that of their first twitch.
- Each deal's cards are among the grid's rows and columns, which are in order and never repeated.
- A move is saved if it was made from the place that's saved, and otherwise changes nothing. The
  record then gives back the place that it led to, and its best stars never fall. Saying where a tab
  moved from, and getting records to and from the browser's storage, are only tested.
- A press can begin a drag exactly when it's with the main button, and isn't a finger's. Handing
  that rule the browser's event is only tested, and with no held button but the main one.

## What the compiler checks

A puzzle's true deal and its rounds are private, and package.stet lets only the rules read them. So a
view that reads the answer, a later round or the deals that this round rules out doesn't compile.
Nor does one that makes, resumes or checks an attempt of its own. The exceptions are a hint's
explanation and the ending, and it's only tested that those wait their turn. A tile may ask for the
saved attempt, by the same function as the game, and can't check or save it. Nothing stops a view
from working the answer out for itself, as the solver can.

## What's checked as it runs

- A saved record has to be readable, with its cards and stars in range, or that one puzzle starts
  afresh. If the saved text isn't a set of records at all, they all do. Neither is announced.
- A table's facts have to differ, and with Lynx its cards stop at 7. A link that breaks either rule
  is no such case. Asking for Lynx's fact at a table without her panics.
- Naming a puzzle panics if the dealer doesn't list it, and a case with no solution stops the build.

## What's only tested

- The arithmetic of each fact, and which deals each house rule allows. The proofs take these as given.
- That links and saved stars keep their meaning. Each puzzle that a link can name, 11,024 without
  Lynx and 28,344 with her, is pinned by a checksum from a separate program, along with the name that
  its stars are saved under. That covers the order of a table's list.
- That a chance deal has the right length and players, is new, and can be any such puzzle. Its speed
  was only measured by hand, in Chromium: about 40 ms with Lynx, and 0.8 s to find that no long one
  is left.
- What the page shows in each round. All fifteen cases and twelve dealt puzzles are played through,
  and the ears, the history, the grid and each player's view are compared with a separate model of
  the players.
- That the page gives nothing away. For three pairs of puzzles, the text and a list of attributes
  have to match until the ears differ. In each round of five cases, no open cell may stand out. One
  pair and one case have Lynx.
- Rule 7. In each round of all fifteen cases, a tile's ears and line are compared with the model and
  the pad. New deal's tiles are read back at three tables, and one pair of them has to match until
  their ears differ. Both lists are watched from another tab, and after a reload.
- Rule 8, by pointing at each tile of both lists and pressing the game's keys there.
- That the largest grid and the longest history with Lynx, the final round without her, Cases and New
  deal's longest list fit a phone that's 360 pixels wide.
- Undo, saving, and that each kind of hint costs a star. Generated mixes of moves and reloads are
  compared with a model, on the first case, in one tab and in two.
- That a damaged record leaves the others alone, on generated JSON.
- That a drag marks the same cells at any speed, along each straight line of one grid.
- That Tab reaches every tooltip, and that no highlight in grid.css replaces the focus ring.
- The wording, the threads, and the handling of the mouse, touch and keys, by examples worked by hand.
  A test can't read pixels, so it only checks the markup and the styles that hide a thread behind a
  number. The result was looked at in screenshots.

## The code

It's all in site/src. A view's styles are in the .css file of the same name.

| Part | Files |
|-|-|
| The rules, with no vars or views | deals, facts, knowledge, puzzle, attempt, hints, recap, record, stroke |
| Puzzles | cases, dealer, links |
| State and input | game, progress, pencil, cursor, commands |
| The table | app, table, scene, animals, coach, ending, wording |
| The solver's pad | pad, rounds, grid, threads |
| The dialogs | masthead, casebook, new_deal, tile, help, stars |

It uses Stet's look, icons, dialog, tooltips, shortcuts, list_keys and extra/undo. It leaves out
extra/data_table, since the grid is a game board whose cells are buttons under an SVG overlay, with
no records to sort or filter. It leaves out toasts, since a check's verdict has to stay beside the
grid until a cross changes, and tabs, since a player's view is a hint that's usually off.
