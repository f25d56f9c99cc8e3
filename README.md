# The Twitching Ear

The Twitching Ear is a logic puzzle in a web page, about working out what other people know. Hare and
Fox each have a card, face down, and each is privately told a different fact about the pair, such as
its sum. In each round, an ear twitches if its owner can name both cards. You watch the ears, and
cross out deals on a grid until one is left. At some tables Lynx joins them, with no card and a third
fact.

## Play the first case

You need Stet, and Node 22.15 or later. Run this from the top of the project:

    stet run --watch

Then open <http://127.0.0.1:8080/?case=the-tell>. Hare is told the sum, and Fox the higher card. The
grid has six deals, each with Hare's card first, and each cell shows what the two would hear.

| Deal | 1 & 1 | 1 & 2 | 1 & 3 | 2 & 2 | 2 & 3 | 3 & 3 |
|-|-|-|-|-|-|-|
| Hare's sum | 2 | 3 | 4 | 4 | 5 | 6 |
| Fox's higher card | 1 | 2 | 3 | 2 | 3 | 3 |

In round 1, Hare's ear twitches and Fox's is still, so she is certain and he isn't.

1. Click **1 & 1** to cross it out. No other deal has a higher card of 1, so Fox would have twitched.
2. Cross out **1 & 3** and **2 & 2**. Both have a sum of 4, so with either one Hare would be in doubt.
3. Press **Next round**. The page says "Right! 3 deals are left, and now both ears twitch."

In round 2, Fox is certain too, since he has ruled out the same deals as you.

4. Cross out **2 & 3** and **3 & 3**. Both have a higher card of 3, so with either one Fox would
   still be in doubt.
5. Press **Turn the cards over**. The page says "It was 1 & 2!", and you have three stars.

## Keep playing

Click a deal or drag the mouse over several to cross them out, and do it again to bring them back.
Point at a deal to see the others that look like it. **How to play** lists the keys.

There are two kinds of hint. **See as** groups the deals that look alike to one player, and says what
that ear reveals. **Explain a deal** reasons through one cell. You get a star for solving a puzzle,
one for making no slips, and one for taking no hints. A slip is pressing **Next round** with the
wrong crosses. **Play again** can win stars back, and never loses any.

Twelve **Cases** lead up to the classic riddle of the sum and the product, and three more bring in
Lynx. The front page opens the first one that you haven't solved, without naming it in the address.
**New deal** finds other puzzles, by chance or at a table whose facts and deck you choose. In both
lists, a puzzle's tile has your stars, the ears so far and a line on how far you've got.

## The rules that it keeps

1. An ear twitches exactly when one remaining deal fits that player's private fact.
2. All the players update from the same public history.
3. The true deal is the only cell left after the final round.
4. The page doesn't show the answer before the end, or what the ears will do in a later round.
5. A link that names a puzzle always leads to that one, and saved stars stay with theirs.
6. In every puzzle with Lynx all three ears count, and a table lists every such puzzle. An ear counts
   if, in some round, a deal in play disagrees with that ear and with neither of the others.
7. A tile agrees with the puzzle that it opens.
8. Looking at a list changes nothing that's saved, and costs no star.
9. Making or rubbing out a cross never moves the grid, in any window, however it's scrolled.
10. A drag marks just the deals that it goes over, at any speed.
11. A chance deal is never a case, the puzzle on the screen or one that you've begun, in any seating.
    Two puzzles are the same if they have the same lowest card, highest card, house rule, true deal
    and facts, whoever is told which. Each seating still has its own link, tile, place and stars.

In rule 11, you've **begun** a puzzle once you've made any move in it: a cross, a hint, or even a
press of **Next round** with no crosses. Opening it isn't enough. It stays begun after **Undo** or
**Play again**, though its tile may then look untouched.

## Decisions and limits

- **The players** see neither card, not even their own. Their ears all move at once, so a deal that
  you cross out still counts until the round is over.
- **The final round** is the one that leaves one deal, even if nobody has twitched by then. A deal
  that the ears would never single out isn't offered.
- **A table's** facts all differ. In New deal its lowest card is from 1 to 3, and its highest from 4
  to 9, or to 7 with Lynx. Switching her on turns an 8 or a 9 into 7, and it stays 7 when she's
  switched off. The table that you set doesn't outlast a reload.
- **Chance** deals only from decks with at least ten deals, and says so when it has no new puzzle
  left. To get back to a half-done dealt puzzle, you need its address or its table.
- **A link** names a table and a puzzle's number there, as in `sum.product.gap.hare_no_higher.1.4.3`,
  where Lynx's fact follows Fox's. A table's puzzles are numbered by rounds, then by Hare's card, then
  by Fox's. No two-player dealt puzzle may become a case, since that would orphan its stars.
- **The number of rounds** is public, and so is that order. So solved tiles can narrow down their
  neighbors.
- **A tile** has ears only for the rounds that have started, so untouched tiles may look alike. It
  names the deal once that's solved. Until then it gives the round, if there's a cross, a finished
  round, a slip or a hint. After **Play again** it's untouched once more, but keeps its stars. The
  tile of the puzzle on the screen is marked.
- **Lynx** sits between Hare and Fox, and so do her ear in the history and her number in a cell. On a
  phone, a small grid with her leaves out the facts' names.
- **An explanation** names the first of Hare, Fox and Lynx whose ear disagrees with a deal, and goes
  through every player to bring one back. A cross takes away an explanation or a verdict, but leaves
  a gap until the round is over or another takes its place.
- **A thread** between lookalikes passes behind the numbers and the facts' names.
- **A drag** takes each move as a straight line. A press becomes a drag when it leaves its cell, so
  that deal is marked even if the pointer slides straight off the grid. A finger can't drag, and a
  tap both points at a deal and crosses it out.
- **Undo** goes back to the start of the round, by up to 1,000 steps. It doesn't outlast a reload, a
  change of puzzle, or a move at this puzzle in another tab.
- **Your place and best stars** in each puzzle are kept in the browser, and two tabs on one puzzle
  show the same game. A tab that has missed a save drops its next move, and catches up. If two tabs
  save within a few milliseconds, one move may be lost. If storage is full or forbidden, the page
  warns you and plays on.
- **A crash or damaged storage** may lose stars, unannounced. A browser that's killed may lose the
  last minute of saves. A damaged record starts its puzzle afresh, and if the saved text can't be read
  at all, they all start afresh. The old text is kept under another key, to mend by hand.
- **High-contrast themes** are supported, and there the marked tile has a thick edge. A browser's
  forced dark mode isn't, and it makes a solved grid hard to read.
- **Only Chromium** has been tried, and never with a real phone or screen reader. Stet's pages are
  experimental.

## What's proved

These hold for every deck, choice of facts and deal, with Lynx or without. The proofs cover the
game's logic, and not the page around it.

- **Rules 1 to 3 hold.** A puzzle starts with each of its deck's deals once, and each has a row and a
  column in the grid. Every round keeps just the deals that would have caused the ears that were
  seen, so it never rules out the true one, and it always rules out some other. A player who twitches
  can't be wrong, and one who is still has another deal that fits.
- **Part of rule 4 holds.** The game gives the answer only once the puzzle is solved, a round's ears
  only once it has started, and the round that ruled a deal out only once that's over. Two puzzles at
  one table agree on all of these, and on the deals in play, for as long as their ears agree. A
  tile's line names a deal exactly when one is left, and it's the true one. Otherwise it gives the
  round that you're on, or nothing if the puzzle is untouched.
- **Rule 6 holds.** A deal makes a puzzle exactly when the ears single it out and, if Lynx is there,
  all three count. A table's list has every such deal, and no other.
- **Part of rule 11 holds.** A puzzle counts as new exactly when it isn't the same as a case, and no
  seating of its table has the puzzle with that number on the screen or begun.
- **Crosses** change just the chosen deals, and Invert flips every deal in play. Only the main button
  begins a drag, and a finger never does.
- **Next round** succeeds exactly when the crosses are on just the deals that don't fit the ears, and
  those deals then go. Wrong crosses are a slip, and the missed and mistaken deals are counted
  correctly. Pressing it with no crosses isn't a slip.
- **Stars** come only from a solved puzzle, which earns three, less one for any slip and one for any
  hint. A record gives back the place that your last move led to, and no move lowers its best stars.
  A move from an out-of-date place changes nothing.
- **An explanation** never tells you to cross out the true deal. It names the first ear that conflicts
  with a deal, and brings back only one that fits every ear. Its lookalikes are just the other deals
  in play with that number.
- **See as** puts each deal in the one pile for its number, where it's alone exactly when it would
  make that ear twitch.
- **The ending** lists just the other deals that fitted each player's number, with the round that
  ruled each out, earliest first. The round in which a player knew is that of their first twitch.

The compiler also guards rule 4, by the limits in package.stet. A view doesn't compile if it directly
reads the answer, a later round or the deals that this round rules out, or directly makes, resumes or
checks an attempt. There are ways around that. An explanation and the ending may read ahead, and a
view could start a game or ask for a saved attempt under a solved puzzle's name.

A few things are checked as the page runs. A saved record's cards and stars have to be in range, a
link to a table that isn't allowed is no such case, and asking for Lynx's fact at a table without her
panics. A case with no solution stops the build.

## What's only tested

All that's drawn, how it's worded, what each click or key does, and which puzzle or record the logic
is handed are only tested. So is the arithmetic of each fact and house rule, which the proofs take as
given.

- **Whole games** are compared, round by round, with a separate model of the players. That covers all
  fifteen cases and twelve dealt puzzles.
- **Rule 4 on the page** is tested on three pairs of puzzles and one of tiles, whose text and
  attributes have to match until their ears differ. In five cases, no open cell may stand out.
- **Rule 5** is pinned by checksums from a separate program, for all 11,024 links without Lynx and all
  28,344 with her.
- **Rules 7 and 8** are tested by reading the tiles in each round of every case and at three tables,
  and by pressing the game's keys in both lists.
- **Rule 9** is tested on two cases at every sixth width from 320 to 1,154 pixels, and by changing a
  cross in nine ways, in 54 scrolled windows of random sizes.
- **Rule 10** is tested along each straight line of one grid, and along 48 random paths at two speeds.
  A path that's within a pixel of a cell's edge may go either way.
- **The rest of rule 11** is tested by beginning every puzzle but one, which chance then has to deal.
  A puzzle has the same number in every seating, which is checked at every table that chance uses.
  Other tests show that a chance deal has the right length and players, and can be any such puzzle.
- **Undo, saving and the cost of a hint** are compared with a model on generated moves, in one tab and
  in two. Generated damage to one record has to leave the others alone.
- **The largest grid, the longest history and the lists** have to fit a phone that's 360 pixels wide.
  A Python script measures the contrast of each screen in Chromium's two high-contrast themes.

Two things were only checked by hand. A thread is hidden behind a number in screenshots, since a test
reads only the markup and styles. A chance deal takes under 40 ms in Chromium, and finding that no
long one with Lynx is left takes 0.5 s.

## Working on it

    stet prove          # proves the claims, in seconds
    stet test --scripts # runs the tests and the script in test/, in about a quarter of an hour
    stet release        # writes the site to site/dist, for any folder of any static host

Many of the tests need Chromium, and the script needs Python 3. To run one file's tests, name it, as
in `stet test site/src/chance.tests`.

The code is all in site/src. A view's styles are in the .css file of the same name, and the players'
colors are in site/style.css.

| Part | Files |
|-|-|
| The rules, with no vars or views | deals, facts, knowledge, puzzle, attempt, hints, recap, record |
| Finding puzzles | cases, dealer, links, chance |
| State and input | game, remark, progress, pencil, stroke, cursor, commands |
| The table | app, table, scene, animals, coach, ending, wording |
| The solver's pad | pad, rounds, grid, geometry, threads |
| The dialogs | masthead, casebook, new_deal, tile, help, stars |

The tests share helpers.tests, playing.tests and mouse.tests. Their models, such as model.tests, and
the claims' spec functions stay apart from the code that they check, however alike they look.

The page uses Stet's look, icons, dialog, tooltips, shortcuts, list_keys and extra/undo. It leaves out
extra/data_table, since the grid is a game board whose cells are buttons under an SVG overlay, with
no records to sort or filter. It leaves out toasts, since a check's verdict has to stay beside the
grid until a cross changes, and tabs, since a player's view is a hint that's usually off.
