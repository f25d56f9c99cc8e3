# The Twitching Ear

A logic puzzle in a web page. Hare and Fox each have a card, face down, and each is privately told a
different fact about the pair, such as its sum. In each round, an ear twitches if its owner can name
both cards. You watch the ears, and cross out deals on a grid until one is left.

    stet run --watch    # serves it at http://127.0.0.1:8080
    stet prove          # proves the rules
    stet test           # runs the tests, some of them in Chromium
    stet release        # writes the site to site/dist, for any folder of any static host

It's written in Stet, whose pages are experimental. It has only been tried in Chromium.

## How to play

- Each cell is a deal, with the number that each player would hear. If a deal wouldn't make the ears
  do what you see, click it or drag over it. Then press **Next round**, which checks your crosses.
- Point at a deal to see the others that look like it.
- **See as Hare** and **See as Fox** group the deals that look alike to that player, and say what a
  twitch or a still ear reveals. **Explain a deal** reasons through one cell.
- There's a star for solving a puzzle, one for making no slips, and one for taking no hints.
- Twelve **Cases** lead up to the classic riddle of the sum and the product. **New deal** finds more,
  at random or from facts and a deck that you choose. The address of one is a link to it.

## The rules that it keeps

1. An ear twitches exactly when one remaining deal fits that player's private fact.
2. Both players update from the same public history.
3. The true deal is the only cell left after the final round.

Where the brief was silent, these were decided:

- Neither player sees either card, not even their own. All they have is their fact and the history.
- Both ears move at once. So a deal that you cross out still counts until the round is over.
- The final round is the one that leaves one deal, even if nobody has twitched by then. A deal that
  the ears would never single out isn't offered as a puzzle.
- Your place and your best stars in each puzzle are kept in the browser. If one puzzle is open in two
  tabs, the place that's kept is from the latest move. Undo goes back to the start of the round, and
  doesn't outlast a reload.

## What's proved

These hold for every deck, pair of facts and deal.

- The three rules hold for every puzzle that can be made. A puzzle starts with each of its deck's
  deals once, and each round keeps just those that would have caused the ears that were seen.
- A player who twitches can't be wrong, and one who is still has another deal that fits.
- The true deal is never ruled out, and every round rules something out.
- A check finishes a round exactly when there are crosses, and they're on just the deals that don't
  fit the ears. So it never passes with the true deal crossed out.
- The deal that a hint says to cross out really conflicts with the ear that it names, and is never
  the true deal. One that it says to bring back really fits both ears.
- Each of a hint's piles has just the deals that give its number, and no deal is left out.
- Updating a puzzle's record never lowers its best stars.

## What's only tested

- The arithmetic of each fact, and which deals each house rule allows.
- That no solvable deal is turned down, which is compared with a separate model of the players, and
  that the dealer finds them all.
- Looking up the round that's being played, which the claims about checks and hints rely on.
- The counts of mistakes, the stars, the ending's stories, links, saving and undo.
- All that the page draws and says, and its handling of the mouse, touch and keys. Page tests read
  back the grid, the ears, the threads and the hints, and compare them with answers worked by hand.

## The code

It's all in site/src. A view's styles are in the .css file of the same name.

| Part | Files |
|-|-|
| The rules, with no vars or views | deals, facts, knowledge, puzzle, attempt, hints, recap, record |
| Puzzles | cases, dealer, links |
| State and input | game, progress, pencil, cursor, commands |
| The table | app, table, scene, animals, coach, ending, wording |
| The solver's pad | pad, rounds, grid, threads |
| The dialogs | masthead, casebook, new_deal, help, stars |

It uses Stet's look, icons, dialog, tooltips, shortcuts, list_keys and extra/undo. It leaves out
extra/data_table, since the grid is a game board whose cells are buttons under an SVG overlay, with
no records to sort or filter. It leaves out toasts, since a check's verdict has to stay beside the
grid until a cross changes, and tabs, since a player's view is a hint that's usually off.
