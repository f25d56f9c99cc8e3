// How to play.
import widgets/shortcuts
import ./commands

pub view Help(has_lynx: Bool) {
  <div class="help">
    <div>
      <h3>"At the table"</h3>
      <p>
        "Hare and Fox each have a card, face down, which neither has seen. Each is privately told "
        "one fact about the pair. You know which fact, but not the number."
      </p>
      <p>
        "In each round, "
        <b>"an ear twitches if just one remaining deal fits its owner’s number."</b>
        " Otherwise it’s still. The ears all move at once, and everyone sees them."
      </p>
      <h3>"On the grid"</h3>
      <p>
        "Each cell is a deal, with the number that " <b class="hare">"Hare"</b>
        " would hear at its top left, and the one that " <b class="fox">"Fox"</b>
        " would hear at its bottom right."
      </p>
      <p>
        "Suppose that a cell were the deal. Would every ear do what you see? If not, cross it out. "
        "Your crosses take effect when the round ends, and then a deal that had company may be alone."
      </p>
      <h3>"Stars"</h3>
      <p>
        "There’s one for solving a puzzle, one for getting every round right at the first try, "
        "and one for taking no hints."
      </p>
    </div>
    <div>
      <h3>"With Lynx"</h3>
      <p>
        <b class="lynx">"Lynx"</b>
        " joins the last three cases, and any new deal that you ask her to. She has no card, but "
        "she’s told a third fact, and her ear follows the same rule. Her number is in the middle of "
        "each cell, and the L key shows the grid as she sees it."
      </p>
      <p>
        "A deal stays only if it fits all three ears. Each of them counts: in some round, there’s a "
        "deal that only that ear rules out."
      </p>
      <h3>"Controls"</h3>
      <p>
        "Click or tap a deal to cross it out, or drag the mouse over several. The arrow keys move "
        "about the grid, and Space crosses out."
      </p>
      <shortcuts.Sheet commands={commands.offered(has_lynx)}/>
    </div>
  </div>
}
