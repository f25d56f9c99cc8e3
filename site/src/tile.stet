// A puzzle's link in a list, which tells only what the puzzle itself would if it were opened.
import ./progress
import ./puzzle { Puzzle }
import ./rounds { SmallRounds }
import ./stars { StarRow }
import ./wording

// `children` say which puzzle it is, and `is_current` that it's the one on the screen.
pub view Tile(name: Str, puzzle: Puzzle, is_current: Bool, on.pick, children: view()) {
  live attempt = progress.attempt_at(name, puzzle)

  <a class="tile" href="?case={name}" aria-current={if is_current { "page" }} on.click={on.pick()}>
    children()
    <span class="so-far">
      <StarRow count={progress.record_of(name).best_stars}/>
      if wording.status(@attempt) is some(line) { <span class="line">{line}</span> }
    </span>
    <span class="ears"><SmallRounds attempt={@attempt}/></span>
  </a>
}
