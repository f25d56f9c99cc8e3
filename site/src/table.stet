// The screen on which one case is played.
import ./cases { Case }
import ./coach { Coach }
import ./game { game }
import ./pad { Pad }
import ./scene { Scene }

pub view Table(case: Case) {
  live current = game(case.name, case.puzzle)

  <main class="table">
    <div class="story">
      <hgroup class="brief">
        <h2>
          {case.title}
          if cases.position_of(case.name) is some(at) {
            " " <small>"Case {at + 1} of {cases.all.size}"</small>
          }
        </h2>
        <p>{case.lesson}</p>
      </hgroup>
      <Scene game={@current}/>
      if not @current.attempt.is_solved() { <Coach game={@current} is_guided={case.is_guided}/> }
    </div>
    <Pad game={@current}/>
  </main>
}
