import widgets/tooltips { Tooltips }
import ./cases { Case }
import ./coach { Coach }
import ./game { game }
import ./pad { Pad }
import ./scene { Scene }

view Page() {
  <div class="app dark">
    <header class="masthead"><h1>"The Twitching Ear"</h1></header>
    <Table case={cases.all[0]}/>
    <Tooltips/>
  </div>
}

view Table(case: Case) {
  live current = game(case.puzzle)

  <main class="table">
    <div class="story">
      <hgroup class="brief">
        <h2>{case.title}</h2>
        <p>{case.lesson}</p>
      </hgroup>
      <Scene game={@current}/>
      if not @current.attempt.is_solved() { <Coach game={@current} is_guided={case.is_guided}/> }
    </div>
    <Pad game={@current}/>
  </main>
}
