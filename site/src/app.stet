import ./cases { Case }
import ./game { game }
import ./pad { Pad }

view Page() {
  <div class="app dark">
    <header class="masthead"><h1>"The Twitching Ear"</h1></header>
    <Table case={cases.all[0]}/>
  </div>
}

view Table(case: Case) {
  live current = game(case.puzzle)

  <main class="table">
    <div class="story">
      <hgroup class="brief">
        <h2>{case.title}</h2>
        <p>{case.lesson}</p>
      </hgroup>
    </div>
    <Pad game={@current}/>
  </main>
}
