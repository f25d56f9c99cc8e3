import icons { Icon }
import router
import site
import widgets/dialog { Dialog }
import widgets/tooltips { Tooltips }
import ./casebook { Casebook }
import ./cases { Case }
import ./progress
import ./table { Table }

// The case is named in the query string, so the page works in any folder of any static host.
const config = site.Config { base: "./" }

type Panel = cases

var panel: Panel? = none

view Page() {
  // This is chosen once, or solving a case would whisk the solver on to the next.
  var opening_name: Text = (progress.first_unsolved() else cases.all[0]).name
  live name: Text = router.query("case") else @opening_name
  live case: Case? = cases.all.first_where(case => case.name == @name)

  if @case is some(case) {
    <Table key={case.name} case={case}><Masthead current={@name}/></Table>
  } else {
    <div class="app dark"><Masthead current={@name}/><Lost/></div>
  }
}

view Masthead(current: Str) {
  <header class="masthead">
    <h1>"The Twitching Ear"</h1>
    <button class="ghost" on.click={@panel = :cases}>
      <Icon name={icons.layout_grid}/>"Cases"
    </button>
  </header>
  match @panel {
    some(:cases) => <Sheet title="Cases">
      <Casebook current={current} on.pick={@panel = none}/>
    </Sheet>
    none => {}
  }
  <Tooltips/>
}

view Lost() {
  <main class="lost">
    <h2>"There’s no such case"</h2>
    <p>"Perhaps the link was cut short."</p>
    <button class="primary" on.click={@panel = :cases}>"Choose a case"</button>
  </main>
}

view Sheet(title: Str, children: view()) {
  <Dialog class="wide" aria-label={title} on.close={@panel = none}>
    <header>
      <h2>{title}</h2>
      <button class="ghost icon" aria-label="Close" on.click={@panel = none}>
        <Icon name={icons.x}/>
      </button>
    </header>
    children()
  </Dialog>
}
