import router
import site
import ./cases
import ./links
import ./masthead { Masthead }
import ./progress
import ./table { Table }

// The case is named in the query string, so the page works in any folder of any static host.
const config = site.Config { base: "./" }

view Page() {
  // This is chosen once, or solving a case would whisk the solver on to the next.
  var opening_name: Text = (progress.first_unsolved() else cases.all[0]).name
  live case = links.case_named(router.query("case") else @opening_name)

  if @case is some(case) {
    <Table key={case.name} case={case}>
      <Masthead current={case.name} has_lynx={case.puzzle.setup.briefing.has_lynx()}/>
    </Table>
  } else {
    <Lost/>
  }
}

view Lost() {
  <div class="app dark">
    <Masthead current="" has_lynx={false}/>
    <main class="lost">
      <h2>"There’s no such case"</h2>
      <p>"Perhaps the link was cut short."</p>
      <button class="primary" on.click={masthead.open(:cases)}>"Choose a case"</button>
    </main>
  </div>
}
