// The screen on which one case is played.
import widgets/shortcuts
import ./cases { Case }
import ./coach { Coach }
import ./commands
import ./ending { Ending }
import ./game { game }
import ./pad { Pad }
import ./scene { Scene }

// Only the page's outermost element hears every key, so this draws that, with `children` at its
// top.
pub view Table(case: Case, children: view()) {
  live current = game(case.name, case.puzzle)
  live offered = commands.offered(@current.has_lynx)
  var listener = shortcuts.Listener()

  <div
    class="app dark"
    on.keydown={if @listener.press(event, @offered) is some(order) { @current.obey(order) }}
  >
    children()
    <main class="table">
      <div class="story">
        <Brief case={case}/>
        <Scene game={@current}/>
        if @current.attempt.answer() is some(answer) {
          <Ending game={@current} case={case} answer={answer}/>
        } else {
          <Coach game={@current} is_guided={case.is_guided}/>
        }
      </div>
      <Pad game={@current}/>
    </main>
  </div>
}

view Brief(case: Case) {
  <hgroup class="brief">
    <h2>
      {case.title}
      if cases.position_of(case.name) is some(at) {
        " " <small>"Case {at + 1} of {cases.all.size}"</small>
      }
    </h2>
    <p>{case.lesson}</p>
  </hgroup>
}
