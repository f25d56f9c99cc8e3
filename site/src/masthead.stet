// The bar along the top, and the dialogs that it opens.
import icons { Icon }
import widgets/dialog { Dialog }
import widgets/tooltips { Tooltips }
import ./casebook { Casebook }
import ./help { Help }
import ./new_deal { NewDeal }

pub table Panel | title: Str {
  cases         | "Cases"
  new_deal      | "New deal"
  help          | "How to play"
}

var panel: Panel? = none

pub fn open(chosen: Panel) { @panel = chosen }

// `current` is the name of the case that's on the screen, and `has_lynx` is about that case.
pub view Masthead(current: Str, has_lynx: Bool) {
  <header class="masthead">
    <h1>"The Twitching Ear"</h1>
    <Opener opens={:cases}><Icon name={icons.layout_grid}/></Opener>
    <Opener opens={:new_deal}><Icon name={icons.shuffle}/></Opener>
    <Opener opens={:help}><Icon name={icons.circle_help}/></Opener>
  </header>
  if @panel is some(shown) {
    <Dialog class="panel {shown.name}" aria-label={shown.title} on.close={@panel = none}>
      <header>
        <h2>{shown.title}</h2>
        <button class="ghost icon" aria-label="Close" on.click={@panel = none}>
          <Icon name={icons.x}/>
        </button>
      </header>
      match shown {
        :cases => <Casebook current={current} on.pick={@panel = none}/>
        :help => <Help has_lynx={has_lynx}/>
        :new_deal => <NewDeal current={current} on.pick={@panel = none}/>
      }
    </Dialog>
  }
  <Tooltips/>
}

view Opener(opens: Panel, children: view()) {
  <button class="ghost" aria-label={opens.title} on.click={open(opens)}>
    children()
    <span class="wide-only">{opens.title}</span>
  </button>
}
