// The page's title, and the buttons that act on the whole plan.
import icons { Icon }
import ../state/commands
import ../state/planner
import ../state/proposal

pub view TopBar() {
  <header>
    <img src="/icon.svg" alt="" width="30" height="30"/>
    <h1>"Target Grid"</h1>
    <p class="wide-only">"Type over any figure, even a total. The rest falls into place."</p>
    <div class="row">
      <button
        class="ghost icon"
        aria-label="Undo"
        data-tip="Undo"
        disabled={not planner.can_undo and proposal.request is none}
        on.click={commands.run(:undo)}
      >
        <Icon name={icons.undo_2}/>
      </button>
      <button
        class="ghost icon"
        aria-label="Redo"
        data-tip="Redo"
        disabled={not planner.can_redo}
        on.click={commands.run(:redo)}
      >
        <Icon name={icons.redo_2}/>
      </button>
    </div>
  </header>
}
