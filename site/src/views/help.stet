// The key under the grid, and the dialog that explains the page.
import icons { Icon }
import widgets/dialog
import widgets/shortcuts
import ../state/commands

pub view Legend() {
  <ul class="key legend" aria-label="Key">
    <li class="key-lock"><Icon name={icons.lock}/> "Locked"</li>
    <li class="key-ceiling">"No places left"</li>
    <li class="key-floor">"Down to its bookings"</li>
    <li class="key-peak">"The row's busiest"</li>
    <li class="key-rise">"Would rise"</li>
    <li class="key-fall">"Would fall"</li>
  </ul>
}

pub view Help(on.close) {
  <dialog.Dialog class="help" aria-label="How it works" on.close={on.close()}>
    <h2>"How it works"</h2>
    <p>
      "Select any figure and type a number such as 1200 or 2.6k, or a change such as +50 or -5%. "
      "Enter previews it, and Enter again accepts it. The arrow keys move around the grid."
    </p>
    <p>
      "Typing over another figure waits until you've answered the preview or the update. Once your typing "
      "has been turned away, Enter in the grid doesn't accept that preview. Use its Accept or Discard button."
    </p>
    <ul>
      <li>
        <strong>"A change spreads in proportion "</strong>
        "over the cells beneath it, in whole travelers. A cell is one destination, branch and month."
      </li>
      <li>
        <strong>"A locked figure holds. "</strong>
        "If you change something beneath a locked total, the rest of that total makes up the difference."
      </li>
      <li>
        <strong>"Bookings are floors, and places are ceilings. "</strong>
        "The branches share a destination's places for a month. Select that month to change either."
      </li>
      <li>
        <strong>"An empty row borrows last year's shape "</strong>
        "when you type into it, or when its neighbors are full."
      </li>
      <li>
        <strong>"“Last year's shape” mends a figure whose shape has been spoiled. "</strong>
        "The total stays, and so does each destination's part, which is shared out again among its "
        "branches and months as if they were empty. Locks, bookings and places hold, and nothing "
        "outside the figure moves. You see a preview first."
      </li>
      <li>
        <strong>"If a change can't be placed, nothing moves, "</strong>
        "and you see what's in the way."
      </li>
      <li>
        <strong>"Update takes in the week's bookings and places "</strong>
        "from a CSV file with the columns Destination, Branch and Month, and Booked, Places or both. "
        "An edited Export will do, and a blank leaves a number as it is. A cell rises to its bookings, "
        "a month comes down to its places, and locks hold. You see a preview first."
      </li>
    </ul>
    <shortcuts.Sheet commands={commands.commands}/>
    <footer>
      <span class="muted">"The plan is saved in this browser only."</span>
      <button class="primary" on.click={on.close()}>"Close"</button>
    </footer>
  </dialog.Dialog>
}
