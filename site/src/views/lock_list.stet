// Every lock in the plan, since the grid only shows those that are in its slice.
import icons { Icon }
import ../state/cursor
import ../state/planner
import ../state/proposal

pub view LockList() {
  <section class="locks">
    <h3>"Locked figures"</h3>
    if planner.plan.locks.is_empty() {
      <p class="muted">"None yet. Lock a figure, even a total, and every spread goes around it."</p>
    }
    <ul tabindex="-1">
      for lock in planner.plan.locks key lock.scope {
        name = planner.name(lock.scope)
        <li>
          <button class="link" on.click={cursor.show(lock.scope)}>{name}</button>
          <b>{lock.travelers.with_commas()}</b>
          <button
            class="ghost icon small"
            aria-label="Unlock {name}"
            data-tip="Unlock"
            on.click={proposal.toggle_lock(lock.scope)}
          >
            <Icon name={icons.lock_open}/>
          </button>
        </li>
      }
    </ul>
  </section>
}
