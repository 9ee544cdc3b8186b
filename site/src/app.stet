import widgets/dialog
import widgets/toasts
import widgets/tooltips
import ./state/commands
import ./state/files
import ./state/limits
import ./state/planner
import ./state/proposal
import ./state/saved_plan
import ./views/grid { Grid }
import ./views/help { Help, Legend }
import ./views/lock_list
import ./views/refusal_details
import ./views/side_panel { SidePanel }
import ./views/toolbar { Detail, Toolbar }
import ./views/top_bar { TopBar }

// These cover every handler, so nothing else on the page can change the saved plan. Each function
// that may call `save` has a claim of its own about what it saves. `save`, `undo` and `redo` also
// claim to look for another tab's save first, so only replacing the whole plan skips that.
claim never uses Storage.set except [planner.go_to]
claim never uses planner.go_to except [planner.overwrite, planner.undo, planner.redo]
claim never uses planner.overwrite except [planner.save, files.replace_plan]

claim never uses planner.save except [
  proposal.accept,
  planner.toggle_lock,
  limits.set_booked,
  limits.set_places,
]

// Only the Accept buttons, and Enter in the grid or on the slider, accept a preview.
claim never uses proposal.accept except [
  proposal.accept_in_grid,
  side_panel.AcceptButton,
  side_panel.Slider,
]

claim never uses proposal.accept_in_grid except [grid.press]

// Short of accepting a preview, a lock is only saved or lifted by the controls that say so.
claim never uses planner.toggle_lock except [proposal.toggle_lock]

claim never uses proposal.toggle_lock except [
  commands.toggle_lock,
  lock_list.LockList,
  refusal_details.Why,
]

// A whole plan is only replaced after a yes.
claim before files.replace_plan(_, _) { dialog.confirm returned true }

view Page() {
  var detail = Detail.last_year

  <div class="app" on.keydown={commands.press(event)}>
    <TopBar/>
    <main>
      if saved_plan.is_unreadable {
        <p class="alert warning" role="alert">
          "The plan that was saved here can't be read, so this is the sample."
        </p>
      }
      <Toolbar detail={edit @detail}/>
      <Grid detail={@detail}/>
      <Legend/>
    </main>
    <SidePanel/>
    if commands.shows_help { <Help on.close={commands.close_help()}/> }
    <dialog.ConfirmDialog/>
    <toasts.ToastList/>
    <tooltips.Tooltips/>
  </div>
}
