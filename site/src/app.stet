import widgets/dialog
import widgets/toasts
import widgets/tooltips
import ./state/commands
import ./state/planner
import ./views/grid { Grid }
import ./views/help { Help, Legend }
import ./views/side_panel { SidePanel }
import ./views/toolbar { Detail, Toolbar }
import ./views/top_bar { TopBar }

view Page() {
  var detail = Detail.last_year

  <div class="app" on.keydown={commands.press(event)}>
    <TopBar/>
    <main>
      if planner.is_unreadable {
        <p class="alert warning" role="alert">
          "The plan that was saved here can't be read, so this is the sample."
        </p>
      }
      <Toolbar detail={edit @detail}/>
      <Grid detail={@detail}/>
      <Legend/>
    </main>
    <SidePanel/>
    if commands.shows_help { <Help on.close={commands.close_help()}/> }
    <dialog.ConfirmDialog/>
    <toasts.ToastList/>
    <tooltips.Tooltips/>
  </div>
}
