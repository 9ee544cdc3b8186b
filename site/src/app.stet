import widgets/tooltips
import ./views/grid { Grid }
import ./views/toolbar { Detail, Toolbar }

view Page() {
  var detail = Detail.last_year

  <div class="app">
    <header>
      <img src="/icon.svg" alt="" width="30" height="30"/>
      <h1>"Target Grid"</h1>
      <p class="wide-only">"Type over any figure, even a total. The rest falls into place."</p>
    </header>
    <main>
      <Toolbar detail={edit @detail}/>
      <Grid detail={@detail}/>
    </main>
    <tooltips.Tooltips/>
  </div>
}
