// The page's title, and the buttons that act on the whole plan.
import icons { Icon }
import uploads
import ../state/commands
import ../state/files
import ../state/planner
import ../state/proposal

pub view TopBar() {
  <header>
    <img src="/icon.svg" alt="" width="30" height="30"/>
    <h1>"Target Grid"</h1>
    <p class="wide-only">"Type over any figure, even a total. The rest falls into place."</p>
    <div class="row">
      <button
        class="ghost icon"
        aria-label="Undo"
        data-tip="Undo"
        disabled={not planner.can_undo and proposal.request is none}
        on.click={commands.run(:undo)}
      >
        <Icon name={icons.undo_2}/>
      </button>
      <button
        class="ghost icon"
        aria-label="Redo"
        data-tip="Redo"
        disabled={not planner.can_redo}
        on.click={commands.run(:redo)}
      >
        <Icon name={icons.redo_2}/>
      </button>
      <uploads.FileButton
        class="ghost"
        aria-label="Import"
        data-tip="Open a CSV file with the columns that Export writes"
        accept=".csv,.tsv,text/csv"
        multiple={false}
        on.files={for file in value { files.import_plan(file) }}
      >
        <Icon name={icons.upload}/>
        <span class="wide-only">"Import"</span>
      </uploads.FileButton>
      <button class="ghost" aria-label="Export" data-tip="Save the accepted plan as a CSV file, without its locks" on.click={files.export_plan()}>
        <Icon name={icons.download}/>
        <span class="wide-only">"Export"</span>
      </button>
      <button class="ghost icon" aria-label="Start over" data-tip="Start over with the sample" on.click={files.restore_sample()}>
        <Icon name={icons.rotate_ccw}/>
      </button>
    </div>
  </header>
}
