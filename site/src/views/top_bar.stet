// The page's title, and the buttons that act on the whole plan.
import icons { Icon }
import uploads
import ../state/commands
import ../state/files
import ../state/planner
import ../state/proposal

pub view TopBar() {
  <header>
    <img src="/icon.svg" alt="" width="30" height="30"/>
    <h1>"Target Grid"</h1>
    <p class="tagline">"Type over any figure, even a total. The rest falls into place."</p>
    <div class="row">
      <Tool
        label="Undo"
        icon={icons.undo_2}
        disabled={not planner.can_undo and not proposal.is_open}
        on.click={commands.run(:undo, event.time_stamp)}
      />
      <Tool
        label="Redo"
        icon={icons.redo_2}
        disabled={not planner.can_redo}
        on.click={commands.run(:redo, event.time_stamp)}
      />
      <FileTool
        label="Import"
        icon={icons.upload}
        tip="Open a CSV file with the columns that Export writes"
        on.choose={files.import_plan(value)}
      />
      <FileTool
        label="Update"
        icon={icons.refresh_cw}
        tip="Take in new bookings and places from a CSV file, and keep the plan"
        on.choose={files.update_plan(value)}
      />
      <Tool
        label="Export"
        icon={icons.download}
        data-tip="Save the accepted plan as a CSV file, without its locks"
        on.click={files.export_plan()}
      />
      <Tool
        label="Start over"
        icon={icons.eraser}
        data-tip="Go back to the sample"
        on.click={files.restore_sample()}
      />
      <Tool
        label="Help"
        icon={icons.circle_question_mark}
        on.click={commands.run(:help, event.time_stamp)}
      />
    </div>
  </header>
}

view Tool(label: Str, icon: icons.Drawing, ...button) {
  <button class="ghost" aria-label={label} ...>
    <Icon name={icon}/>
    <span>{label}</span>
  </button>
}

view FileTool(label: Str, icon: icons.Drawing, tip: Str, on.choose: File) {
  <uploads.FileButton
    class="ghost"
    aria-label={label}
    data-tip={tip}
    accept=".csv,.tsv,text/csv"
    multiple={false}
    on.files={for file in value { on.choose(file) }}
  >
    <Icon name={icon}/>
    <span>{label}</span>
  </uploads.FileButton>
}
