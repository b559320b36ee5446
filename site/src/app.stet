import icons { Icon }
import widgets/toasts
import ./keeping
import ./session
import ./stages/keeping_controls { KeepingControls }
import ./stages/parts { Warnings }
import ./stages/stage_tabs { Stages }
import ./warnings

// Nothing on the page changes the kept curve, but for its own two buttons and their Undo.
claim never uses keeping.set_kept except [KeepingControls]

view Page() {
  <div class="bench">
    <header class="masthead">
      <span class="mark"><Icon name={icons.gauge}/></span>
      <hgroup>
        <h1>"Engine Sweeps by Speed"</h1>
        <p>"Find the engine speed at which a cabin booms."</p>
      </hgroup>
      <DriveButtons/>
    </header>
    <main>
      <Warnings given={warnings.on_every_stage}/>
      <Stages/>
    </main>
    <toasts.ToastList/>
  </div>
}

view DriveButtons() {
  live project = session.project

  if @project.uses_example() and not @project.has_own_log() {
    <div class="example-note">
      "This is a made-up example drive."
      <button class="primary" on.click={session.start_afresh()}>"Use my own logs"</button>
    </div>
  } else {
    <div class="row">
      <button class="ghost" on.click={session.load_example()}>"Load the example"</button>
      <button disabled={not @project.has_own_log()} on.click={session.start_afresh()}>
        "New drive"
      </button>
    </div>
  }
}
