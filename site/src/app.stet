import icons { Icon }
import widgets/toasts
import ./session
import ./stages/logs_panel { LogsPanel }

view Page() {
  <div class="bench">
    <header class="masthead">
      <span class="mark"><Icon name={icons.gauge}/></span>
      <hgroup>
        <h1>"Engine Sweeps by Speed"</h1>
        <p>"Find the engine speed at which a cabin booms."</p>
      </hgroup>
    </header>
    <main>
      <div class="panel">
        match session.stage {
          :logs => <LogsPanel/>
        }
      </div>
    </main>
    <toasts.ToastList/>
  </div>
}
