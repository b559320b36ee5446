import icons { Icon }
import widgets/toasts
import ./stages/stage_tabs { Stages }

view Page() {
  <div class="bench">
    <header class="masthead">
      <span class="mark"><Icon name={icons.gauge}/></span>
      <hgroup>
        <h1>"Engine Sweeps by Speed"</h1>
        <p>"Find the engine speed at which a cabin booms."</p>
      </hgroup>
    </header>
    <main>
      <Stages/>
    </main>
    <toasts.ToastList/>
  </div>
}
