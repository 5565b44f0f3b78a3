import icons { Icon }
import widgets/toasts
import ./logbook
import ./views/figures { Figures }
import ./views/notices { Notices }
import ./views/pump { Pump }
import ./views/welcome { Welcome }

view Page() {
  <div class="page">
    <header class="row">
      <h1><Icon name={icons.fuel}/>"Fill-Up"</h1>
    </header>
    <Notices/>
    <main>
      <div class="island"><Pump/></div>
      <div class="report">
        if logbook.current.fills.is_empty() {
          <Welcome/>
        } else {
          <Figures/>
        }
      </div>
    </main>
    <toasts.ToastList/>
  </div>
}
