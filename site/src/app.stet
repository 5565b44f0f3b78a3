import icons { Icon }
import widgets/toasts
import ./views/figures { Figures }
import ./views/pump { Pump }

view Page() {
  <div class="page">
    <header class="row">
      <h1><Icon name={icons.fuel}/>"Fill-Up"</h1>
    </header>
    <main>
      <div class="island"><Pump/></div>
      <div class="report">
        <Figures/>
      </div>
    </main>
    <toasts.ToastList/>
  </div>
}
