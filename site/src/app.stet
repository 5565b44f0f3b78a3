import icons { Icon }
import widgets/toasts
import widgets/tooltips
import ./logbook
import ./views/editor { Editor }
import ./views/figures { Figures }
import ./views/notices { Notices }
import ./views/pump { Pump }
import ./views/question { Question }
import ./views/receipts { Receipts }
import ./views/toolbar { Toolbar }
import ./views/trends { Trends }
import ./views/welcome { Welcome }

view Page() {
  <div class="page">
    <header class="row">
      <h1><Icon name={icons.fuel}/>"Fill-Up"</h1>
      <Toolbar/>
    </header>
    <Notices/>
    <main>
      <div class="island"><Pump/></div>
      <div class="report">
        if logbook.current.fills.is_empty() {
          <Welcome/>
        } else {
          <Question/>
          <Figures/>
          if logbook.reviewed.last() is some(latest) { <Trends latest={latest}/> }
          <Receipts/>
        }
      </div>
    </main>
    <Editor/>
    <tooltips.Tooltips/>
    <toasts.ToastList/>
  </div>
}
