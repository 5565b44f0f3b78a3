import icons { Icon }
import widgets/dialog
import widgets/tabs
import widgets/toasts
import widgets/tooltips
import ./choice
import ./history
import ./household
import ./logbook
import ./news
import ./standings
import ./rules/garage { Car }
import ./views/all_cars { AllCars }
import ./views/cars { Cars }
import ./views/editor { Editor }
import ./views/figures { Figures }
import ./views/importer { ImportQuestion }
import ./views/money { Shares, Spending }
import ./views/notices { Notices }
import ./views/pump { Pump }
import ./views/question { Question }
import ./views/receipts { Receipts }
import ./views/season { Season }
import ./views/toolbar { Toolbar }
import ./views/trends { Trends }
import ./views/welcome { Welcome }

// These cover every handler, action and task, including any that's added later.
claim before logbook.erase() { dialog.confirm returned true }
claim before logbook.remove_car(_) { dialog.confirm returned true }
claim never uses Storage.set except [logbook.change, history.restore, choice.remember]
claim before toasts.show(_, kind, _) { kind == :error or news.is_all_saved() returned true }
claim before toasts.show_with_button(_, _, _, _) { news.is_all_saved() returned true }

view Page() {
  <div class="page">
    <header id="top" class="row">
      <h1><Icon name={icons.fuel}/>"Fill-Up"</h1>
      <Cars/>
      <Toolbar/>
    </header>
    <Notices/>
    <main>
      <tabs.Panel id="cars">
        if choice.shows_all { <div class="report"><AllCars/></div> }
        <OneCar/>
      </tabs.Panel>
    </main>
    <Editor/>
    <ImportQuestion/>
    <dialog.ConfirmDialog/>
    <tooltips.Tooltips/>
    <toasts.ToastList/>
  </div>
}

// While all the cars are on show the pump is only hidden, so that it keeps what's been typed.
view OneCar() {
  <div class="one-car" hidden={choice.shows_all}>
    <div class="island"><Pump/></div>
    <div class="report">
      if not choice.shows_all and choice.car is some(car) {
        if not car.log.fills.is_empty() {
          <Report key={car.id} car={car}/>
        } else if household.has_several_cars {
          <p class="panel empty">
            "{car.name} has no fills yet. Its figures start with the first."
          </p>
        } else {
          <Welcome/>
        }
      }
    </div>
  </div>
}

// Whatever needs the driver's attention comes before the charts.
view Report(car: Car) {
  live is_decline = standings.chosen.has_decline()

  <Question/>
  <Figures
    overall={standings.chosen.overall}
    doubt_count={standings.chosen.doubts.size}
    spent={choice.log.spent()}
    receipt_count={choice.log.fills.size}
  />
  if @is_decline { <Season comparison={standings.chosen.comparison}/> }
  if standings.chosen.reviewed.last() is some(latest) { <Trends latest={latest}/> }
  if not @is_decline { <Season comparison={standings.chosen.comparison}/> }
  <Spending cars={[car]}><Shares/></Spending>
  <Receipts/>
}
