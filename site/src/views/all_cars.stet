// The household's totals, each car's figures, and their spending together.
import fields
import extra/data_table { column }
import ../household
import ../standings
import ../words
import ../rules/economy { Cents, combined }
import ../rules/fill { Money, Mpg }
import ./figures { Figures }
import ./money { Spending }

data Line { name: Text, mpg: Mpg?, cents: Cents?, spent: Money, doubt_count: Int }

Line is fields.Fields

pub view AllCars() {
  live fills = household.garage.fills()
  live overalls = standings.by_car.map((_, it) => it.overall).filter_map(it => it)
  live lines = household.garage.cars.map(car => {
    brief = standings.by_car.get(car.id) else panic("each car has a standing")
    Line {
      name: car.name,
      mpg: brief.overall?.mpg(),
      cents: brief.overall?.cents_per_mile(),
      spent: car.log.spent(),
      doubt_count: brief.questioned.size,
    }
  })

  live columns = [
    column("name", "Car", cell_class: "wrap", also_shows: ["doubt_count"]),
    column("mpg", "Economy"),
    column("cents", "Per mile"),
    column("spent", "Spent"),
  ]
  live table = data_table.table(@lines, it => it.name, @columns)

  <Figures
    overall={combined(@overalls)}
    doubt_count={@lines.sum(it => it.doubt_count)}
    spent={household.garage.spent()}
    receipt_count={@fills.size}
  />
  <section class="panel">
    <h2>"Car by car"</h2>
    <data_table.Table table={@table} label="Car by car">
      view cell(line, field) { <Cell line={line} field={field}/> }
    </data_table.Table>
  </section>
  if not @fills.is_empty() { <Spending cars={household.garage.cars}/> }
}

view Cell(line: Line, field: Str) {
  match field {
    "name" => <div class="car">
      {line.name}
      if line.doubt_count > 0 {
        " "
        <span class="badge warning">
          "{line.doubt_count.with_noun("stretch", "stretches")} in question"
        </span>
      }
    </div>
    "mpg" => if line.mpg is some(mpg) { {words.mpg(mpg)} } else { "Not yet" }
    "cents" => if line.cents is some(cents) { {words.cents(cents)} } else { "Not yet" }
    else => "{words.dollars(line.spent)}"
  }
}
