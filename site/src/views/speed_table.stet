// The same voyage at other speeds: what an operator pays in fuel and cargo to arrive sooner.
import fields
import extra/data_table
import ../rules/fuel
import ../rules/offer
import ../rules/voyage { Knots, Voyage }
import ../words
import ./columns { number_column, text_column }

const usual_speeds: List<Knots> = [9.0, 11.0, 13.0, 15.0]

data SpeedRow { knots: Text, days: Text, burned: Text, load: Text, is_chosen: Bool }

pub SpeedRow is fields.Fields

fn rows(voyage: Voyage) -> List<SpeedRow> {
  speeds = usual_speeds.filter(knots => knots != voyage.knots) + [voyage.knots]
  speeds.sorted().map(knots => row_at(voyage, knots))
}

fn row_at(voyage: Voyage, knots: Knots) -> SpeedRow {
  other = Voyage { ..voyage, knots }
  SpeedRow {
    knots: "{knots}",
    days: "{other.days_at_sea()}",
    burned: words.tons(fuel.total_burn(other)),
    load: offer.fit(other).load().map(words.tons) else "No offer",
    is_chosen: knots == voyage.knots,
  }
}

pub view SpeedTable(voyage: Voyage) {
  live columns = [
    text_column("knots", "Knots"),
    number_column("days", "Days"),
    number_column("burned", "Fuel"),
    number_column("load", "Load"),
  ]
  live table = data_table.table(rows(voyage), row => row.knots, @columns)

  <data_table.Table
    table={@table}
    label="This voyage at other speeds"
    id="speed-table"
    cards={false}
  >
    view cell(row, field) {
      if row.is_chosen {
        <b>{@table.cell_text(row, field)}</b>
      } else {
        {@table.cell_text(row, field)}
      }
    }
  </data_table.Table>
}
