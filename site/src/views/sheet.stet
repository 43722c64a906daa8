import icons { Icon }
import extra/data_table
import ../rules/offer { Offer }
import ../rules/voyage { Voyage }
import ../sheet_rows
import ../words { tons }

pub view Sheet(voyage: Voyage, offer: Offer) {
  <section class="sheet panel padded">
    <header>
      <hgroup>
        <h2>"Preliminary voyage sheet"</h2>
        <p class="muted">
          "{voyage.vessel.title} · {voyage.vessel.class} · {tons(voyage.vessel.deadweight())} deadweight"
        </p>
      </hgroup>
      <button on.click={Window.print()}><Icon name={icons.printer}/>"Print"</button>
    </header>
    <Totals voyage={voyage} offer={offer}/>
    <CallTable voyage={voyage} offer={offer}/>
    if voyage.division == :by_tons { <ParcelTable voyage={voyage} offer={offer}/> }
    <HoldTable voyage={voyage} offer={offer}/>
    <p class="small-print muted">
      "The ships and ports are made up, and this is no guide to loading a real one. Tons are metric "
      "and miles nautical. She is taken to float level with no ballast, and to burn nothing in "
      "port. She discharges before she refuels, except at a call that’s marked “Fuel first”. "
      "“Under keel” is the least during a call. Drafts and fuel are rounded up, and cargo down."
    </p>
  </section>
}

view Totals(voyage: Voyage, offer: Offer) {
  <dl class="totals">
    for (name, figure) in sheet_rows.totals(voyage, offer) key name {
      <div><dt class="eyebrow">{name}</dt><dd>{figure}</dd></div>
    }
  </dl>
}

// A column of figures that keep their order.
pub fn figures(field: Str, label: Str) -> data_table.Column {
  data_table.column(field, label, sortable: false, numeric: true)
}

view CallTable(voyage: Voyage, offer: Offer) {
  live columns = [
    data_table.column("port", "Port", sortable: false),
    figures("miles", "Miles"),
    figures("cargo", "Cargo"),
    figures("fuel", "Fuel in → out"),
    figures("draft", "Draft in → out"),
    data_table.column("depth", "Depth limit", sortable: false),
    figures("under_keel", "Under keel"),
  ]
  live table = data_table.table(sheet_rows.calls(voyage, offer), row => row.port, @columns)

  <data_table.Table table={@table} label="Port calls" id="call-table">
    view cell(row, field) {
      <span class.limit={row.is_limit}>
        {@table.cell_text(row, field)}
        if field == "fuel" and row.is_fuel_first { <small class="mark">"Fuel first"</small> }
      </span>
    }
  </data_table.Table>
}

view ParcelTable(voyage: Voyage, offer: Offer) {
  live columns = [
    data_table.column("port", "By tons", sortable: false),
    figures("least", "At least"),
    figures("most", "At most"),
    figures("cargo", "Cargo"),
  ]
  live table = data_table.table(sheet_rows.parcels(voyage, offer), row => row.port, @columns)

  <data_table.Table
    table={@table}
    label="Each call’s least and most"
    id="parcel-table"
    cards={false}
  />
}

view HoldTable(voyage: Voyage, offer: Offer) {
  live columns = [
    data_table.column("hold", "Hold", sortable: false),
    figures("volume", "Volume"),
    figures("floor", "Floor limit"),
    figures("cargo", "Stowed"),
    figures("filled", "Full"),
  ]
  live table = data_table.table(sheet_rows.holds(voyage, offer), row => row.hold, @columns)

  <data_table.Table
    table={@table}
    label="Stowage with the whole load aboard"
    id="hold-table"
    cards={false}
  />
}
