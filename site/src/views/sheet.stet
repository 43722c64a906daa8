import icons { Icon }
import extra/data_table
import ../rules/offer { Offer }
import ../rules/voyage { Voyage }
import ../sheet_rows
import ../words { tons }
import ./columns { number_column, text_column }

pub view Sheet(voyage: Voyage, offer: Offer) {
  <section class="sheet panel padded">
    <header>
      <hgroup>
        <h2>"Preliminary voyage sheet"</h2>
        <p class="muted">
          "{voyage.vessel.title} · {voyage.vessel.class} · {tons(voyage.vessel.deadweight())} deadweight"
        </p>
      </hgroup>
      <button on.click={Window.print()}><Icon name={icons.printer}/>"Print"</button>
    </header>
    <Totals voyage={voyage} offer={offer}/>
    <CallTable voyage={voyage} offer={offer}/>
    if voyage.division == :by_tons { <ParcelTable voyage={voyage} offer={offer}/> }
    <HoldTable voyage={voyage} offer={offer}/>
    <p class="small-print muted">
      "The ships and ports are made up, and this is no guide to loading a real one. Tons are metric "
      "and miles nautical. She is taken to float level with no ballast, and to burn nothing in "
      "port. She discharges before she refuels, except at a call that’s marked “Fuel first”. "
      "“Under keel” is the least during a call. Drafts and fuel are rounded up, and cargo down."
    </p>
  </section>
}

view Totals(voyage: Voyage, offer: Offer) {
  <dl class="totals">
    for (name, figure) in sheet_rows.totals(voyage, offer) key name {
      <div><dt class="eyebrow">{name}</dt><dd>{figure}</dd></div>
    }
  </dl>
}

view CallTable(voyage: Voyage, offer: Offer) {
  live columns = [
    text_column("port", "Port"),
    number_column("miles", "Miles"),
    number_column("cargo", "Cargo"),
    number_column("fuel", "Fuel in → out"),
    number_column("draft", "Draft in → out"),
    text_column("depth", "Depth limit"),
    number_column("under_keel", "Under keel"),
  ]
  live table = data_table.table(sheet_rows.calls(voyage, offer), row => row.port, @columns)

  <data_table.Table table={@table} label="Port calls" id="call-table">
    view cell(row, field) {
      <span class.limit={row.is_limit}>
        {@table.cell_text(row, field)}
        if field == "fuel" and row.has_early_fuel { <small class="mark">"Fuel first"</small> }
      </span>
    }
  </data_table.Table>
}

view ParcelTable(voyage: Voyage, offer: Offer) {
  live columns = [
    text_column("port", "By tons"),
    number_column("least", "At least"),
    number_column("most", "At most"),
    number_column("cargo", "Cargo"),
  ]
  live table = data_table.table(sheet_rows.parcels(voyage, offer), row => row.port, @columns)

  <data_table.Table
    table={@table}
    label="Each call’s least and most"
    id="parcel-table"
    cards={false}
  />
}

view HoldTable(voyage: Voyage, offer: Offer) {
  live columns = [
    text_column("hold", "Hold"),
    number_column("volume", "Volume"),
    number_column("floor", "Floor limit"),
    number_column("cargo", "Stowed"),
    number_column("filled", "Full"),
  ]
  live table = data_table.table(sheet_rows.holds(voyage, offer), row => row.hold, @columns)

  <data_table.Table
    table={@table}
    label="Stowage with the whole load aboard"
    id="hold-table"
    cards={false}
  />
}
