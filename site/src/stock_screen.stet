// Every thickness that the parts room stocks, and a form to list another.
import extra/data_table { column }
import ../../share/stacks { microns }
import ../../src/bins { Level }
import ../../src/stock
import ./layout { NumberField, Shell }
import ./level_views { LevelBadge, LevelMeter }

view StockScreen() at "/stock" in Shell {
  live lines = await Server.stock.list()
  live columns = [
    column("thickness", "Thickness"),
    column("level", "Level", options: level_options(), cell_class: "card-top"),
    column("meter", "Bin", cell_class: "wide-only", has_data: false),
    column("free", "Free"),
    column("reserved", "Reserved"),
    column("on_shelf", "On the shelf", cell_class: "wide-only"),
    column("warn_at", "Warn at", cell_class: "wide-only"),
    column("used", "Used in 7 days"),
  ]
  live table =
    data_table.table(@lines, line => "{line.thickness}", @columns, default_sort: "thickness")

  <title>"Stock"</title>
  <header>
    <hgroup>
      <h1>"Stock"</h1><p>"Open a thickness to take a delivery or correct its count."</p>
    </hgroup>
  </header>
  <NewThicknessForm/>
  <data_table.DataTable table={@table} label="Stock" empty="No thicknesses are listed yet.">
    view cell(line, field) {
      match field {
        "thickness" => <a class="row-link" href="/stock/{line.thickness}">
          {microns(line.thickness)}
        </a>
        "level" => <LevelBadge level={line.level}/>
        "meter" => <LevelMeter line={line}/>
        else => "{@table.cell_text(line, field)}"
      }
    }
  </data_table.DataTable>
}

fn level_options() -> List<data_table.FilterOption> {
  Level.all.map(level => data_table.FilterOption { value: level.name, label: level.label })
}

view NewThicknessForm() {
  <form
    class="card inline-form"
    aria-label="List a thickness"
    on.submit={
      await Server.stock.add(form)
      form.reset()
      Window.focus("new-thickness")
    }
  >
    <NumberField label="New thickness" unit="µm" name="thickness" id="new-thickness"/>
    <NumberField label="Rings on the shelf" unit="rings" name="rings"/>
    <NumberField label="Warn when down to" unit="rings" name="warn_at" value="10"/>
    <button class="primary">"Add to stock"</button>
  </form>
}
