// The first screen, which lists the shop's setups.
import fields
import extra/data_table { DataTable }
import ../../share/lengths { Length, Unit }
import ../../src/setups { ListedSetup }
import ./layout { Shell }

view SetupsScreen() at "/" in Shell {
  live listed = await Server.setups.list()

  <title>"Setups"</title>
  <header>
    <hgroup>
      <h1>"Setups"</h1>
      <p>"What a right-angle bend takes, for each metal, thickness and tooling."</p>
    </hgroup>
  </header>
  if @listed.is_empty() {
    <p class="empty">"No setups have been listed yet."</p>
  } else {
    <SetupsTable listed={@listed}/>
  }
}

data Row { id: Text, metal: Text, thickness: Length, unit: Unit, tooling: Text }

Row is fields.Fields

fn Row.new(setup: ListedSetup) -> Row {
  Row {
    id: setup.id,
    metal: setup.spec.metal,
    thickness: setup.spec.thickness,
    unit: setup.spec.unit,
    tooling: setup.spec.tooling,
  }
}

view SetupsTable(listed: List<ListedSetup>) {
  live columns = [
    data_table.column("metal", "Metal", filter: true),
    data_table.column("thickness", "Thickness"),
    data_table.column("tooling", "Tooling", cell_class: "wrap"),
  ]
  live table =
    data_table.table(listed.map(Row.new), row => row.id, @columns, default_sort: "metal,thickness")

  <DataTable table={@table} label="Setups">
    view cell(row, field) {
      match field {
        "thickness" => "{row.unit.show(row.thickness)}"
        else => "{@table.cell_text(row, field)}"
      }
    }
  </DataTable>
}
