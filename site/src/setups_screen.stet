// The first screen, which lists the shop's setups.
import fields
import icons { Icon }
import extra/data_table { DataTable }
import ../../src/account
import ../../src/setups { ListedSetup }
import ./layout { Shell }
import ./plot { Scatter }
import ./setup_forms { NewSetupDialog }
import ./setup_marks { SetupMarks }

view SetupsScreen(edit show_retired: Bool = false) at "/" in Shell {
  live listed = await Server.setups.list()
  live is_foreman = await Server.account.is_foreman()
  var is_adding = false

  <title>"Setups"</title>
  <header>
    <hgroup>
      <h1>"Setups"</h1>
      <p>"What a right-angle bend takes, for each metal, thickness and tooling."</p>
    </hgroup>
    if @is_foreman {
      <button class="primary" on.click={@is_adding = true}>
        <Icon name={icons.plus}/>"List a setup"
      </button>
    }
  </header>
  if @is_adding { <NewSetupDialog on.close={@is_adding = false}/> }
  if @listed.is_empty() {
    <div class="empty">
      <Icon name={icons.layers}/>
      <h2>"No setups have been listed yet."</h2>
      <p>
        "A foreman lists each metal, thickness and tooling, and then operators report test strips for it."
      </p>
    </div>
  } else {
    <SetupsTable listed={@listed} show_retired={edit @show_retired}/>
  }
}

data Row { setup: ListedSetup, true_thickness: Int, thickness: Text, count: Int }

Row is fields.Fields

fn Row.new(setup: ListedSetup) -> Row {
  Row {
    setup,
    true_thickness: setup.spec.true_thickness(),
    thickness: setup.spec.unit.show(setup.spec.thickness),
    count: setup.summary?.count else 0,
  }
}

view SetupsTable(listed: List<ListedSetup>, edit show_retired: Bool) {
  live rows = listed.filter(setup => @show_retired or not setup.is_retired).map(Row.new)
  live columns = [
    data_table.column("setup.spec.metal", "Metal", filter: true, cell_class: "wrap"),
    data_table.column("true_thickness", "Thickness", also_shows: ["thickness"]),
    data_table.column("setup.spec.tooling", "Tooling", cell_class: "wrap"),
    data_table.column("count", "Tests", searchable: false),
    data_table.column("median", "Median", numeric: true, has_data: false),
    data_table.column("range", "Range", numeric: true, has_data: false),
    data_table.column("scatter", "Latest tests", cell_class: "wide-only", has_data: false),
    data_table.column("status", "Status", has_data: false),
  ]
  live table = data_table.table(
    @rows,
    row => row.setup.id,
    @columns,
    default_sort: "setup.spec.metal,true_thickness",
  )

  <DataTable table={@table} label="Setups" class="setups">
    view filters() {
      if listed.any(setup => setup.is_retired) {
        <label><input type="checkbox" checked={edit @show_retired}/>"Show retired"</label>
      }
    }
    view cell(row, field) {
      ListedSetup { id, spec, summary, .. } = row.setup
      match field {
        "setup.spec.metal" => <a class="row-link" href="/setups/{id}" aria-label={spec.name()}>
          {spec.metal}
        </a>
        "true_thickness" => "{row.thickness}"
        "median" => if summary is some(it) { <strong>{spec.unit.show(it.median)}</strong> }
        "range" => if summary is some(it) { "{spec.unit.show_range(it.lowest, it.highest)}" }
        "scatter" => if summary is some(it) {
          <Scatter differences={row.setup.latest_differences} summary={it}/>
        }
        "status" => <SetupMarks setup={row.setup}/>
        else => "{@table.cell_text(row, field)}"
      }
    }
  </DataTable>
}
