// The shop's saved parts.
import fields
import icons { Icon }
import extra/data_table { DataTable }
import ../../src/parts { ListedPart }
import ./layout { Shell }
import ./shift_warning { ShiftMark }
import ./start_notes { StartNote }

view PartsScreen() at "/parts" in Shell {
  live listed = await Server.parts.list()

  <title>"Saved parts"</title>
  <header>
    <hgroup>
      <h1>"Saved parts"</h1><p>"Each length follows its setup's median as tests come and go."</p>
    </hgroup>
    <a class="button primary" href="/cut"><Icon name={icons.plus}/>"New part"</a>
  </header>
  if @listed.is_empty() {
    <p class="empty">
      "Once a part has a cutting length, you can save it here for the next shift."
    </p>
  } else {
    <PartsTable listed={@listed}/>
  }
}

data Row { part: ListedPart, setup_name: Text, start: Text }

Row is fields.Fields

view PartsTable(listed: List<ListedPart>) {
  live rows = listed.map(part => Row {
    part,
    setup_name: part.setup.spec.name(),
    start: part.setup.start.map(start_notes.describe) else "",
  })

  live columns = [
    data_table.column("part.name", "Part", cell_class: "wrap"),
    data_table.column("setup_name", "Setup", filter: true, cell_class: "wrap", also_shows: [
      "start",
    ]),
    data_table.column("legs", "Legs", cell_class: "wrap", has_data: false),
    data_table.column("length", "Cut to", numeric: true, has_data: false),
    data_table.column("status", "Since it was saved", has_data: false),
  ]
  live table = data_table.table(@rows, row => row.part.id, @columns, default_sort: "part.name")

  <DataTable table={@table} label="Saved parts">
    view cell(row, field) {
      (part, unit) = (row.part, row.part.setup.spec.unit)
      match field {
        "part.name" => <a class="row-link" href="/parts/{part.id}">{part.name}</a>
        "setup_name" => <div>{row.setup_name}<StartNote setup={part.setup}/></div>
        "legs" => "{part.profile.legs.map(leg => unit.figure(leg)).join(" + ")}"
        "length" => if part.cut is some(cut) { <strong>{unit.show(cut.length)}</strong> }
        "status" => <div class="statuses"><Status part={part}/><ShiftMark setup={part.setup}/></div>
        else => "{@table.cell_text(row, field)}"
      }
    }
  </DataTable>
}

view Status(part: ListedPart) {
  if part.cut is none {
    <span class="status danger">"No length now"</span>
  } else if part.setup.is_retired {
    <span class="status danger">"Setup retired"</span>
  } else if part.cut?.length != part.length_when_saved {
    <span class="status warning">"Was {part.setup.spec.unit.show(part.length_when_saved)}"</span>
  } else {
    <span class="status success">"Unchanged"</span>
  }
}
