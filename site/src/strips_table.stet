// A setup's tests, newest first.
import fields
import locale
import extra/data_table { DataTable, FilterOption }
import ../../share/lengths { Length }
import ../../src/setups { ListedSetup }
import ../../src/strips { ListedStrip }
import ./standing { Standing }
import ./strip_dialog

data Row { test: ListedStrip, difference: Length, standing: Standing, remark: Text }

Row is fields.Fields

fn Row.new(test: ListedStrip, setup: ListedSetup) -> Row {
  Row {
    test,
    difference: test.bend.difference(),
    standing: Standing.of(test, setup),
    remark: remark(test),
  }
}

pub view StripsTable(tests: List<ListedStrip>, setup: ListedSetup, on.open: Int) {
  live rows = tests.map(test => Row(test, setup))
  live columns = [
    data_table.column("test.number", "Test"),
    data_table.column("test.author", "By", filter: true),
    data_table.column("test.reported_at", "Date"),
    data_table.column("test.bend.flat", "Flat", cell_class: "wide-only"),
    data_table.column("test.bend.leg_a", "Leg A", cell_class: "wide-only"),
    data_table.column("test.bend.leg_b", "Leg B", cell_class: "wide-only"),
    data_table.column("difference", "Difference", cell_class: "card-top"),
    data_table.column("standing", "Status", options: Standing.all.map(it => FilterOption {
      value: it.name,
      label: it.label,
    })),
    data_table.column("remark", "Note", cell_class: "wrap", also_shows: ["test.note"]),
  ]
  live table =
    data_table.table(@rows, row => "{row.test.number}", @columns, default_sort: "-test.number")

  <DataTable table={@table} label="Tests" class="strips">
    view cell(row, field) {
      (number, unit) = (row.test.number, setup.spec.unit)
      match field {
        "test.number" => <button
          class="link row-link"
          aria-label="Open test {number}"
          on.click={on.open(number)}
        >
          {number}
        </button>
        "test.reported_at" => "{locale.moment_date(row.test.reported_at)}"
        "test.bend.flat" => "{unit.figure(row.test.bend.flat)}"
        "test.bend.leg_a" => "{unit.figure(row.test.bend.leg_a)}"
        "test.bend.leg_b" => "{unit.figure(row.test.bend.leg_b)}"
        "difference" => <strong>{unit.show(row.difference)}</strong>
        "standing" => <span class="status {row.standing.tone}">{row.standing.label}</span>
        else => "{@table.cell_text(row, field)}"
      }
    }
  </DataTable>
}

// Why a test was excluded matters more than its own note, which its dialog still has.
fn remark(test: ListedStrip) -> Text {
  if test.is_excluded and test.rulings.last() is some(ruling) {
    strip_dialog.describe(ruling)
  } else {
    test.note
  }
}
