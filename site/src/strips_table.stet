// A setup's tests, newest first.
import fields
import locale
import extra/data_table { DataTable }
import ../../share/lengths { Length, Unit }
import ../../src/strips { ListedStrip }

data Row { test: ListedStrip, difference: Length }

Row is fields.Fields

pub view StripsTable(tests: List<ListedStrip>, unit: Unit) {
  live rows = tests.map(test => Row { test, difference: test.bend.difference() })
  live columns = [
    data_table.column("test.number", "Test"),
    data_table.column("test.author", "By", filter: true),
    data_table.column("test.reported_at", "Date"),
    data_table.column("test.bend.flat", "Flat"),
    data_table.column("test.bend.leg_a", "Leg A"),
    data_table.column("test.bend.leg_b", "Leg B"),
    data_table.column("difference", "Difference"),
    data_table.column("test.note", "Note", cell_class: "wrap"),
  ]
  live table =
    data_table.table(@rows, row => "{row.test.number}", @columns, default_sort: "-test.number")

  <DataTable table={@table} label="Tests">
    view cell(row, field) {
      match field {
        "test.reported_at" => "{locale.moment_date(row.test.reported_at)}"
        "test.bend.flat" => "{unit.figure(row.test.bend.flat)}"
        "test.bend.leg_a" => "{unit.figure(row.test.bend.leg_a)}"
        "test.bend.leg_b" => "{unit.figure(row.test.bend.leg_b)}"
        "difference" => <strong>{unit.show(row.difference)}</strong>
        else => "{@table.cell_text(row, field)}"
      }
    }
  </DataTable>
}
