// Lists what a part would need on the shop's other setups for its sheet.
import fields
import unicode
import extra/data_table { Query }
import ../../share/cutting { Legs }
import ../../share/lengths { Unit }
import ../../src/setups { ListedSetup }
import ./alternatives
import ./outcomes
import ./setup_marks { SetupMarks }
import ./start_notes { StartNote }

// `on.choose` gets a setup's id.
pub view OtherTooling(
  own: ListedSetup,
  listed: List<ListedSetup>,
  legs: Legs,
  legs_unit: Unit,
  on.choose: Text,
) {
  live others = alternatives.to(own, listed)

  if not @others.is_empty() {
    <section class="other-tooling">
      <h2>"On other tooling"</h2>
      <OthersTable others={@others} legs={legs} legs_unit={legs_unit} on.choose={on.choose(value)}/>
    </section>
  }
}

data Row { setup: ListedSetup }

Row is fields.Fields

view OthersTable(others: List<ListedSetup>, legs: Legs, legs_unit: Unit, on.choose: Text) {
  live rows = others.map(setup => Row { setup })

  // These are kept out of the rows, so that typing a leg doesn't make the whole table again.
  live outcome_by_id =
    Map.of(others, setup => (setup.id, outcomes.on_other_setup(setup, legs, legs_unit)))

  live columns = [
    data_table.column("setup.spec.tooling", "Tooling", sortable: false, cell_class: "wrap"),
    data_table.column("length", "Length", cell_class: "wrap", has_data: false),
    data_table.column("range", "Range", cell_class: "wrap", has_data: false),
    data_table.column("count", "Tests", has_data: false),
    data_table.column("status", "Status", has_data: false),
  ]
  live one_page = Query { page_size: others.size }
  live table = data_table.table(@rows, row => row.setup.id, @columns, @one_page)

  <data_table.Table table={@table} label="On other tooling">
    view cell(row, field) {
      (setup, unit) = (row.setup, row.setup.spec.unit)
      match field {
        "setup.spec.tooling" => <div>
          <button
            type="button"
            class="link row-link tooling"
            aria-label="Use {setup.spec.tooling}"
            on.click={on.choose(setup.id)}
          >
            {unicode.trim(setup.spec.tooling)}
          </button>
          <StartNote setup={setup}/>
        </div>
        "length" => match @outcome_by_id[setup.id] {
          :cut(cut, _) => <span class="figure">{unit.show(cut.length)}</span>
          :no_tests => "No test counts"
          :other_unit(_) => "In {word(unit)}, but the legs are in {word(legs_unit)}"
          :short_leg(position, _) => "Leg {position + 1} is too short"
          :blank_leg => {}  // The list waits for every leg.
        }
        "range" => if @outcome_by_id[setup.id] is :cut(cut, _) {
          <span class="figure">{unit.show_range(cut.shortest, cut.longest)}</span>
        }
        "count" => "{setup.summary?.count else 0}"
        else => <SetupMarks setup={setup}/>
      }
    }
  </data_table.Table>
}

fn word(unit: Unit) -> Text { unit.label.lower_ascii() }
