// The foreman's form for starting a setup afresh, with what that would do to its figures.
import calls
import fields
import extra/data_table
import widgets/dialog { Dialog }
import ../../share/bends { Summary }
import ../../share/lengths { Unit }
import ../../share/starting
import ../../src/parts { ListedPart }
import ../../src/setups { ListedSetup }
import ../../src/starts { ListedStart, Tally }
import ../../src/strips { ListedStrip }
import ./layout { Field }
import ./outcomes { Outcome }
import ./shift_warning { ShiftWarning }

// The figures and the tally both come from `tests` and `record`, so the server only accepts a start
// whose figures were up to date.
pub view StartDialog(
  setup: ListedSetup,
  tests: List<ListedStrip>,
  record: List<ListedStart>,
  on.close,
) {
  var number: Int? = setup.shift?.first_number else (tests.size + 1)
  live all_parts = Server.parts.list()
  live current = record.last()?.first_number else 1
  live objection = starting.objection(@number else 0, @current, tests.size)
  live decision = calls.deciding_on(Tally {
    tests: tests.size,
    rulings: tests.sum(test => Int(test.rulings.size)),
    starts: record.size,
  })

  <Dialog class="roomy" aria-label="Start afresh" on.close={on.close()}>
    <form
      key={setup.id}
      on.submit={
        chosen = @number else return
        await Server.starts.add(setup.id, @decision.seen, chosen, form)
        await on.close()
      }
    >
      <hgroup>
        <h2>"Start afresh"</h2><p>"Earlier tests will stay on record, but no longer count."</p>
      </hgroup>
      <ShiftWarning setup={setup}/>
      <div>
        <Field
          label="From test"
          inputmode="numeric"
          aria-describedby="next-test"
          value={edit @number}
          required
        />
        <small id="next-test" class="muted">
          "The next to be reported is test {tests.size + 1}."
        </small>
      </div>
      if @objection is some(why) {
        <p class="alert objection" role="status">{why}</p>
      } else if @number is some(number) and @all_parts is some(listed) {
        <Preview
          before={summary_from(tests, @current)}
          after={summary_from(tests, number)}
          saved={listed.filter(part => part.setup.id == setup.id)}
          unit={setup.spec.unit}
        />
      } else {
        <p class="muted" role="status">"Waiting for the setup's saved parts…"</p>
      }
      <div>
        <label>
          "Reason"
          <textarea name="reason" rows="2" placeholder="The whole shop will see this."></textarea>
        </label>
      </div>
      <footer>
        <button type="button" on.click={on.close()}>"Cancel"</button>
        <button class="primary" disabled={@objection is not none or @all_parts is none}>
          "Confirm the start"
        </button>
      </footer>
    </form>
  </Dialog>
}

fn summary_from(tests: [ListedStrip], first_number: Int) -> Summary? {
  counted = tests.filter(test => test.number >= first_number and not test.is_excluded)
  bends.summarize(counted.map(test => test.bend.difference()))
}

data Row { id: Text, name: Text, before: Text, after: Text }

Row is fields.Fields

view Preview(before: Summary?, after: Summary?, saved: List<ListedPart>, unit: Unit) {
  live rows = saved.map(part => Row {
    id: part.id,
    name: part.name,
    before: length(outcomes.of(before, part.profile.legs), unit),
    after: length(outcomes.of(after, part.profile.legs), unit),
  })

  live columns = [
    data_table.column("name", "Saved part", cell_class: "wrap"),
    data_table.column("before", "Before", sortable: false, numeric: true),
    data_table.column("after", "After", sortable: false, numeric: true),
  ]
  live table = data_table.table(@rows, row => row.id, @columns, default_sort: "name")

  <dl class="preview" aria-live="polite">
    <div><dt>"Tests that count"</dt><dd>"{before?.count else 0} → {after?.count else 0}"</dd></div>
    <div><dt>"Median"</dt><dd>"{median(before, unit)} → {median(after, unit)}"</dd></div>
  </dl>
  if not saved.is_empty() {
    <data_table.Table table={@table} label="Saved parts' lengths"/>
    if @table.page_count > 1 { <data_table.Footer table={@table}/> }
  }
}

fn median(summary: Summary?, unit: Unit) -> Text {
  summary.map(it => unit.show(it.median)) else "None"
}

fn length(outcome: Outcome, unit: Unit) -> Text {
  if outcome is :cut(cut, _) { unit.show(cut.length) } else { "No length" }
}
