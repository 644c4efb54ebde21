// One setup: what its bends take, the tests that say so, and the form for another.
import calls
import icons { Icon }
import widgets/dialog
import ../../share/bends { Summary }
import ../../share/lengths { Unit }
import ../../src/account
import ../../src/setups { ListedSetup }
import ../../src/starts
import ../../src/strips
import ./layout { Shell }
import ./plot { Plot }
import ./report_form { ReportForm }
import ./setup_forms { EditSetupDialog }
import ./shift_warning { ShiftWarning }
import ./standing
import ./start_dialog { StartDialog }
import ./start_notes { StartRecord }
import ./strip_dialog { StripDialog }
import ./strips_table { StripsTable }

view SetupScreen(id: Text) at "/setups/{id}" in Shell {
  live setup = await Server.setups.one(id)
  live tests = await Server.strips.list(id)
  live record = await Server.starts.list(id)
  live is_foreman = await Server.account.is_foreman()
  live unit = @setup.spec.unit
  var opened: Int? = none
  var is_starting = false

  <title>{@setup.spec.name()}</title>
  <header>
    <hgroup><h1>{@setup.spec.sheet()}</h1><p>{@setup.spec.tooling}</p></hgroup>
    if @is_foreman {
      <ForemanButtons setup={@setup} on.start={@is_starting = true}/>
    }
    <a class="button" href="/cut?setup={id}"><Icon name={icons.ruler}/>"Get a cutting length"</a>
  </header>
  if not @setup.note.is_blank() { <p class="alert note">{@setup.note}</p> }
  <ShiftWarning setup={@setup}/>
  <div class="with-sidebar">
    <div class="stack">
      if @setup.summary is some(summary) {
        <Figures summary={summary} unit={@unit}/>
      } else {
        <p class="empty">"No test counts yet, so this setup can't give a cutting length."</p>
      }
      if not @tests.is_empty() and (@setup.summary is not none or @setup.start is not none) {
        <Plot tests={@tests} setup={@setup} on.open={@opened = value}/>
      }
    </div>
    if @setup.is_retired {
      <p class="alert warning">
        "This setup is retired. Its tests stay on record, and it takes no more."
      </p>
    } else {
      <ReportForm setup_id={id} spec={@setup.spec} summary={@setup.summary}/>
    }
  </div>
  if not @record.is_empty() { <StartRecord starts={@record}/> }
  if not @tests.is_empty() {
    <section>
      <hgroup>
        <h2>"Tests"</h2><p>"Open one to see its history, exclude it or put it back."</p>
      </hgroup>
      <StripsTable tests={@tests} setup={@setup} on.open={@opened = value}/>
    </section>
  }
  if @is_starting {
    <StartDialog
      setup={@setup}
      tests={@tests}
      record={@record}
      on.close={@is_starting = false}
      key={id}
    />
  }
  if @tests.first_where(it => it.number == @opened) is some(test) {
    <StripDialog
      setup_id={id}
      test={test}
      is_earlier={standing.is_earlier(test, @setup)}
      unit={@unit}
      on.close={@opened = none}
      key={test.number}
    />
  }
}

view Figures(summary: Summary, unit: Unit) {
  <dl class="stats">
    <div><dt>"Median difference"</dt><dd>{unit.show(summary.median)}</dd></div>
    <div><dt>"Range"</dt><dd>{unit.show_range(summary.lowest, summary.highest)}</dd></div>
    <div><dt>"Tests that count"</dt><dd>{summary.count}</dd></div>
  </dl>
}

view ForemanButtons(setup: ListedSetup, on.start) {
  live decision = calls.deciding_on(setup.spec)
  var is_editing = false

  <div class="row foreman-actions" role="group" aria-label="Foreman's actions">
    <button class="ghost" on.click={@is_editing = true}>"Edit"</button>

    // A setup with no tests has nowhere else to start from.
    if setup.is_spec_fixed and not setup.is_retired {
      <button class="ghost" on.click={on.start()}>"Start afresh"</button>
    }
    <button
      class="ghost"
      on.click={
        if setup.is_retired {
          await Server.setups.set_retired(setup.id, @decision.seen, false)
        } else if await dialog.confirm("Retire this setup?", about_retiring, accept: "Retire it") {
          await Server.setups.set_retired(setup.id, @decision.seen, true)
        }
      }
    >
      if setup.is_retired { "Put back in use" } else { "Retire" }
    </button>
  </div>
  if @is_editing {
    <EditSetupDialog setup={setup} on.close={@is_editing = false}/>
  }
}

const about_retiring = "It will take no more tests. For a new coil or a reground die, start it afresh instead, so that its saved parts follow."
