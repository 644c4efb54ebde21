// One setup: what its bends take, the tests that say so, and the form for another.
import ../../share/bends { Summary }
import ../../share/lengths { Unit }
import ../../src/setups
import ../../src/strips
import ./layout { Shell }
import ./plot { Plot }
import ./report_form { ReportForm }
import ./strips_table { StripsTable }

view SetupScreen(id: Text) at "/setups/{id}" in Shell {
  live setup = await Server.setups.one(id)
  live tests = await Server.strips.list(id)
  live unit = @setup.spec.unit

  <title>{@setup.spec.name()}</title>
  <header>
    <hgroup><h1>{@setup.spec.sheet()}</h1><p>{@setup.spec.tooling}</p></hgroup>
  </header>
  if not @setup.note.is_blank() { <p class="alert note">{@setup.note}</p> }
  <div class="with-sidebar">
    <div class="stack">
      if @setup.summary is some(summary) {
        <Figures summary={summary} unit={@unit}/>
        <Plot tests={@tests} summary={summary} unit={@unit}/>
      } else {
        <p class="empty">"No test counts yet, so this setup can't give a cutting length."</p>
      }
    </div>
    <ReportForm setup_id={id} spec={@setup.spec} summary={@setup.summary}/>
  </div>
  if not @tests.is_empty() {
    <section><h2>"Tests"</h2><StripsTable tests={@tests} unit={@unit}/></section>
  }
}

view Figures(summary: Summary, unit: Unit) {
  <dl class="stats">
    <div><dt>"Median difference"</dt><dd>{unit.show(summary.median)}</dd></div>
    <div><dt>"Range"</dt><dd>{unit.show_range(summary.lowest, summary.highest)}</dd></div>
    <div><dt>"Tests that count"</dt><dd>{summary.count}</dd></div>
  </dl>
}
