// The foreman's forms for a setup.
import editing { Draft }
import text_search
import widgets/combobox { Combobox }
import widgets/dialog { Dialog }
import ../../share/lengths { Unit }
import ../../src/setups { Details }
import ./layout { Field }

pub view NewSetupDialog(on.close) {
  var draft = Draft<Details>.blank()

  <Dialog aria-label="New setup" on.close={on.close()}>
    <form
      edits={edit @draft}
      key={1}
      on.submit={
        _ = await Server.setups.add(form)
        on.close()
      }
    >
      <h2>"New setup"</h2>
      <SetupFields details={edit @draft}/>
      <footer>
        <button type="button" on.click={on.close()}>"Cancel"</button>
        <button class="primary">"Save setup"</button>
      </footer>
    </form>
  </Dialog>
}

view SetupFields(edit details: Draft<Details>) {
  live listed = Server.setups.list()
  live specs = (@listed else []).map(setup => setup.spec)

  <NameField
    label="Metal"
    placeholder="Stainless 304"
    known={@specs.map(spec => Text(spec.metal))}
    typed={@details.spec.metal.text()}
    on.enter={editing.enter(edit @details.spec.metal, value)}
    form-part={edit @details.spec.metal}
  />
  <div class="fields">
    <Field label="Thickness" inputmode="decimal" value={edit @details.spec.thickness} required/>
    <label>
      "Unit"
      <select value={edit @details.spec.unit}>
        for unit in Unit.all { <option value={unit.name}>{unit.label}</option> }
      </select>
    </label>
  </div>
  <NameField
    label="Tooling"
    placeholder="V12 die, R1 punch"
    known={@specs.map(spec => Text(spec.tooling))}
    typed={@details.spec.tooling.text()}
    on.enter={editing.enter(edit @details.spec.tooling, value)}
    form-part={edit @details.spec.tooling}
  />
  <div>
    <label>"Note for operators (optional)" <textarea value={edit @details.note}></textarea></label>
  </div>
}

// Offers the names that are already in use, so that each is spelled one way.
view NameField(label: Str, typed: Str, known: [Text], on.enter: Text, ...Combobox) {
  live offered =
    Set.of(known).into_list().filter(name => name != typed and text_search.contains(name, typed))

  <div>
    <label>
      {label}
      <Combobox
        text={typed}
        options={@offered}
        on.input={on.enter(value)}
        on.pick={on.enter(value)}
        required
        ...
      >
        view row(name) { {name} }
      </Combobox>
    </label>
  </div>
}
