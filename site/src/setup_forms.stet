// The foreman's forms for a setup.
import editing { Draft }
import router
import text_search
import widgets/combobox { Combobox }
import widgets/dialog { Dialog }
import ../../share/lengths { Unit }
import ../../share/names { steers_direction }
import ../../share/specs { Spec }
import ../../src/setups { Details, ListedSetup, Note }
import ./layout { Field }

pub view NewSetupDialog(on.close) {
  var draft = Draft<Details>.blank()

  <Dialog aria-label="New setup" on.close={on.close()}>
    <form
      edits={edit @draft}
      key={1}
      on.submit={
        id = await Server.setups.add(form)
        router.push("/setups/{id}")
      }
    >
      <h2>"New setup"</h2>
      <SpecFields spec={edit @draft.spec}/>
      <NoteAndButtons note={edit @draft.note} on.cancel={on.close()}/>
    </form>
  </Dialog>
}

pub view EditSetupDialog(setup: ListedSetup, on.close) {
  var draft = Draft.of(Details { spec: setup.spec, note: setup.note })

  <Dialog aria-label="Edit setup" on.close={on.close()}>
    <form
      edits={edit @draft}
      key={setup.id}
      on.submit={
        await Server.setups.update(setup.id, form)
        on.close()
      }
    >
      <h2>"Edit setup"</h2>
      // If the first test arrives partway through an edit, the fields stay until that's undone.
      if setup.is_spec_fixed and @draft.spec.value() == setup.spec {
        <p class="muted">"This setup has tests, so its metal, thickness and tooling are fixed."</p>
      } else {
        <SpecFields spec={edit @draft.spec}/>
      }
      <NoteAndButtons note={edit @draft.note} on.cancel={on.close()}/>
    </form>
  </Dialog>
}

view SpecFields(edit spec: Draft<Spec>) {
  live listed = Server.setups.list()
  live known = (@listed else []).map(setup => setup.spec)

  <NameField
    label="Metal"
    placeholder="Stainless 304"
    known={@known.map(it => Text(it.metal))}
    typed={@spec.metal.text()}
    on.enter={editing.enter(edit @spec.metal, value)}
    form-part={edit @spec.metal}
  />
  <div class="fields">
    <Field label="Thickness" inputmode="decimal" value={edit @spec.thickness} required/>
    <label>
      "Unit"
      <select value={edit @spec.unit}>
        for unit in Unit.all { <option value={unit.name}>{unit.label}</option> }
      </select>
    </label>
  </div>
  <NameField
    label="Tooling"
    placeholder="V12 die, R1 punch"
    known={@known.map(it => Text(it.tooling))}
    typed={@spec.tooling.text()}
    on.enter={editing.enter(edit @spec.tooling, value)}
    form-part={edit @spec.tooling}
  />
}

view NoteAndButtons(edit note: Draft<Note>, on.cancel) {
  <div><label>"Note for operators (optional)" <textarea value={edit @note}></textarea></label></div>
  <footer>
    <button type="button" on.click={on.cancel()}>"Cancel"</button>
    <button class="primary">"Save setup"</button>
  </footer>
}

// Offers the names that are already in use, so that each is spelled one way. It leaves out any that
// would be refused as a new name.
view NameField(label: Str, typed: Str, known: [Text], on.enter: Text, ...Combobox) {
  live offered = Set.of(known)
    .into_list()
    .filter(
      name => name != typed and text_search.contains(name, typed) and not steers_direction(name)
    )

  <div>
    <label>
      {label}
      <Combobox
        text={typed}
        options={@offered}
        on.input={on.enter(value)}
        on.pick={on.enter(value)}
        required
        ...
      >
        view row(name) { {name} }
      </Combobox>
    </label>
  </div>
}
