// Where anyone enters a new part's legs, and gets its cutting length as they type.
import locale
import router
import widgets/menus
import ../../share/profiles { Profile }
import ../../share/specs { Spec }
import ../../src/parts
import ../../src/setups { ListedSetup }
import ./cut_sheet { CutSheet }
import ./layout { Shell }
import ./legs_editor { LegsEditor }
import ./other_tooling { OtherTooling }
import ./outcomes
import ./printout { Printout }

view CutScreen(edit setup: Text = "") at "/cut" in Shell {
  live listed = await Server.setups.list()
  live in_use = @listed.filter(it => not it.is_retired)
  live chosen = @listed.first_where(it => it.id == @setup)

  // The row that was chosen goes, and the new answer may be a screen or more above it.
  fn switch_to(id: Str) {
    @setup = id
    Window.focus("outcome")
    Window.scroll_to("outcome")
  }

  <title>"Cut a part"</title>
  <header>
    <hgroup>
      <h1>"Cut a part"</h1>
      <p>"Give each leg's outside length, from one edge of the part to the other."</p>
    </hgroup>
  </header>
  <Printout name="Unsaved part">
    <div class="with-sidebar sidebar-first">
      <div class="card stack">
        <SetupSelect listed={@in_use} chosen={@chosen} on.choose={@setup = value}/>
        <LegsEditor setup_unit={@chosen?.spec.unit}/>
      </div>
      <div id="outcome" class="stack" tabindex="-1">
        if @chosen is some(chosen) {
          <NewPartSheet setup={chosen}/>
          if legs_editor.unit is some(unit) and legs_editor.profile_in(unit) is some(profile) {
            <OtherTooling
              own={chosen}
              listed={@listed}
              legs={profile.legs}
              legs_unit={unit}
              on.choose={switch_to(value)}
            />
          }
        } else if @in_use.is_empty() {
          <p class="empty">"No setups are in use. A foreman has to list one first."</p>
        } else {
          <p class="empty">"Choose the setup that will bend this part."</p>
        }
      </div>
    </div>
  </Printout>
}

view NewPartSheet(setup: ListedSetup) {
  live profile = legs_editor.profile_in(setup.spec.unit)
  live outcome = outcomes.on_chosen_setup(setup, @profile?.legs, legs_editor.unit)

  <CutSheet setup={setup} profile={@profile} outcome={@outcome}/>
  if @outcome is :cut(_, _) and @profile is some(profile) {
    <SaveForm setup_id={setup.id} profile={profile}/>
  }
}

view SaveForm(setup_id: Str, profile: Profile) {
  <form
    class="card row"
    on.submit={
      id = await Server.parts.save(setup_id, profile, form)
      form.reset()
      router.push("/parts/{id}")
    }
  >
    <div>
      <input
        name="name"
        aria-label="Part name"
        placeholder="Part name or drawing number"
        autocomplete="off"
        required
      />
    </div>
    <button class="primary">"Save part"</button>
  </form>
}

// A plain select would cut off the tooling, which may be all that tells two setups apart.
view SetupSelect(listed: List<ListedSetup>, chosen: ListedSetup?, on.choose: Text) {
  <menus.Select class="setup-select" popup_label="Setup" disabled={listed.is_empty()}>
    view label() {
      if chosen is some(setup) { <SpecLines spec={setup.spec}/> } else { "Choose a setup" }
    }
    for setup in by_metal_and_thickness(listed) {
      <menus.Option
        selected={setup.id == chosen?.id}
        aria-label={setup.spec.name()}
        on.click={on.choose(setup.id)}
      >
        <SpecLines spec={setup.spec}/>
      </menus.Option>
    }
  </menus.Select>
}

view SpecLines(spec: Spec) {
  <span class="spec-lines"><strong>{spec.sheet()}</strong><small>{spec.tooling}</small></span>
}

fn by_metal_and_thickness(listed: [ListedSetup]) -> List<ListedSetup> {
  var sorted = listed.sorted_by(setup => setup.spec.true_thickness())
  locale.sort_by(edit sorted, setup => setup.spec.metal)
  sorted
}
