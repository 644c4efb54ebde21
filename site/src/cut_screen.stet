// Where anyone enters a new part's legs, and gets its cutting length as they type.
import locale
import ../../src/setups { ListedSetup }
import ./cut_sheet { CutSheet }
import ./layout { Shell }
import ./legs_editor { LegsEditor }

view CutScreen(edit setup: Text = "") at "/cut" in Shell {
  live listed = await Server.setups.list()
  live chosen = @listed.first_where(it => it.id == @setup)

  <title>"Cut a part"</title>
  <header>
    <hgroup>
      <h1>"Cut a part"</h1>
      <p>"Give each leg's outside length, from one edge of the part to the other."</p>
    </hgroup>
  </header>
  <div class="with-sidebar sidebar-first">
    <div class="card stack">
      <SetupSelect listed={@listed} id={edit @setup}/>
      <LegsEditor symbol={@chosen?.spec.unit.symbol else ""}/>
    </div>
    <div class="stack">
      if @chosen is some(chosen) {
        <CutSheet setup={chosen} profile={legs_editor.profile}/>
      } else {
        <p class="empty">"Choose the setup that will bend this part."</p>
      }
    </div>
  </div>
}

view SetupSelect(listed: List<ListedSetup>, edit id: Text) {
  <label>
    "Setup"
    <select value={edit @id}>
      <option value="">"Choose…"</option>
      for setup in by_metal_and_thickness(listed) {
        <option value={setup.id}>{setup.spec.name()}</option>
      }
    </select>
  </label>
}

fn by_metal_and_thickness(listed: [ListedSetup]) -> List<ListedSetup> {
  var sorted = listed.sorted_by(setup => setup.spec.true_thickness())
  locale.sort_by(edit sorted, setup => setup.spec.metal)
  sorted
}
