// The fields for a new part's legs. What's in them lasts until the tab is closed or signed out.
import editing { Draft }
import icons { Icon }
import json { Json }
import storage
import widgets/dialog
import widgets/toasts
import ../../share/cutting { Legs, most_legs }
import ../../share/lengths { Measurement, Unit }
import ../../share/profiles { Fold, Profile }

// `fold` is the bend that comes before the leg, so the first row's isn't used.
data LegRow { key id: Int, field: Draft<Measurement>, fold: Fold }

// Its field has the length as a person would write it, as "4" and not "4.0000".
fn LegRow.new(id: Int, length: Measurement?, fold: Fold) -> LegRow {
  var field = Draft<Measurement>.blank()
  if length is some(known) {
    editing.enter(edit field, known.text().without_trailing_zeros())
  }

  LegRow { id, field, fold }
}

fn LegRow.length(self) -> Measurement? { @field.value() }
fn LegRow.is_blank(self) -> Bool { @field.text().is_blank() }
fn LegRow.clear(edit self) { @field = Draft<Measurement>.blank() }

data KeptRow { key id: Int, length: Measurement? = none, fold: Fold = :up }

KeptRow is Json

data KeptLegs { rows: List<KeptRow> = [KeptRow { id: 0 }, KeptRow { id: 1 }], unit: Unit? = none }
  where not rows.is_empty()

KeptLegs is Json

// Each tab has its own, so that two parts can be worked on side by side.
live kept = storage.slot("legs", KeptLegs {}, area: :session, shows_notice: false)

var rows = @kept.value.rows.map(row => LegRow(row.id, row.length, row.fold))
var next_id = (@rows.map(row => row.id).max() else 0) + 1
live is_blank = @rows.all(row => row.is_blank())

// What the fields are in. It follows the setup while they're blank, or if they have no unit yet.
var field_unit = @kept.value.unit

// Legs that are all blank have no unit, and nor do those entered before any setup is chosen.
pub live unit = if @is_blank { none } else { @field_unit }

task keep_rows {
  restart on @rows, @unit

  to_keep = @rows.map(row => KeptRow { id: row.id, length: row.length(), fold: row.fold })
  @kept.set(KeptLegs { rows: to_keep, unit: @unit })
}

// This is the only way to get the legs, so that no screen can take them for another unit. It's also
// none while any leg is blank, since leaving one out would give too short a length.
pub fn profile_in(wanted: Unit) -> Profile? {
  if @unit != wanted or @rows.any(row => row.length() is none) { return none }
  legs = try Legs.of(@rows.filter_map(row => row.length()))
  Profile { legs, folds: @rows[1..].map(row => row.fold) }
}

fn add_row(length: Measurement?, fold: Fold) {
  @rows.push(LegRow(@next_id, length, fold))
  @next_id += 1
}

pub fn start_from(saved: Profile, saved_in: Unit) {
  @field_unit = saved_in
  @rows.clear()
  for i, leg in saved.legs {
    add_row(leg, if i == 0 { :up } else { saved.folds[i - 1] })
  }
}

table Shape | label: Str | outline: Literal {
  angle     | "Angle"    | "M6 4v15h14"
  channel   | "Channel"  | "M4 6v12h16V6"
  zed       | "Zed"      | "M3 6h9v12h9"
  hat       | "Hat"      | "M1 18h6V7h10v11h6"
}

fn Shape.folds(self) -> List<Fold> {
  match self {
    :angle => [:up]
    :channel => [:up, :up]
    :zed => [:down, :up]
    :hat => [:up, :down, :down, :up]
  }
}

// Keeps the lengths of as many legs as the new shape has, and asks before it erases any others.
action reshape(shape: Shape) {
  skip if running

  folds = shape.folds()
  size = folds.size + 1
  at_risk = @rows[min(size, @rows.size)..].count(row => row.length() is not none)
  if at_risk > 0 {
    is_agreed = await dialog.confirm(
      "Drop {at_risk.with_noun("leg", "legs")}?",
      detail: "{shape.label} has only {size} legs, so each length after leg {size} would be erased.",
      accept: "Drop",
      is_destructive: true,
    )
    if not is_agreed { return }
  }

  @rows.truncate(size)
  while @rows.size < size { add_row(none, :up) }
  for i, fold in folds { @rows[i + 1].fold = fold }
}

pub view LegsEditor(setup_unit: Unit?) {
  task follow_setup {
    restart on @unit, setup_unit

    if @unit is none { @field_unit = setup_unit }
  }

  <ShapeButtons/>
  <div class="legs">
    for i, row in @rows { <LegFields row={row} index={i}/> }
  </div>
  <button type="button" disabled={@rows.size >= most_legs} on.click={add_row(none, :up)}>
    <Icon name={icons.plus}/>"Add a leg"
  </button>
}

// Takes the place of a length while the legs are in one unit and the setup is in the other.
pub view OtherUnit(legs_unit: Unit, setup_unit: Unit) {
  <div class="card stack other-unit">
    <p class="alert warning" role="alert">
      "These legs are in {legs_unit.label.lower_ascii()}, but this setup is in {setup_unit.label.lower_ascii()}. Nothing is converted."
    </p>
    <div class="row">
      <button type="button" on.click={for edit row in @rows { row.clear() }}>
        "Clear the legs"
      </button>
      <button type="button" on.click={@field_unit = setup_unit}>
        "Keep the numbers, in {setup_unit.label.lower_ascii()}"
      </button>
    </div>
  </div>
}

view ShapeButtons() {
  live folds = @rows[1..].map(row => row.fold)

  <div class="shapes" role="group" aria-label="Shape">
    for shape in Shape.all {
      <button type="button" aria-pressed={shape.folds() == @folds} on.click={reshape(shape)}>
        <svg viewBox="0 0 24 24" aria-hidden="true"><path d={shape.outline}/></svg>
        {shape.label}
      </button>
    }
  </div>
}

// The fields are tied straight to `rows`, by which the page knows that their text outlasts the
// screen. Through an `edit` parameter it can't tell, and says after a save that the text was lost.
view LegFields(row: LegRow, index: Int) {
  live is_invalid = not row.is_blank() and row.length() is none
  number = index + 1

  <div class="leg">
    <label for="leg-{row.id}">"Leg {number}"</label>
    <div class="input">
      <input
        id="leg-{row.id}"
        inputmode="decimal"
        autocomplete="off"
        value={edit @rows[index].field}
        aria-invalid={@is_invalid}
        on.change={
          if @is_invalid {
            toasts.show(
              "Leg {number} has to be above 0 and up to 100,000, with up to four decimals.",
              kind: :error,
            )
            @rows[index].clear()
          }
        }
      />
      <span>{@field_unit?.symbol else ""}</span>
    </div>
    if number > 1 {
      <select aria-label="Bend before leg {number}" value={edit @rows[index].fold}>
        <option value="up">"Up"</option>
        <option value="down">"Down"</option>
      </select>
    }
    <button
      type="button"
      class="ghost icon"
      aria-label="Remove leg {number}"
      disabled={@rows.size <= 2}
      on.click={@rows.retain(other => other.id != row.id)}
    >
      <Icon name={icons.x}/>
    </button>
  </div>
}
