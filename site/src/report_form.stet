// The form in which an operator reports a test strip.
import calls
import editing { Draft }
import page
import widgets/toasts
import ../../share/bends { Bend, Summary }
import ../../share/lengths { Unit }
import ../../share/specs { Spec }
import ../../src/strips { Report }
import ./layout { Field }

pub view ReportForm(setup_id: Str, spec: Spec, summary: Summary?) {
  var draft = Draft<Report>.blank()
  live decision = calls.deciding_on(spec)
  live symbol = spec.unit.symbol

  <form
    class="card"
    edits={edit @draft}
    key={setup_id}
    on.submit={
      number = await Server.strips.report(setup_id, @decision.seen, form)
      form.reset()
      toasts.show("Saved as test {number}.", kind: :success)
      Window.focus("flat")
    }
  >
    <h2>"Report a test strip"</h2>
    <HowToMeasure/>
    <div class="fields">
      <Field
        label="Flat ({@symbol})"
        id="flat"
        inputmode="decimal"
        value={edit @draft.flat}
        required
      />
      <Field label="Leg A ({@symbol})" inputmode="decimal" value={edit @draft.leg_a} required/>
      <Field label="Leg B ({@symbol})" inputmode="decimal" value={edit @draft.leg_b} required/>
    </div>
    <Field label="Note (optional)" placeholder="Coil, grain direction…" value={edit @draft.note}/>
    if @draft.value() is some(typed) {
      <Preview typed={typed} unit={spec.unit} summary={summary}/>
    }
    <button class="primary">"Report test"</button>
  </form>
}

// Shows the difference before it's saved, while a slip of the finger is still easy to put right.
view Preview(typed: Report, unit: Unit, summary: Summary?) {
  if bends.objection(typed.flat, typed.leg_a, typed.leg_b) is none {
    difference = Bend { flat: typed.flat, leg_a: typed.leg_a, leg_b: typed.leg_b }.difference()
    took = "This bend took {unit.show(difference)}."
    if summary is some(usual) and usual.is_far_from(difference) {
      <output class="alert warning">
        "{took} The median is {unit.show(usual.median)}, so check your numbers first."
      </output>
    } else {
      <output class="alert">{took}</output>
    }
  }
}

pub view HowToMeasure() {
  <svg
    class="drawing"
    viewBox="0 0 300 92"
    role="img"
    aria-label="Measure the strip flat, bend it to a right angle, and measure both legs on the outside."
  >
    <path class="sheet" d="M6 56H126M206 4V48a8 8 0 0 0 8 8H290"/>
    <path
      class="dimension"
      d="M6 65v10m0-5H126m0-5v10M203 65v10m0-5H290m0-5v10M187 4h10m-5 0V59m-5 0h10"
    />
    <path class="dimension" d="M140 40h18m-5-5 5 5-5 5"/>
    <text x="66" y="83">"Flat"</text>
    <text x="180" y="32">"A"</text>
    <text x="246" y="83">"B"</text>
    <text x="230" y="38">"90°"</text>
  </svg>
}
