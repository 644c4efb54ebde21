// One test in full, with its history, and a form to exclude it or put it back.
import calls
import icons { Icon }
import locale
import widgets/dialog { Dialog }
import ../../share/bends { Bend }
import ../../share/lengths { Unit }
import ../../src/strips { ListedRuling, ListedStrip }

pub view StripDialog(setup_id: Str, test: ListedStrip, is_earlier: Bool, unit: Unit, on.close) {
  <Dialog aria-label="Test {test.number}" on.close={on.close()}>
    <div class="stack">
      <div class="row">
        <hgroup>
          <h2>"Test {test.number}"</h2>
          <p>"By {test.author}, {locale.date_time(test.reported_at)}"</p>
        </hgroup>
        <button class="ghost icon end" aria-label="Close" on.click={on.close()}>
          <Icon name={icons.x}/>
        </button>
      </div>
      Bend { flat, leg_a, leg_b } = test.bend
      <p class="working">
        "{unit.figure(leg_a)} + {unit.figure(leg_b)} − {unit.figure(flat)} = "
        <strong>{unit.show(test.bend.difference())}</strong>
      </p>
      if not test.note.is_blank() { <p class="note">{test.note}</p> }
      if is_earlier {
        <p class="alert">
          "This test is earlier than the setup's start, so it doesn't count, whether or not it's excluded."
        </p>
      }
      if not test.rulings.is_empty() { <History rulings={test.rulings}/> }
      if test.offer.refusal is some(why) {
        <p class="muted">{why}</p>
      } else {
        <RulingForm setup_id={setup_id} test={test} on.done={on.close()} key={test.offer.verdict}/>
      }
    </div>
  </Dialog>
}

view History(rulings: List<ListedRuling>) {
  <ol class="list history">
    for i, ruling in rulings key i {
      <li>
        <div class="note">{describe(ruling)}<small>{locale.date_time(ruling.at)}</small></div>
      </li>
    }
  </ol>
}

pub fn describe(ruling: ListedRuling) -> Text {
  done = if ruling.verdict is :exclude { "Excluded" } else { "Put back" }
  if ruling.reason.is_blank() {
    "{done} by {ruling.by}"
  } else {
    "{done} by {ruling.by}: {ruling.reason}"
  }
}

view RulingForm(setup_id: Str, test: ListedStrip, on.done) {
  live decision = calls.deciding_on(Int(test.rulings.size))

  <form
    on.submit={
      await Server.strips.rule_on(setup_id, test.number, @decision.seen, test.offer.verdict, form)
      await on.done()
    }
  >
    <div>
      <label>
        if test.offer.needs_reason { "Reason" } else { "Reason (optional)" }
        <textarea name="reason" rows="2" placeholder="The whole shop will see this."></textarea>
      </label>
    </div>
    <footer>
      match test.offer.verdict {
        :exclude => <button class="danger">"Exclude this test"</button>
        :restore => <button class="primary">"Put this test back"</button>
      }
    </footer>
  </form>
}
