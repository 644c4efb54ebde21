// Puts a part's name and the time of printing at the foot of every sheet. A length follows its
// setup's tests, so two printouts of one part can differ.
import locale
import ./outage

var printed_at = Clock.now()

// This is for a printout that's made from the browser's own menu.
task note_time {
  loop {
    await Window.wait_for(["beforeprint"])
    @printed_at = Clock.now()
  }
}

// The page may get no turn to redraw once it has asked to print, so the time is drawn first.
pub fn print() {
  @printed_at = Clock.now()
  await next_draw()
  Window.print()
}

pub view Printout(name: Str, children: view()) {
  <div class="printout">
    children()
    <div class="sheet-foot print-only">
      if outage.is_stale { <em>"May be out of date"</em> }
      <strong>{name}</strong>
      <time>"Printed {locale.date_time(@printed_at)}"</time>
    </div>
  </div>
}
