// Puts a part's name and the time of printing at the foot of every sheet. A length follows its
// setup's tests, so two printouts of one part can differ.
import browser
import locale
import ./outage

var printed_at = Clock.now()

// A page is shorter on paper, and after printing, Chromium leaves it scrolled only as far as that.
var scrolled_to = (0.0, 0.0)

fn begin_printing() {
  @printed_at = Clock.now()
  @scrolled_to = (window.scroll_x, window.scroll_y)
}

fn scroll_back() { window.scroll_to(@scrolled_to.0, @scrolled_to.1) }

// These two are for a printout that's made from the browser's own menu.
task before_printing {
  loop {
    await Window.wait_for(["beforeprint"])
    begin_printing()
  }
}

task after_printing {
  loop {
    await Window.wait_for(["afterprint"])
    scroll_back()
  }
}

// Once it has asked to print, the page may get no turn to redraw or hear events until that's over.
pub fn print() {
  begin_printing()
  await next_draw()
  window.print()  // Stet's own `Window.print` would only begin after the next line.
  scroll_back()
}

pub view Printout(name: Str, children: view()) {
  <div class="printout">
    children()
    <div class="sheet-foot print-only">
      if outage.is_stale { <em>"May be out of date"</em> }
      <strong>{name}</strong>
      <time>"Printed {locale.date_time(@printed_at)}"</time>
    </div>
  </div>
}
