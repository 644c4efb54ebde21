// What the screens say of a setup's fresh starts.
import locale
import ../../src/setups { ListedSetup }
import ../../src/starts { ListedStart }

pub fn describe(start: ListedStart) -> Text {
  "Started afresh from test {start.first_number} on {locale.moment_date(start.at)}: {start.reason}"
}

// Goes with a length, or with the reason that there's none.
pub view StartNote(setup: ListedSetup) {
  if setup.start is some(start) { <p class="start-note">{describe(start)}</p> }
}

// Lists every start, with the one in force first.
pub view StartRecord(starts: List<ListedStart>) {
  <section>
    <hgroup>
      <h2>"Fresh starts"</h2><p>"The latest is in force. Tests before it no longer count."</p>
    </hgroup>
    <ol class="list starts">
      for i, start in reverse starts key i {
        <li>
          <div class="note">
            "From test {start.first_number}: {start.reason}"
            <small>"By {start.by}, {locale.date_time(start.at)}"</small>
          </div>
          if i == starts.size - 1 { <span class="badge">"In force"</span> }
        </li>
      }
    </ol>
  </section>
}
