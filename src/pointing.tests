// Scenes that point at the plot's marks, by where they are on the screen.
import test_tabs { BoundingBox, BrowserTab, css, role }
import server/scenarios { wait }
import ../share/lengths { Measurement }
import ./main { play }
import ./helpers/accounts { invited, signed_in }
import ./helpers/requests { add_setup, report_all }
import ./helpers/samples { steel }

with scenarios, test_tabs

// Points at whatever is on top there, and returns the tooltip.
fn point_at_middle(tab: BrowserTab, dot: BoundingBox) -> List<Text> {
  frame = tab.bounding_box(css(".frame"))
  (x, y) = (dot.x + dot.width / 2.0, dot.y + dot.height / 2.0)
  tab.point_at(css(".frame"), x - frame.x, y - frame.y)
  wait(400ms)
  tab.texts(role(:tooltip))
}

test "the middle of each of 50 dots names its own test, and a click opens it" {
  set_time_limit(2m)
  differences: [Measurement] = [2.65, 2.65, 2.62, 2.68, 2.7]
  play(() => {
    (foreman, ann) = (signed_in("foreman"), invited("ann"))
    id = add_setup(foreman, steel)
    for i in 0..50 {
      report_all(if i % 2 == 0 { ann } else { foreman }, id, [differences[i % 5]])
    }

    tab = foreman.open_tab("/setups/{id}")
    tab.resize(each(1280, 1024), 800)
    dots = tab.bounding_boxes(css(".mark .counted"))
    expect dots.size == 50 and point_at_middle(tab, dots[5]) == ["Test 6 by Foreman: 2.65 mm"]
    for i, dot in dots {
      author = if i % 2 == 0 { "ann" } else { "Foreman" }
      expect point_at_middle(tab, dot)
        == ["Test {i + 1} by {author}: {steel.unit.show(differences[i % 5])}"]
    }

    _ = point_at_middle(tab, dots[5])
    tab.pointer_down()
    tab.pointer_up()
    expect tab.texts(css("dialog h2")) == ["Test 6"]
  })
}
