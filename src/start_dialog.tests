// Scenes in the foreman's form for starting afresh.
import test_tabs { BrowserTab, css }
import server/scenarios { becomes_true, wait }
import ../share/profiles { Profile }
import ./main { play }
import ./parts
import ./starts
import ./helpers/accounts { invited }
import ./helpers/requests { add_setup, report_all, retire, save_channel, send_ruling, send_start }
import ./helpers/samples { aluminum, hat, largest_part }
import ./helpers/screens { figures }
import ./helpers/shops { CoilShop, shop_with_a_new_coil }

with scenarios, test_tabs

fn CoilShop.open_form(self) -> BrowserTab {
  tab = @foreman.open_tab("/setups/{@id}")
  tab.click("Start afresh")
  tab
}

fn CoilShop.starts_made(self) -> List<Int> {
  @ann.send(Server.starts.list(@id)).map(start => start.first_number)
}

// The count and the median, and then a line for each saved part.
fn preview(tab: BrowserTab) -> List<Text> { tab.texts(css(".preview dd, dialog tbody tr")) }

test "the form suggests the shift's first test, and shows what would change" {
  play(() => {
    shop = shop_with_a_new_coil()
    _ = shop.ann.send(Server.parts.save(shop.id, Profile { legs: [2.8, 40], folds: [:up] }, "Lip"))
    other_id = add_setup(shop.foreman, aluminum)
    report_all(shop.ann, other_id, [0.21])
    _ = save_channel(shop.ann, other_id, "Tray")
    tab = shop.open_form()
    expect tab.value("From test") == "16"
    expect preview(tab)
      == ["20 → 5", "2.66 mm → 2.85 mm", "Hat 114 139.36 mm 138.60 mm", "Lip 40.14 mm No length"]

    tab.type("Reason", "Coil 4470")
    tab.click("Cancel")
    expect shop.starts_made().is_empty() and figures(tab)[0] == "2.66 mm"

    tab.click("Start afresh")
    tab.click("Confirm the start")
    expect tab.is_visible("Give a reason for starting afresh.")
    tab.type("Reason", "Coil 4471")
    tab.click("Confirm the start")
    expect tab.count(css("dialog")) == 0 and figures(tab) == ["2.85 mm", "2.82 – 2.88 mm", "5"]
    expect tab.has_text(css(".starts"), "From test 16: Coil 4471")
    expect shop.ann.send(Server.parts.list()).map(part => part.cut?.length) == [138.6, none, 149.58]
  })
}

test "with no shift the form suggests the next test, and its figures follow the number" {
  play(() => {
    shop = shop_with_a_new_coil()
    send_start(shop.foreman, shop.id, 16)
    for number in [3, 17] { send_ruling(shop.ann, shop.id, number, :exclude) }
    tab = shop.open_form()
    expect tab.value("From test") == "21"
    expect preview(tab) == ["4 → 0", "2.845 mm → None", "Hat 114 138.62 mm No length"]
    tab.type("From test", "1")
    expect preview(tab) == ["4 → 18", "2.845 mm → 2.66 mm", "Hat 114 138.62 mm 139.36 mm"]

    for typed in ["16", "0", "22", "", "1o", "1.5"] {
      tab.type("From test", "1")
      tab.type("From test", typed)
      expect preview(tab).is_empty() and tab.is_disabled("Confirm the start")
      expect tab.has_text(
        css(".objection"),
        if typed == "16" { "already" } else { "21 for the next" },
      )
    }
  })
}

test "the form has every saved part of a busy setup, a page at a time" {
  play(() => {
    shop = shop_with_a_new_coil()
    for number in 115..=140 {
      _ = shop.ann.send(Server.parts.save(shop.id, hat, "Hat {number}"))
    }

    tab = shop.open_form()
    tab.type("Reason", "Coil 4471")
    expect preview(tab)[2..].size == 25
    tab.click("Next page")
    expect preview(tab)[2..] == ["Hat 139 139.36 mm 138.60 mm", "Hat 140 139.36 mm 138.60 mm"]

    // The table's own buttons don't send the form.
    tab.click(css("dialog th button"))
    expect shop.starts_made().is_empty()
  })
}

test "no length is cut off in the form, however narrow the screen or large the part" {
  play(() => {
    shop = shop_with_a_new_coil()
    _ = shop.ann.send(Server.parts.save(shop.id, largest_part, "W".repeat(80)))
    tab = shop.open_form()
    for width in [320, 390, 700, 1280] {
      tab.resize(width, 900)
      form = tab.bounding_box(css("dialog"))
      cells = tab.bounding_boxes(css("dialog tbody tr > *"))
      expect cells.size == 6
        and cells.all(cell => cell.x + cell.width <= form.x + form.width - 10.0)
    }
  })
}

test "only a foreman is offered a start, on a setup that's in use and has a test" {
  play(() => {
    CoilShop { foreman, ann, id, .. } = shop_with_a_new_coil()
    expect not ann.open_tab("/setups/{id}").is_visible("Start afresh")
    expect not foreman.open_tab("/setups/{add_setup(foreman, aluminum)}").is_visible("Start afresh")
    retire(foreman, id)
    expect not foreman.open_tab("/setups/{id}").is_visible("Start afresh")
  })
}

type Meanwhile = report | exclusion | start

// How the foreman's screen stands when they confirm.
type Touch = lost | regained | kept

test "a start is refused until the foreman has seen what happened meanwhile" {
  set_time_limit(2m)
  (meanwhile, touch) =
    (each(Meanwhile.report, :exclusion, :start), each(Touch.lost, :regained, :kept))
  play(() => {
    (shop, bo) = (shop_with_a_new_coil(), invited("bo", :foreman))
    tab = shop.open_form()
    tab.type("From test", "21")
    tab.type("Reason", "Die reground")
    if touch is not :kept { tab.set_network(:offline) }
    match meanwhile {
      :report => report_all(shop.ann, shop.id, [3.4])
      :exclusion => send_ruling(shop.ann, shop.id, 3, :exclude)
      :start => send_start(bo, shop.id, 16)
    }

    earlier_starts = shop.starts_made()
    wait(2s)
    expect (preview(tab)[0] == "20 → 0") == (touch is not :kept)
    tab.set_network(:ok)
    if touch is :regained { expect becomes_true(1m, () => preview(tab)[0] != "20 → 0") }
    tab.click("Confirm the start")
    wait(5s)
    expect tab.has_text(css("dialog"), "changed since") and shop.starts_made() == earlier_starts
    expect preview(tab) == match meanwhile {
      :report => ["21 → 1", "2.66 mm → 3.40 mm", "Hat 114 139.36 mm 136.40 mm"]
      :exclusion => ["19 → 0", "2.66 mm → None", "Hat 114 139.36 mm No length"]
      :start => ["5 → 0", "2.85 mm → None", "Hat 114 138.60 mm No length"]
    }

    tab.click("Confirm the start")
    expect tab.count(css("dialog")) == 0 and shop.starts_made() == earlier_starts + [21]
  })
}

test "a form that's opened in an outage takes no start until it can show the parts" {
  set_time_limit(2m)
  play(() => {
    shop = shop_with_a_new_coil()
    tab = shop.foreman.open_tab("/setups/{shop.id}")
    tab.set_network(:offline)
    tab.click("Start afresh")
    tab.type("Reason", "Coil 4471")
    wait(each(2s, 2m))
    expect preview(tab).is_empty() and tab.is_disabled("Confirm the start")

    tab.set_network(:ok)
    expect becomes_true(1m, () => preview(tab).last() == "Hat 114 139.36 mm 138.60 mm")
    tab.click("Confirm the start")
    expect shop.starts_made() == [16]
  })
}
