import test_tabs { BrowserTab, css, open_tab }
import server/scenarios { TestClient, anonymous }
import ./account { joined, signed_in }
import ./main { play }

with scenarios

pub const steel = Spec { metal: "Mild steel", thickness: 1.5, tooling: "V12 die" }
pub const aluminum = Spec { metal: "Aluminum", thickness: 0.125, unit: :inch, tooling: "1 in die" }

// Returns the setup's id.
pub fn add_setup(foreman: TestClient, spec: Spec) -> Text {
  foreman.send(Server.setups.add(Details { spec }))
}

test "a new shop has no setups, and a visitor is asked to sign in" with test_tabs {
  play(() => {
    expect joined("ann").open_tab("/").is_visible("No setups have been listed yet.")
    expect open_tab("/").is_visible("Sign in")
    expect anonymous().send(Server.setups.list()) fails e and e.kind is :signed_out
  })
}

fn fill_in(tab: BrowserTab, metal: Str, thickness: Str, tooling: Str) {
  tab.type("Metal", metal)
  tab.type("Thickness", thickness)
  tab.type("Tooling", tooling)
}

test "a foreman lists a setup, and is told of each mistake" with test_tabs {
  play(() => {
    foreman = signed_in("foreman")
    _ = add_setup(foreman, steel)
    tab = foreman.open_tab("/")
    tab.click("List a setup")
    fill_in(tab, " ", "0", "V12 die")
    tab.click("Save setup")
    expect tab.is_visible("Name the metal, in up to 60 characters.")
    expect tab.is_visible("Enter a length above 0, up to 100,000.")

    fill_in(tab, "Mild steel", "1.5", "V12 die")
    tab.click("Save setup")
    expect tab.is_visible("A setup with that metal, thickness and tooling is already in use.")

    fill_in(tab, "Mild steel", "2", "V12 die")
    tab.click("Save setup")
    specs = foreman.send(Server.setups.list()).map(setup => setup.spec)
    expect specs == [steel, Spec { ..steel, thickness: 2 }]
  })
}

test "the form offers the metals that are already listed" with test_tabs {
  play(() => {
    foreman = signed_in("foreman")
    for spec in [steel, aluminum, Spec { ..steel, thickness: 2 }] { _ = add_setup(foreman, spec) }
    tab = foreman.open_tab("/")
    tab.click("List a setup")
    tab.type("Metal", "ste")
    tab.click(css("[role=option]"))
    expect tab.value("Metal") == "Mild steel"
  })
}

test "setups are listed by metal and then by true thickness" with test_tabs {
  play(() => {
    foreman = signed_in("foreman")
    (thick, quarter_inch) =
      (Spec { ..steel, thickness: 10 }, Spec { ..steel, thickness: 0.25, unit: :inch })
    for spec in [thick, quarter_inch, steel, aluminum] { _ = add_setup(foreman, spec) }
    thicknesses = foreman.open_tab("/").texts(css("tbody tr > :nth-child(2)"))
    expect thicknesses == ["0.125 in", "1.50 mm", "0.250 in", "10.00 mm"]
  })
}

test "a setup can't be listed again in another spelling or unit" {
  play(() => {
    foreman = signed_in("foreman")
    _ = add_setup(foreman, aluminum)
    twin = each(
      Spec { ..aluminum, metal: " ALUMINUM ", tooling: "1in  die" },
      Spec { ..aluminum, thickness: 3.175, unit: :mm },
    )
    expect add_setup(foreman, twin) fails e and e.message.contains("already in use")
  })
}

test "an operator can't list a setup" with test_tabs {
  play(() => {
    ann = joined("ann")
    expect not ann.open_tab("/").is_visible("List a setup")
    expect add_setup(ann, steel) fails e and e.kind is :forbidden
  })
}
