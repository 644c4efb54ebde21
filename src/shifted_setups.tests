// Scenes in which a new coil shifts a setup's tests.
import test_tabs
import server/scenarios { wait }
import ../share/lengths { Measurement }
import ../share/shifts { Shift }
import ./main { play }
import ./setups
import ./helpers/accounts { invited, signed_in }
import ./helpers/requests { add_setup, add_tested, report_all, retire, send_ruling }
import ./helpers/samples { new_coil_tests, steel, usual_tests }
import ./helpers/screens { answer, enter_hat, enter_legs, print_part, shift_warnings, statuses }
import ./helpers/shops { CoilShop, shop_with_a_new_coil }

with scenarios, test_tabs

const steel_warning = "This setup has shifted. Its last 5 tests that count, from test 16, have a median of 2.85 mm against its 2.66 mm."

const hat_warning =
  "{steel_warning} That comes to 0.76 mm over this part's 4 bends, so its length may be too long."

test "the third test of a new coil makes a shift" {
  play(() => {
    (ann, id) = (invited("ann"), add_setup(signed_in("foreman"), steel))
    report_all(ann, id, usual_tests + usual_tests + usual_tests + new_coil_tests[..2])
    expect ann.send(Server.setups.one(id)).shift is none
    report_all(ann, id, [new_coil_tests[2]])
    setup = ann.send(Server.setups.one(id))
    expect setup.shift == Shift { count: 3, first_number: 16, median: 2.85 }
    expect setup.summary?.median == 2.655
  })
}

test "a shift is on the setup's page, in both lists, and beside each length" {
  play(() => {
    CoilShop { ann, id, hat_id, .. } = shop_with_a_new_coil()
    expect shift_warnings(ann.open_tab("/setups/{id}")) == [steel_warning]
    expect statuses(ann, "/") == ["Shift from test 16"]
    expect statuses(ann, "/parts") == ["Unchanged", "Shift from test 16"]

    unsaved = ann.open_tab("/cut?setup={id}")
    enter_hat(unsaved)
    for tab in [unsaved, ann.open_tab("/parts/{hat_id}"), print_part(ann, hat_id)] {
      expect answer(tab) == ["139.36 mm", "138.48 – 139.68 mm"]
      expect shift_warnings(tab) == [hat_warning]
    }
  })
}

test "a test near the median ends a shift, unless it's excluded" {
  play(() => {
    CoilShop { ann, id, hat_id, .. } = shop_with_a_new_coil()
    tab = ann.open_tab("/parts/{hat_id}")
    report_all(ann, id, [2.66])
    wait(2s)
    expect shift_warnings(tab).is_empty()
    expect statuses(ann, "/") == ["Ready"] and statuses(ann, "/parts") == ["Unchanged"]

    send_ruling(ann, id, 21, :exclude)
    wait(2s)
    expect shift_warnings(tab) == [hat_warning]
  })
}

test "a shift takes more than 3% to one side, and changes no length" {
  cases: [(List<Measurement>, Text?)] = [
    ([2.575, 2.575, 2.575], none),
    ([2.425, 2.425, 2.425], none),
    ([2.6, 2.4, 2.6], none),
    ([2.5751, 2.5751, 2.5751], "long"),
    ([2.4249, 2.4249, 2.4249], "short"),
  ]
  (newest, too) = cases[each(0..5)]
  play(() => {
    foreman = signed_in("foreman")
    id = add_tested(foreman, steel, List.filled(5, Measurement(2.5)) + newest)
    tab = foreman.open_tab("/cut?setup={id}")
    enter_legs(tab, ["40", "60"])
    expect answer(tab)[0] == "97.50 mm"
    expect shift_warnings(tab).first() == too.map(word => {
      "This setup has shifted. Its last 3 tests that count, from test 6, have a median of {newest[0]} mm against its 2.50 mm. That comes to 0.0751 mm over this part's 1 bend, so its length may be too {word}."
    })
  })
}

test "a shift's mark hides no other, and none hides it" {
  play(() => {
    CoilShop { foreman, ann, id, .. } = shop_with_a_new_coil()
    report_all(ann, id, [3.4, 2.85, 2.85])
    expect statuses(ann, "/") == ["1 test far off", "Shift from test 16"]
    report_all(ann, id, [2.85])
    expect statuses(ann, "/parts") == ["Was 139.36 mm", "Shift from test 16"]
    retire(foreman, id)
    expect statuses(ann, "/?show_retired=true") == ["Retired", "Shift from test 16"]
    expect statuses(ann, "/parts") == ["Setup retired", "Shift from test 16"]
  })
}
