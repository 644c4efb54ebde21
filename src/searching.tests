// Scenes that search the page's tables.
import test_tabs { css }
import server/scenarios { wait }
import ../share/specs { Spec }
import ./main { play }
import ./strips { Report }
import ./helpers/accounts { invited, signed_in }
import ./helpers/requests { add_setup, add_tested, save_channel, send_report, send_ruling }
import ./helpers/samples { scattered_tests, steel, strip_with }

// One from each kind of name, note and reason in the shop below.
const typed_words = ["Brass", "Gooseneck", "Bracket", "zoltan", "Foreman", "Oily", "Overbent"]

test "each table finds a row by any name, note or reason that it shows" with scenarios, test_tabs {
  play(() => {
    (foreman, zoltan) = (signed_in("foreman"), invited("zoltan"))
    id = add_setup(foreman, Spec { metal: "Brass", thickness: 2, tooling: "Gooseneck" })
    _ = send_report(zoltan, id, Report { ..strip_with(2.5), note: "Oily" })
    send_ruling(foreman, id, send_report(zoltan, id, strip_with(4.4)), :exclude, "Overbent")
    _ = save_channel(zoltan, id, "Bracket")
    _ = save_channel(zoltan, add_tested(foreman, steel, scattered_tests), "Rail")

    tab = zoltan.open_tab(each("/", "/setups/{id}", "/parts"))
    rows = tab.texts(css("tbody tr"))
    shown_words = typed_words.filter(word => rows.any(row => row.contains(word)))
    expect shown_words.size >= 2
    for word in shown_words {
      tab.type(css("input[type=search]"), word)
      wait(2s)
      expect tab.texts(css("tbody tr")) == rows.filter(row => row.contains(word))
    }
  })
}
