import test_tabs { open_tab }
import server/scenarios { Reply, anonymous, becomes_true, checkpoint, start, wait }
import ./main { play }
import ./people
import ./reset
import ./helpers/accounts { invited, invited_with_id, signed_in }
import ./helpers/requests { add_tested }
import ./helpers/samples { steel, usual_tests }
import ./helpers/screens { answer, enter_legs, sign_in_by_form, typed_legs }

test "signing in takes the right password, which its owner can change" with scenarios, test_tabs {
  play(() => {
    (_, tab) = (invited("ann"), open_tab("/"))
    sign_in_by_form(tab, "ann", "a-wrong-one")
    expect tab.is_visible("Those details don't match an account.")
    sign_in_by_form(tab, "ann", "a-password")
    tab.visit("/account")
    tab.type("Current password", "a-password")
    tab.type("New password", "another-password")
    tab.click("Change password")
    expect tab.is_visible("Your password has been changed.")
  })
}

fn post_join(name: Str, code: Text?) -> Reply {
  anonymous().post_call(Server.account.join(name, "{name}@example.com", "a-password", code))
}

test "nobody joins without an invitation" with scenarios {
  play(() => {
    since = checkpoint()
    for code in [none, some(Text(""))] {
      refusal = post_join("bo", code)
      expect refusal.status() == 403 and refusal.contains("You need an invitation to join.")
    }

    wait(20s)
    expect since.outgoing_calls("MAIL").is_empty()
    expect anonymous().send(Server.account.sign_in("bo@example.com", "a-password")) fails _
  })
}

test "the first foreman replaces the name that the server gave them" with scenarios, test_tabs {
  play(() => {
    foreman = signed_in("foreman")
    tab = foreman.open_tab("/account")
    tab.type("Your name", "Marta Kowal")
    tab.click("Change name")
    expect foreman.send(Server.account.my_name()) == "Marta Kowal"
  })
}

test "nobody takes a colleague's name, or is invited under it" with scenarios {
  play(() => {
    (_, bo) = (invited("ann"), invited("bo"))
    expect bo.send(Server.account.rename(Edit.of("bo", "Ann "))) fails e
      and e.message.contains("has that name")
    inviting = Server.people.invite("ANN", "other@example.com", :operator)
    expect signed_in("foreman").send(inviting) fails e and e.message.contains("has that name")
    expect bo.send(Server.account.rename(Edit.of("bo", "Bo"))) == "Bo"
  })
}

test "a session's end hides the length, and signing in again brings it back"
    with scenarios, test_tabs {
  play(() => {
    (foreman, (ann, ann_id)) = (signed_in("foreman"), invited_with_id("ann"))
    tab = ann.open_tab("/cut?setup={add_tested(foreman, steel, usual_tests)}")
    enter_legs(tab, ["40", "60"])
    foreman.send(Server.people.set_disabled(ann_id, true))
    expect becomes_true(1m, () => tab.is_visible("Your session has ended."))
    expect tab.title() == "Sign in again" and not tab.screen().contains("97.35")

    foreman.send(Server.people.set_disabled(ann_id, false))
    sign_in_by_form(tab, "ann", "a-password")
    expect typed_legs(tab) == ["40", "60"] and answer(tab)[0] == "97.35 mm"
  })
}

test "with no mail relay, nobody is told to wait for a link, and a stranger still can't join"
    with scenarios {
  play(() => {
    (foreman, ann) = (signed_in("foreman"), invited("ann"))
    start(["SMTP="])
    expect foreman.send(Server.people.invite("bo", "bo@example.com", :operator)) fails e
      and e.message == "This site can't send email yet."
    expect foreman.send(Server.people.list()).map(it => it.name).sorted() == ["Foreman", "ann"]
    expect ann.send(Server.reset.send_link("ann@example.com")) fails e
      and e.message == "This site can't send email yet."

    refusal = post_join("cy", none)
    expect refusal.status() == 403 and refusal.contains("You need an invitation to join.")
  })
}
