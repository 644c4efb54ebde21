import test_tabs { open_tab }
import server/scenarios { anonymous, checkpoint, start }
import ./main { play }
import ./people
import ./reset
import ./helpers/accounts { id_of, invited_with_id, mailed_code, signed_in }

test "a foreman invites someone as a foreman, demotes them, and disables them"
    with scenarios, test_tabs {
  play(() => {
    (office, since) = (signed_in("foreman").open_tab("/account"), checkpoint())
    office.click("People")
    office.type("Their name", "ann")
    office.type("Their email", "ann@example.com")
    office.type("Their role", "foreman")
    office.click("Invite")
    anonymous().send(Server.reset.set_password(mailed_code("ann", since), "a-password"))

    ann = signed_in("ann")
    expect ann.send(Server.people.list()).size == 2
    office.click("Manage ann")
    office.click("Make operator")
    expect ann.send(Server.people.list()) fails e and e.kind is :forbidden
    office.click("Manage ann")
    office.click("Disable")
    expect ann.send(Server.people.list()) fails e and e.kind is :signed_out
  })
}

test "an operator can't invite anyone, give a role or disable an account" with scenarios {
  play(() => {
    ((ann, ann_id), (_, bo_id)) = (invited_with_id("ann"), invited_with_id("bo"))
    inviting = Server.people.invite("cy", "cy@example.com", :operator)
    expect ann.send(inviting) fails e and e.kind is :forbidden
    expect ann.send(Server.people.set_role(ann_id, :foreman)) fails e and e.kind is :forbidden
    expect ann.send(Server.people.set_disabled(bo_id, true)) fails e and e.kind is :forbidden
  })
}

test "a foreman can disable another, even the first, but not themselves" with scenarios {
  play(() => {
    ((ann, ann_id), first) = (invited_with_id("ann", :foreman), signed_in("foreman"))
    ann.send(Server.people.set_disabled(id_of(ann, "foreman"), true))
    expect first.send(Server.people.list()) fails e and e.kind is :signed_out
    expect ann.send(Server.people.set_disabled(ann_id, true)) fails e and e.kind is :forbidden
  })
}

test "a foreman who is added by a new ADMIN_EMAIL gets a name that isn't in use" with scenarios {
  play(() => {
    for name in ["gil", "hal"] { start(["ADMIN_EMAIL={name}@example.com"]) }
    names = signed_in("hal").send(Server.people.list()).map(person => person.name)
    expect names.sorted() == ["Foreman", "Foreman 2", "Foreman 3"]
  })
}
