// What becomes of a foreman's invitations once that foreman has gone.
import server/scenarios { TestClient, anonymous, checkpoint, kill, start }
import ./account { mailed_code, signed_in }
import ./main { play }
import ./people { id_of, invited }
import ./roles { Role }
import ./reset

with scenarios

// Returns the code in the link that's mailed to them.
fn invite(sender: TestClient, name: Str, role: Role = :operator) -> Text {
  since = checkpoint()
  sender.send(Server.people.invite(name, "{name}@example.com", role))
  mailed_code(name, since)
}

// Chooses a password by a link, and returns false if the link is refused.
fn accept(code: Str) -> Bool {
  anonymous().send(Server.reset.set_password(code, "a-password")) catch e {
    expect e.code == "bad-link"
    return false
  }

  true
}

fn listed_names(foreman: TestClient) -> List<Text> {
  foreman.send(Server.people.list()).map(person => person.name).sorted()
}

test "disabling a foreman withdraws their waiting invitations, for good" {
  play(() => {
    (foreman, (cy, cy_id)) = (signed_in("foreman"), invited("cy", :foreman))
    waiting = [invite(cy, "dee", :foreman), invite(cy, "eli")]
    expect accept(invite(cy, "flo"))
    kill()
    start([])

    for is_disabled in [true, false] {
      foreman.send(Server.people.set_disabled(cy_id, is_disabled))
      for code in waiting { expect not accept(code) }
      expect listed_names(foreman) == ["Foreman", "cy", "flo"]
      expect signed_in("flo").send(Server.account.my_name()) == "flo"
    }

    expect accept(invite(foreman, "dee", :foreman))
    expect signed_in("dee").send(Server.account.is_foreman())
  })
}

test "demoting a foreman withdraws the invitations that they were the last to send" {
  play(() => {
    ((cy, cy_id), (gil, _)) = (invited("cy", :foreman), invited("gil", :foreman))
    (dees, _) = (invite(cy, "dee"), invite(cy, "eli"))
    elis = invite(gil, "eli")
    gil.send(Server.people.set_role(cy_id, :operator))
    expect not accept(dees)
    expect accept(elis)
  })
}
