// What becomes of a foreman's invitations once that foreman has gone.
import tasks
import server/scenarios { TestClient, anonymous, checkpoint, kill, start }
import ./account
import ./main { play }
import ./people
import ./reset
import ./roles { Role }
import ./helpers/accounts { id_of, invited, invited_with_id, mailed_code, signed_in }

with scenarios

// Returns the code in the link that's mailed to them.
fn invite(sender: TestClient, name: Str, role: Role = :operator) -> Text {
  since = checkpoint()
  sender.send(Server.people.invite(name, "{name}@example.com", role))
  mailed_code(name, since)
}

// Chooses a password by a link, and returns false if the link is refused.
fn accept(code: Str) -> Bool {
  anonymous().send(Server.reset.set_password(code, "a-password")) catch e {
    expect e.code == "bad-link"
    return false
  }

  true
}

fn listed_names(foreman: TestClient) -> List<Text> {
  foreman.send(Server.people.list()).map(person => person.name).sorted()
}

test "disabling a foreman withdraws their waiting invitations, for good" {
  play(() => {
    (foreman, (cy, cy_id)) = (signed_in("foreman"), invited_with_id("cy", :foreman))
    waiting = [invite(cy, "dee", :foreman), invite(cy, "eli")]
    expect accept(invite(cy, "flo"))
    kill()
    start([])

    for is_disabled in [true, false] {
      foreman.send(Server.people.set_disabled(cy_id, is_disabled))
      for code in waiting { expect not accept(code) }
      expect listed_names(foreman) == ["Foreman", "cy", "flo"]
      expect signed_in("flo").send(Server.account.my_name()) == "flo"
    }

    expect accept(invite(foreman, "dee", :foreman))
    expect signed_in("dee").send(Server.account.is_foreman())
  })
}

test "demoting a foreman withdraws the invitations that they were the last to send" {
  play(() => {
    ((cy, cy_id), gil) = (invited_with_id("cy", :foreman), invited("gil", :foreman))
    (dees, _) = (invite(cy, "dee"), invite(cy, "eli"))
    elis = invite(gil, "eli")
    gil.send(Server.people.set_role(cy_id, :operator))
    expect not accept(dees)
    expect accept(elis)
  })
}

// ## Against a model

type Sender = cy | gil
type Invitee = dee | eli | flo

type Step =
  | send(Sender, Invitee, Role)
  | use_link(Invitee)
  | withdraw(Invitee)
  | set_role(Sender, Role)
  | set_disabled(Sender, Bool)
  | restart

type Steps = List<Step> where it.size <= 10

// What the shop should look like, by the rules in NOTES.md.
data Model {
  demoted: Set<Sender> = Set(),
  disabled: Set<Sender> = Set(),
  waiting: Map<Invitee, Sender> = Map(),
  joined: Set<Invitee> = Set(),
}

fn Model.is_working(self, sender: Sender) -> Bool {
  not @demoted.has(sender) and not @disabled.has(sender)
}

fn Model.take_step(edit self, step: Step) {
  match step {
    :send(sender, invitee, _) => @waiting[invitee] = sender
    :use_link(invitee) => if @waiting.swap_remove(invitee) is not none { @joined.add(invitee) }
    :withdraw(invitee) => _ = @waiting.swap_remove(invitee)
    :set_role(sender, :operator) => @demoted.add(sender)
    :set_role(sender, :foreman) => @demoted.swap_remove(sender)
    :set_disabled(sender, true) => @disabled.add(sender)
    :set_disabled(sender, false) => @disabled.swap_remove(sender)
    :restart => {}
  }

  working = Sender.all.filter(sender => @is_working(sender))
  @waiting.retain((_, sender) => working.has(sender))
}

fn Model.names(self) -> List<Text> {
  invitees = Invitee.all.filter(it => @waiting.has(it) or @joined.has(it))
  (invitees.map(it => Text(it.name)) + ["Foreman", "cy", "gil"]).sorted()
}

test "a link works just if its last sender has been a working foreman ever since" (steps: Steps) {
  opening: List<Step> = [
    :send(:cy, :dee, :foreman), :send(:cy, :eli, :operator), :send(:gil, :flo, :operator),
  ]
  closing = Invitee.all.map(invitee => Step.use_link(invitee))
  play(() => {
    foreman = signed_in("foreman")
    ids = Sender.all.map(sender => invited_with_id(sender.name, :foreman).1)
    var model = Model {}, codes = Map<Invitee, Text>()
    for step in opening + steps + closing {
      match step {
        :send(sender, invitee, role) => {
          if not model.is_working(sender) or model.joined.has(invitee) { continue }
          codes[invitee] = invite(signed_in(sender.name), invitee.name, role)
        }
        :use_link(invitee) => {
          if model.joined.has(invitee) { continue }
          expect accept(codes[invitee]) == model.waiting.has(invitee)
        }
        :withdraw(invitee) => {
          if not model.waiting.has(invitee) { continue }
          foreman.send(Server.people.withdraw(id_of(foreman, invitee.name)))
        }
        :set_role(sender, role) => foreman.send(Server.people.set_role(ids[Int(sender)], role))
        :set_disabled(sender, is_disabled) =>
          foreman.send(Server.people.set_disabled(ids[Int(sender)], is_disabled))
        :restart => {
          kill()
          start([])
        }
      }

      model.take_step(step)
      expect listed_names(foreman) == model.names()
    }
  })
}

test "an invitation that's sent just as its sender goes doesn't outlast them" {
  is_demotion = each(false, true)
  play(() => {
    (foreman, (cy, cy_id)) = (signed_in("foreman"), invited_with_id("cy", :foreman))
    simulate(only: [], () => {
      statuses = tasks.map_index(2, i => {
        if i == 0 {
          cy.post_call(Server.people.invite("dee", "dee@example.com", :foreman)).status()
        } else if is_demotion {
          foreman.post_call(Server.people.set_role(cy_id, :operator)).status()
        } else {
          foreman.post_call(Server.people.set_disabled(cy_id, true)).status()
        }
      })

      expect statuses[0] is 200 | 401 | 403 and statuses[1] == 200
    })

    expect listed_names(foreman) == ["Foreman", "cy"]
  })
}
