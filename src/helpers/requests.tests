// Calls to the server, for a scene that needs no page to make them.
//
// `Server.FILE.NAME(…)` makes the call that the page would. A client's `send` sends it and returns
// the result, or fails as it would on the page. `post_call` returns the whole reply.
import calls { Edit, Seen }
import server/scenarios { TestClient }
import ../../share/bends { Summary }
import ../../share/lengths { Measurement }
import ../../share/specs { Spec }
import ../parts { PartName }
import ../setups { Details, Note }
import ../starts { Tally }
import ../strips { Report, Verdict }
import ./samples { channel, strip_with }

// ## Setups

// Returns the setup's id.
pub fn add_setup(foreman: TestClient, spec: Spec) -> Text {
  foreman.send(Server.setups.add(Details { spec }))
}

// Lists a setup, and reports a test for each difference. Returns the setup's id.
pub fn add_tested(foreman: TestClient, spec: Spec, differences: [Measurement]) -> Text {
  id = add_setup(foreman, spec)
  report_all(foreman, id, differences)
  id
}

pub fn retire(foreman: TestClient, id: Str) {
  seen = Seen.of(foreman.send(Server.setups.one(id)).spec)
  foreman.send(Server.setups.set_retired(id, seen, true))
}

pub fn editing(id: Str, was: Spec, now: Spec) -> calls.ExportCall<Details> {
  Server.setups.update(id, Edit.of(Details { spec: was }, Details { spec: now }))
}

pub fn summary_of(client: TestClient, setup_id: Str) -> Summary? {
  client.send(Server.setups.one(setup_id)).summary
}

// ## Tests

pub fn send_report(operator: TestClient, setup_id: Str, measured: Report) -> Int {
  seen = Seen.of(operator.send(Server.setups.one(setup_id)).spec)
  operator.send(Server.strips.report(setup_id, seen, measured))
}

pub fn report_all(operator: TestClient, setup_id: Str, differences: [Measurement]) {
  for difference in differences { _ = send_report(operator, setup_id, strip_with(difference)) }
}

// Rules on a test as it stands now.
pub fn send_ruling(
  client: TestClient,
  setup_id: Str,
  number: Int,
  verdict: Verdict,
  reason: Note = "",
) {
  seen = Seen.of(Int(client.send(Server.strips.list(setup_id))[number - 1].rulings.size))
  client.send(Server.strips.rule_on(setup_id, number, seen, verdict, reason))
}

// ## Starts

pub fn tally_now(client: TestClient, setup_id: Str) -> Tally {
  tests = client.send(Server.strips.list(setup_id))
  Tally {
    tests: tests.size,
    rulings: tests.sum(test => Int(test.rulings.size)),
    starts: client.send(Server.starts.list(setup_id)).size,
  }
}

// Starts a setup afresh as it stands now.
pub fn send_start(client: TestClient, setup_id: Str, number: Int, reason: Note = "Coil 4471") {
  client.send(Server.starts.add(setup_id, Seen.of(tally_now(client, setup_id)), number, reason))
}

// ## Parts

// Returns the part's id.
pub fn save_channel(client: TestClient, setup_id: Str, name: PartName) -> Text {
  client.send(Server.parts.save(setup_id, channel, name))
}
