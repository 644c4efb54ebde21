import server/scenarios { TestClient, kill, start }
import ./account { joined, signed_in }
import ./cut_screen { tested_steel }
import ./main { play }
import ./setups { add_setup, aluminum }
import ./strips { report_all, send_ruling }

with scenarios

const channel = Profile { legs: [20, 100, 30], folds: [:up, :up] }

// Returns the part's id.
pub fn save_channel(client: TestClient, setup_id: Str, name: PartName) -> Text {
  client.send(Server.parts.save(setup_id, channel, name))
}

test "each saved part follows its own setup's tests" {
  play(() => {
    (foreman, ann) = (signed_in("foreman"), joined("ann"))
    (steel_id, aluminum_id) = (tested_steel(foreman), add_setup(foreman, aluminum))
    report_all(ann, aluminum_id, [0.21])
    (rail, tray) = (save_channel(ann, steel_id, "Rail"), save_channel(ann, aluminum_id, "Tray"))
    kill()
    start([])
    expect foreman.send(Server.parts.list()).filter_map(part => part.cut?.length) == [144.7, 149.58]

    report_all(ann, steel_id, [2.8])
    send_ruling(ann, aluminum_id, 1, :exclude)
    expect ann.send(Server.parts.one(rail)).cut
      == Cut { length: 144.6, shortest: 144.2, longest: 145 }
    expect ann.send(Server.parts.one(rail)).length_when_saved == 144.7
    expect ann.send(Server.parts.one(tray)).cut is none
  })
}

test "a part needs a cutting length, and a name of its own" {
  play(() => {
    foreman = signed_in("foreman")
    (id, untested) = (tested_steel(foreman), add_setup(foreman, aluminum))
    expect save_channel(foreman, untested, "Rail") fails e
      and e.message.contains("no cutting length")
    stub = Profile { legs: [20, 2], folds: [:up] }
    expect foreman.send(Server.parts.save(id, stub, "Rail")) fails e
      and e.message.contains("too short")
    _ = save_channel(foreman, id, "Rail")
    expect save_channel(foreman, id, " RAIL") fails e and e.message == "Another part has that name."
  })
}

test "only its author or a foreman removes a part" {
  play(() => {
    (foreman, ann, bo) = (signed_in("foreman"), joined("ann"), joined("bo"))
    setup_id = tested_steel(foreman)
    for remover in [foreman, copy ann] {
      removing = Server.parts.remove(save_channel(ann, setup_id, "Rail"))
      expect bo.send(removing) fails e and e.kind is :forbidden
      remover.send(removing)
      expect remover.send(removing) fails e and e.kind is :not_found
    }
  })
}
