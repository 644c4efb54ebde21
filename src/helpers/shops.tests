// Shops that several files' scenes begin with.
import server/scenarios { TestClient }
import ../parts
import ./accounts { joined, signed_in }
import ./requests { add_setup, report_all }
import ./samples { aluminum, hat, new_coil, old_coil, steel }

// Returns a setup whose median is 2.65, though its mean is 2.675.
pub fn tested_steel(foreman: TestClient) -> Text {
  id = add_setup(foreman, steel)
  report_all(foreman, id, [2.9, 2.5, 2.7, 2.6])
  id
}

// Returns a setup whose median is 2.65, and whose tests are close together.
pub fn v12(foreman: TestClient) -> Text {
  id = add_setup(foreman, steel)
  report_all(foreman, id, [2.62, 2.7, 2.58, 2.65, 2.66])
  id
}

// Returns the ids of a steel whose median is 2.65 mm, and an aluminum whose median is 0.215 in.
pub fn tested_setups(foreman: TestClient) -> (Text, Text) {
  (steel_id, aluminum_id) = (add_setup(foreman, steel), add_setup(foreman, aluminum))
  report_all(foreman, steel_id, [2.62, 2.7, 2.58, 2.65, 2.66])
  report_all(foreman, aluminum_id, [0.21, 0.215, 0.22])
  (steel_id, aluminum_id)
}

// `id` is the steel's.
pub data Shop { foreman: TestClient, ann: TestClient, id: Text, hat_id: Text }

// Ann has reported 15 tests of the old coil and 5 of the new, and then saved Hat 114.
pub fn shop_with_a_new_coil() -> Shop {
  (foreman, ann) = (signed_in("foreman"), joined("ann"))
  id = add_setup(foreman, steel)
  report_all(ann, id, old_coil + old_coil + old_coil + new_coil)
  Shop { foreman, ann, id, hat_id: ann.send(Server.parts.save(id, hat, "Hat 114")) }
}
