// Shops that several files' scenes begin with.
import server/scenarios { TestClient }
import ../parts
import ./accounts { invited, signed_in }
import ./requests { add_setup, report_all }
import ./samples { hat, new_coil_tests, steel, usual_tests }

// `id` is the steel's.
pub data CoilShop { foreman: TestClient, ann: TestClient, id: Text, hat_id: Text }

// Ann has reported 15 tests of the old coil and 5 of the new, and then saved Hat 114.
pub fn shop_with_a_new_coil() -> CoilShop {
  (foreman, ann) = (signed_in("foreman"), invited("ann"))
  id = add_setup(foreman, steel)
  report_all(ann, id, usual_tests + usual_tests + usual_tests + new_coil_tests)
  CoilShop { foreman, ann, id, hat_id: ann.send(Server.parts.save(id, hat, "Hat 114")) }
}
