import test_tabs { open_tab }
import server/scenarios { anonymous }
import ./account { joined }
import ./main { play }

with scenarios

test "a new shop has no setups, and a visitor is asked to sign in" with test_tabs {
  play(() => {
    expect joined("ann").open_tab("/").is_visible("No setups have been listed yet.")
    expect open_tab("/").is_visible("Sign in")
    expect anonymous().send(Server.setups.list()) fails e and e.kind is :signed_out
  })
}
