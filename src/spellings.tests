// Which spellings count as one name. People tell colleagues, setups and parts apart by reading
// them.
import calls { Edit }
import server/scenarios
import ../share/specs { Spec }
import ./account { joined, signed_in }
import ./cut_screen { tested_steel }
import ./main { play }
import ./parts { save_channel }
import ./setups { add_setup, steel }

test "an invisible character doesn't free a colleague's name" with scenarios {
  play(() => {
    (_, bo) = (joined("ann"), joined("bo"))
    expect bo.send(Server.account.rename(Edit.of("bo", "ann\u{200b}"))) fails e
      and e.message.contains("has that name")
  })
}

test "a setup that's pasted with an invisible character isn't listed again" with scenarios {
  play(() => {
    foreman = signed_in("foreman")
    _ = add_setup(foreman, steel)
    expect add_setup(foreman, Spec { ..steel, metal: "Mild steel\u{200e}" }) fails e
      and e.message.contains("already in use")
  })
}

test "a doubled space doesn't free a part's name" with scenarios {
  play(() => {
    foreman = signed_in("foreman")
    id = tested_steel(foreman)
    _ = save_channel(foreman, id, "Rail A")
    expect save_channel(foreman, id, "Rail  A") fails e
      and e.message == "Another part has that name."
  })
}
