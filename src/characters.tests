import test_tabs
import server/scenarios { anonymous }
import ./account { joined }
import ./main { play }

test "a new group has no characters, and a visitor can't ask" with scenarios, test_tabs {
  play(() => {
    expect joined("ann").open_tab("/").is_visible("There are no characters yet.")
    expect anonymous().send(Server.characters.list()) fails e and e.kind is :signed_out
  })
}
