import test_tabs
import server/scenarios { anonymous }
import ./helpers { joined }
import ./main { play }

test "a new server has no routes, and says so to whoever signs in" with scenarios, test_tabs {
  play(() => {
    expect joined("ann").open_tab("/my-case").is_visible("Applications haven't opened yet")
    expect anonymous().send(Server.editions.current()) fails e and e.kind is :signed_out
  })
}
