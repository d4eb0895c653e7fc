import test_tabs
import server/scenarios
import ./account { joined }
import ./main { play }

test "a new server has no villages" with scenarios, test_tabs {
  play(() => {
    expect joined("ann").open_tab("/").is_visible("There are no villages yet.")
  })
}
