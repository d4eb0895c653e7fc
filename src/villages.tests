import test_tabs
import server/scenarios
import ./account { signed_in }
import ./main { play }

test "a new server has no villages" with scenarios, test_tabs {
  play(() => {
    expect signed_in("admin").open_tab("/").is_visible("There are no villages yet.")
  })
}
