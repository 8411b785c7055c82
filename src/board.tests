import test_tabs { open_tab }
import server/scenarios
import ./main { play }

test "a visitor can open the board of a server that has no data" with scenarios, test_tabs {
  play(() => {
    expect open_tab("/").is_visible("No streets have been entered yet.")
  })
}
