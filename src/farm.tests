import test_tabs { css }
import server/scenarios
import ./account { signed_in }
import ./main { play }

with scenarios

test "a manager adds areas, but not the same one twice" with test_tabs {
  play(() => {
    tab = signed_in("manager").open_tab("/")
    for name in ["Salt Pond", "Mill Cove", "mill cove"] {
      tab.type("New growing area", name)
      tab.click("Add area")
    }

    expect tab.is_visible("There's already an area with that name.")
    expect tab.texts(css("h3")) == ["Mill Cove", "Salt Pond"]
  })
}
