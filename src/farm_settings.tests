import test_tabs
import server/scenarios
import ./account { signed_in }
import ./main { play }

test "the farm's day changes at its own midnight" {
  (db, midnight) = (State {}, time.parse("2027-03-02T00:00:00-05:00") else never)
  expect "{today(db, midnight - 1s)}" == "2027-03-01"
  expect "{today(db, midnight)}" == "2027-03-02"
}

test "a manager changes the settings, and is told of each mistake" with scenarios, test_tabs {
  play(() => {
    manager = signed_in("manager")
    tab = manager.open_tab("/")
    tab.type("Days underwater after drying", "0")
    tab.click("Save settings")
    expect tab.is_visible("Choose from 1 to 90 days.")

    tab.type("Days underwater after drying", "10")
    tab.type("Time zone", "los ang")
    tab.press("escape")
    tab.click("Save settings")
    expect tab.is_visible("Choose a time zone from the list.")

    tab.type("Time zone", "los angeles")
    tab.click("America/Los_Angeles")
    tab.click("Save settings")
    expect manager.send(Server.farm_settings.current())
      == Settings { name: "Oyster farm", waiting_days: 10, time_zone: "America/Los_Angeles" }
  })
}
