import test_tabs { css }
import server/scenarios
import ../share/days { february, march }
import ./account { signed_in }
import ./main { play }
import ./test_farm { on_farm }

test "the farm's day changes at its own midnight" {
  (db, midnight) = (State {}, time.parse("2027-03-02T00:00:00-05:00") else never)
  expect "{today(db, midnight - 1s)}" == "2027-03-01"
  expect "{today(db, midnight)}" == "2027-03-02"
}

test "a manager changes the settings, and is told of each mistake" with scenarios, test_tabs {
  play(() => {
    manager = signed_in("manager")
    tab = manager.open_tab("/farm")
    tab.type("Days underwater after drying", "0")
    tab.click("Save settings")
    expect tab.is_visible("Choose from 1 to 90 days.")

    tab.type("Days underwater after drying", "10")
    tab.type("Time zone", "los ang")
    tab.press("escape")
    tab.click("Save settings")
    expect tab.is_visible("Choose a time zone from the list.")

    tab.type("Time zone", "los angeles")
    tab.click("America/Los_Angeles")
    tab.click("Save settings")
    expect manager.send(Server.farm_settings.current())
      == Settings { name: "Oyster farm", waiting_days: 10, time_zone: "America/Los_Angeles" }
  })
}

test "a manager is warned of the slips that a longer wait would void" with scenarios, test_tabs {
  on_farm(farm => {
    for day in [7, 8] { _ = farm.requested(farm.a1, march(day)) }
    _ = farm.confirmed(farm.a1, march(6))  // This one keeps its dates from before the drying.
    _ = farm.dry(farm.a1, february(14), february(15))
    tab = farm.mara.open_tab("/farm")
    expect tab.count(css(".void-warning")) == 0
    tab.type("Days underwater after drying", "21")
    expect tab.texts(css(".void-warning li")) == ["Slip 1: A1, Sun Mar 7", "Slip 3: A1, Sat Mar 6"]
  })
}
