import test_tabs { css, in_row }
import server/scenarios
import ../share/days { february, march }
import ./slips
import ./test_farm { on_farm }

with scenarios, test_tabs

test "a manager closes an area, and sees what it voids and what was already harvested" {
  on_farm(farm => {
    for line_id in [farm.a1, farm.b1] {
      farm.sam.send(Server.slips.log_harvest(farm.seen(farm.released(line_id, march(1))), 500))
      for day in [2, 3] { _ = farm.released(line_id, march(day)) }
    }

    tab = farm.mara.open_tab("/closures")
    expect tab.is_visible("Every area is open.")
    tab.type("Growing area", "Mill Cove")
    tab.type("Reason", "Sewage spill")
    tab.type("Open again on", "2027-03-03")
    expect tab.texts(css(".void-warning li")) == ["Release No. 0002: A1, Tue Mar 2"]
    tab.click("Close area")
    expect tab.is_visible("The closure is recorded. That voided 1 slip.")
    expect tab.texts(css(".list p")) == ["Closed from Mon Mar 1 through Tue Mar 2"]
    expect tab.texts(css(".harvested-then a")) == ["No. 0001"]
  })
}

test "a manager ends one closure and calls off another, which the others can only read" {
  on_farm(farm => {
    _ = farm.close(farm.cove, february(26), none)
    _ = farm.close(farm.pond, march(9), march(11))
    lena = farm.lena.open_tab("/closures")
    expect lena.texts(css(".list p"))
      == ["Closed from Tue Mar 9 through Wed Mar 10", "Closed from Fri Feb 26 until further notice"]
    expect lena.count(css(".list .badge")) == 1 and lena.count(css("main button")) == 0

    tab = farm.mara.open_tab("/closures")
    for button in ["Reopen Mill Cove: Heavy rain", "Call off Salt Pond: Heavy rain"] {
      tab.click(button)
      tab.click("End it")
    }

    expect tab.is_visible("Every area is open.")
    expect tab.texts(css(".list p"))
      == ["Closed from Tue Mar 9, but called off", "Closed from Fri Feb 26 through Sun Feb 28"]
  })
}

test "each closure that covers a landing's area and day lists it, marked as stopped" {
  on_farm(farm => {
    (dried, harvested) = (farm.released(farm.a1, march(1)), farm.released(farm.a2, march(1)))
    (_not_landed, elsewhere) = (farm.released(farm.a1, march(1)), farm.released(farm.b1, march(1)))
    farm.sam.send(Server.slips.log_harvest(farm.seen(harvested), 500))
    _ = farm.dry(farm.a1, march(1), none)
    _ = farm.close(farm.cove, february(28), march(2))
    farm.land(dried, 500)
    farm.mara.send(Server.slips.withdraw(farm.seen(elsewhere)))
    farm.land(elsewhere, 200)
    _ = farm.close(farm.cove, march(1), none)
    _ = farm.close(farm.cove, february(27), march(1))
    _ = farm.close(farm.cove, march(2), none)

    tab = farm.sam.open_tab("/closures")
    for days in ["from Mon Mar 1 until further notice", "from Sun Feb 28 through Mon Mar 1"] {
      expect tab.texts(in_row("Closed {days}", css("a"))) == [
        "No. 0001 (stopped)",
        "No. 0002",
        "No. 0001 (another cause too)",
        "No. 0002 (another cause too)",
      ]
    }

    expect tab.count(css(".harvested-then")) == 2
    expect farm.slip(dried).stamp?.headline == "Void: line dried"
  })
}

test "a closure that's ended on its first day reads as called off, and keeps its recall" {
  on_farm(farm => {
    _ = (farm.harvested(farm.a1), farm.close(farm.cove, march(1), none))
    tab = farm.mara.open_tab("/closures")
    expect tab.texts(css(".harvested-then a")) == ["No. 0001"]
    tab.click("Reopen Mill Cove: Heavy rain")
    tab.click("End it")
    expect tab.texts(css(".list p")) == ["Closed from Mon Mar 1, but called off"]
    expect tab.count(css(".harvested-then")) == 0
    expect tab.texts(css(".entry-recalls > *")) == ["Open recalls:", "No. 0001"]
    expect farm.slip(farm.released(farm.a1, march(1))).release_number == 2
  })
}
