import test_tabs { becomes_true, css }
import server/scenarios { wait }
import ../share/days { february, from_march_1, march }
import ./test_farm { on_farm, refusal }
import ./dryings
import ./farm
import ./slips

with scenarios, test_tabs

test "a skipper records a lift and then the return, and is warned of what each will void" {
  on_farm(farm => {
    _ = farm.released(farm.a1, march(12))
    for day in [13, 14, 15] { _ = farm.requested(farm.a1, march(day)) }
    _ = farm.requested(farm.a2, march(2))
    tab = farm.sam.open_tab("/lines/{farm.a1}")
    expect tab.is_visible("No drying has been recorded for this line.")
    expect tab.is_visible("This will void 3 slips")

    tab.type("Cages lifted", "2027-02-27")
    expect tab.texts(css(".void-warning li")) == ["Release No. 0001: A1, Fri Mar 12"]
    tab.click("Record drying")
    expect tab.is_visible("The drying is in the log. That voided 1 slip.")
    expect tab.is_visible("Lifted Sat Feb 27, 2027, and still up")

    tab.type("Back in the water", "2027-02-28")
    expect tab.texts(css(".void-warning li")) == ["Slip 2: A1, Sat Mar 13"]
    tab.click("Record return")
    expect tab.is_visible("The cages are back. That voided 1 slip.")
    expect tab.is_visible("Lifted Sat Feb 27, back Sun Feb 28, 2027")
    expect tab.is_visible("From Sun Mar 14")
    expect not tab.is_visible("Strike out Sat Feb 27")
  })
}

test "a line that's up takes an earlier drying, and stays up" {
  on_farm(farm => {
    id = farm.harvested(farm.a1)
    wait(48h)
    _ = farm.dry(farm.a1, march(3), none)
    tab = farm.lena.open_tab("/lines/{farm.a1}")
    expect tab.is_visible("Record drying")
    tab.type("Lifted on", "2027-02-26")
    tab.type("Went back on", "2027-02-27")
    expect tab.texts(css(".recall-warning li")) == ["Release No. 0001: A1, Mon Mar 1"]
    tab.click("Record drying")
    expect tab.is_visible("That recalled 1 lot.") and farm.recall(id).status is :open
    expect tab.is_visible("Lifted Fri Feb 26, back Sat Feb 27, 2027")
    expect tab.is_visible("Up since Wed Mar 3") and tab.count(css(".recall-warning")) == 0
    expect refusal(farm.lena, Server.dryings.record(farm.a1, march(2), none))
      == "A1 is already recorded as up, since Wed Mar 3."

    tab.click("Record return")
    expect tab.is_visible("Lifted Wed Mar 3, back Wed Mar 3, 2027")
  })
}

test "while a line is up, its drying form suggests no date and needs both" {
  on_farm(farm => {
    tab = farm.sam.open_tab("/lines/{farm.a1}")
    tab.click("Record drying")
    expect tab.value("Lifted on") == "" and tab.value("Back in the water") == "2027-03-01"
    tab.type("Lifted on", "2027-02-26")
    tab.click("Record drying")
    expect tab.attribute("Went back on", "aria-invalid") == "true"
    expect tab.count(css(".list > li")) == 1
    tab.type("Went back on", "2027-02-27")
    tab.click("Record drying")
    tab.click("Record return")
    expect tab.value("Cages lifted") == "2027-03-01" and tab.value("Back in the water") == ""
  })
}

test "a drying that's being typed stays, with its warning, as the line goes up and comes back" {
  on_farm(farm => {
    _ = farm.harvested(farm.a1)
    wait(48h)
    tab = farm.lena.open_tab("/lines/{farm.a1}")
    tab.type("Cages lifted", "2027-02-26")
    tab.type("Back in the water", "2027-02-27")
    _ = farm.dry(farm.a1, march(3), none)
    expect becomes_true(15s, () => tab.is_visible("Add an earlier drying"))
    expect tab.value("Lifted on") == "2027-02-26" and tab.value("Went back on") == "2027-02-27"
    expect tab.is_focused("Went back on") and tab.is_visible("This will recall 1 lot")
    expect tab.is_visible("The line will stay up.")
    expect tab.texts(css("form .primary")) == ["Record return"]

    tab.click("Record return")
    expect tab.value("Cages lifted") == "2027-02-26" and tab.is_visible("This will recall 1 lot")
    expect tab.is_visible("Record a drying")
      and tab.texts(css("form .primary")) == ["Record drying"]
    expect tab.is_visible("Leave that blank if they're still up.")
  })
}

test "a mistaken date is explained, and what was typed stays" {
  on_farm(farm => {
    tab = farm.sam.open_tab("/lines/{farm.a1}")
    tab.type("Back in the water", "9999-12-31")
    tab.click("Record drying")
    expect tab.is_visible("Record this once the cages are back, and not ahead.")
    expect tab.value("Back in the water") == "9999-12-31"
  })
}

test "a yard lead strikes out a drying, and the one before it counts again" {
  on_farm(farm => {
    _ = farm.dry(farm.a1, february(27), february(28))
    _ = farm.dry(farm.a1, february(19), february(20))
    tab = farm.lena.open_tab("/lines/{farm.a1}")
    tab.click("Strike out Sat Feb 27")
    tab.click("Strike it out")
    expect tab.texts(css(".list li:first-child del"))
      == ["Lifted Sat Feb 27, back Sun Feb 28, 2027"]
    expect tab.is_visible("Struck out by Lena, Mar 1, 2027, 4:00 AM")
    expect tab.is_visible("From Sat Mar 6")
  })
}

test "the warning still matches the dates after a reload" {
  on_farm(farm => {
    _ = farm.requested(farm.a1, march(14))
    tab = farm.sam.open_tab("/lines/{farm.a1}")
    tab.type("Cages lifted", "2027-02-20")
    wait(5s)
    tab.reload()
    is_today = tab.value("Cages lifted") == "2027-03-01"
    expect tab.is_visible("This will void 1 slip") == is_today
  })
}

test "a form that's left open overnight suggests the new day for the return" {
  on_farm(farm => {
    _ = farm.dry(farm.a1, march(1), none)
    wait(19h + 58m)
    tab = farm.sam.open_tab("/lines/{farm.a1}")
    wait(6m)
    expect tab.value("Back in the water") == "2027-03-02"
  })
}

test "a retired line's page says so and offers no harvest, until it's put back in use" {
  on_farm(farm => {
    _ = farm.dry(farm.a2, february(1), february(2))
    tab = farm.sam.open_tab("/lines/{farm.a2}")
    in_use = tab.screen()
    expect tab.is_visible("Clear today") and tab.is_visible("Request a harvest")

    farm.mara.send(Server.farm.set_retired(farm.a2, true))
    tab.reload()
    expect tab.texts(css("hgroup .badge")) == ["Retired"]
    expect tab.count(css(".day.clear")) == 0 and not tab.is_visible("Request a harvest")
    expect tab.is_visible("Lifted Mon Feb 1, back Tue Feb 2, 2027")

    farm.mara.send(Server.farm.set_retired(farm.a2, false))
    tab.reload()
    expect tab.screen() == in_use
  })
}

// Whatever stands in a line's way, its page mustn't promise a harvest that would be refused.
test "a line's page offers just the harvests that the server accepts" {
  set_time_limit(2m)
  (is_retired, is_closed) = (each(false, true), each(false, true))
  returned: Date? = each(some(february(2)), some(february(20)), none)
  on_farm(farm => {
    _ = farm.dry(farm.a1, february(1), returned)
    if is_closed { _ = farm.close(farm.cove, march(1), march(3)) }
    farm.mara.send(Server.farm.set_retired(farm.a1, is_retired))

    tab = farm.sam.open_tab("/lines/{farm.a1}")
    shown_clear = tab.texts(css(".strip .clear")).map(text => text[2..].trim().to_int() else never)
    (says_today, has_button) = (tab.is_visible("Clear today"), tab.is_visible("Request a harvest"))
    accepted = List.filled_by(21, i => i + 1).filter(day => {
      refusal(farm.sam, Server.slips.request(farm.a1, 1, march(day), "")) == ""
    })

    expect shown_clear == accepted
    expect says_today == accepted.has(1)
    expect has_button == not accepted.is_empty()
  })
}

type Ago = Int where 0 <= it <= 20

// A drying that can't be entered recalls nothing. A2 has the same history as A1, and is given the
// drying without the page.
test "a line's page takes any finished drying that the server does, with true warnings" (
  lift: Ago,
  back: Ago,
  up_since: Ago?,
) {
  (lifted, returned) = (from_march_1(-max(lift, back)), from_march_1(-back))
  on_farm(farm => {
    for line_id in [farm.a1, farm.a2] {
      _ = (farm.harvested(line_id), farm.requested(line_id, march(9)))
      if up_since is some(ago) { _ = farm.dry(line_id, from_march_1(-ago), none) }
    }

    direct = farm.dry(farm.a2, lifted, returned)
    tab = farm.sam.open_tab("/lines/{farm.a1}")
    tab.type(css("[name=lifted]"), "{lifted}")
    tab.type(css("form:has([name=lifted]) [name=returned]"), "{returned}")
    expect tab.count(css("form:has([name=lifted]) .void-warning a")) == direct.voided.size
    expect tab.count(css("form:has([name=lifted]) .recall-warning a")) == direct.recalled.size
    tab.click("Record drying")
    logs = [farm.a1, farm.a2].map(id => farm.sam.send(Server.drying_log.of_line(id)).dryings)
    expect logs[0].map(it => it.dates) == logs[1].map(it => it.dates)
  })
}
