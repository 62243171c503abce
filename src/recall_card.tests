// A recall on its slip's screen.
import test_tabs { BrowserTab, becomes_true, css }
import server/scenarios { move_clock }
import ../share/days { february, march }
import ./closures
import ./people { invited }
import ./test_farm { on_farm }

with scenarios, test_tabs

const dock_street = "200 to Dock Street Fish, Mon Mar 1, 2027"
const pearl = "250 to The Pearl, Mon Mar 1, 2027"

fn answer(tab: BrowserTab, delivery: Str, recovered: Str) {
  tab.type("Recovered of {delivery}", recovered)
  tab.click("Record the answer for {delivery}")
}

test "a yard lead records the answers, and a manager closes the recall" {
  on_farm(farm => {
    id = farm.harvested(farm.a1)
    farm.deliver(id, "Dock Street Fish", 200)
    farm.deliver(id, "The Pearl", 250)
    _ = farm.close(farm.cove, february(28), march(2))
    sam = farm.sam.open_tab("/slips/{id}")
    expect sam.is_visible("This lot is recalled") and sam.count(css("main form")) == 0
    expect sam.texts(css(".causes div > *")) == [
      "Mill Cove is closed from Sun Feb 28 through Mon Mar 1: Heavy rain",
      "Recorded by Mara, Mar 1, 2027, 4:00 AM",
    ]
    expect sam.texts(css(".answers small")) == ["No answer yet", "No answer yet"]
    expect sam.is_visible("No. 0001, from A1 on Mon Mar 1, 2027")
      and sam.is_visible("30 undelivered")

    lena = farm.lena.open_tab("/slips/{id}")
    expect lena.count(css(".endings, .deliveries button")) == 0
    answer(lena, dock_street, "-1")
    expect lena.is_visible("Enter how many, or 0 for none.")
    answer(lena, dock_street, "201")
    expect lena.is_visible("That's more than the 200 delivered.")
    answer(lena, dock_street, "200")
    answer(lena, pearl, "100")
    move_clock(1h)
    mara = farm.mara.open_tab("/slips/{id}")
    answer(mara, pearl, "120")
    mara.type("Undelivered oysters recovered", "20")
    mara.click("Close the recall")

    expect mara.is_visible("Recall closed") and mara.count(css("main form, main li button")) == 0
    expect mara.texts(css(".outcome > *")) == [
      "340 recovered, and 140 not.",
      "That includes 20 recovered of the 30 undelivered.",
      "Closed by Mara, Mar 1, 2027, 5:00 AM",
    ]
    expect mara.texts(css(".answers div > *")) == [
      dock_street,
      "200 recovered, recorded by Lena, Mar 1, 2027, 4:00 AM",
      pearl,
      "100 recovered, recorded by Lena, Mar 1, 2027, 4:00 AM",
      "120 recovered, recorded by Mara, Mar 1, 2027, 5:00 AM",
    ]
    expect mara.texts(css(".answers del")) == ["100 recovered"]
  })
}

test "a manager needs a reason to clear a recall, which stays on show beside the next" {
  on_farm(farm => {
    id = farm.harvested(farm.a1)
    _ = farm.dry(farm.a1, march(1), none)
    tab = farm.mara.open_tab("/slips/{id}")
    expect tab.is_visible("A1 was lifted on Mon Mar 1, and isn't recorded as back.")
    tab.type("Why it's a false alarm", "  ")
    tab.click("Clear the recall")
    expect tab.is_visible("Give a reason of up to 120 characters.")
    tab.type("Why it's a false alarm", "Lifted after the boat left")
    tab.click("Clear the recall")

    _ = farm.close(farm.cove, march(1), none)
    tab.reload()
    expect tab.texts(css(".recall h2"))
      == ["This lot is recalled", "Recall cleared as a false alarm"]
    expect tab.texts(css(".outcome > *"))
      == ["Lifted after the boat left", "Cleared by Mara, Mar 1, 2027, 4:00 AM"]
  })
}

test "a cause that comes while a manager has the recall on screen stops their next press" {
  on_farm(farm => {
    (noor, id) = (invited("Noor", :manager).0, farm.harvested(farm.a1))
    _ = farm.dry(farm.a1, february(26), february(27))
    tab = farm.mara.open_tab("/slips/{id}")
    tab.type("Why it's a false alarm", "The wrong line")
    _ = noor.send(Server.closures.record(farm.cove, "Rain", march(1), none))
    if each(false, true) {
      expect becomes_true(15s, () => tab.count(css(".causes li")) == 2)
    }

    tab.click("Clear the recall")
    expect farm.recall(id).status is :open and tab.count(css(".causes li")) == 2
    tab.click("Clear the recall")
    expect farm.recall(id).status is :cleared(_, _)
  })
}
