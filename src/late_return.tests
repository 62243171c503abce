// A return that's recorded after a lot was cleared of its drying.
import test_tabs { BrowserTab, css }
import server/scenarios { wait }
import ../share/days { february, march }
import ./deliveries
import ./dryings
import ./main { restart }
import ./recall_log
import ./recalls
import ./slips
import ./test_farm { Lag, TestFarm, on_farm, race, refusal }

with scenarios, test_tabs

// Slip 1 is No. 0001, from A1 on March 1. The scene gets the id of a lift on February 1 that has
// recalled it, and has no return.
fn after_lift(scene: fn(TestFarm, Text)) {
  on_farm(farm => {
    _ = farm.harvested(farm.a1)
    scene(farm, farm.dry(farm.a1, february(1), none).id)
  })
}

fn clear(farm: TestFarm) {
  farm.mara.send(Server.recalls.clear(farm.seen_recall(1), "They went back on Feb 2"))
}

// The status of each of the lot's recalls and the kinds of its causes, with the latest first.
fn history(farm: TestFarm) -> List<Text> {
  farm.sam.send(Server.recall_log.all()).map(it => "{it.stage.name}: {it.causes}")
}

fn typed_return(farm: TestFarm, day: Str) -> BrowserTab {
  tab = farm.sam.open_tab("/lines/{farm.a1}")
  tab.type("Back in the water", day)
  tab
}

fn warned(tab: BrowserTab) -> List<Text> { tab.texts(css(".recall-warning li")) }

test "a return that rules out the harvest recalls a lot that was cleared while the cages were up" {
  after_lift((farm, _) => {
    farm.mara.send(Server.deliveries.record(1, "The Pearl", 100, march(1)))
    farm.answer(1, 0, 0)
    clear(farm)
    tab = typed_return(farm, "2027-02-27")
    warning = warned(tab)
    tab.click("Record return")
    expect history(farm) == ["open: Drying", "cleared: Drying"]
    expect warning == ["Release No. 0001: A1, Mon Mar 1"] and tab.is_visible("That recalled 1 lot.")
    expect farm.lot(1).recalls.map(it => it.deliveries[0].answers.size) == [1, 0]
    expect tab.texts(css(".entry-recalls a")) == ["No. 0001"]
    tab.visit("/")
    expect tab.count(css(".open-recalls a[href='/slips/1']")) == 1
    expect refusal(farm.sam, Server.deliveries.record(1, "Harbor Inn", 10, march(1)))
      == "This lot is recalled, so only a manager can change its deliveries."

    office = farm.mara.open_tab("/lines/{farm.a1}")
    office.click("Clear its recalls")
    office.type("Why it's a false alarm", "Those were other cages")
    office.click("Clear 1 recall")
    expect history(farm) == ["cleared: Drying", "cleared: Drying"]
    restart()
    expect history(farm) == ["cleared: Drying", "cleared: Drying"]
  })
}

test "a return in time for the harvest leaves the lot cleared, and one a day later doesn't" {
  after_lift((farm, _) => {
    clear(farm)
    is_too_late = each(false, true)
    tab = typed_return(farm, if is_too_late { "2027-02-16" } else { "2027-02-15" })
    expect warned(tab).size == if is_too_late { 1 } else { 0 }
    tab.click("Record return")
    restart()
    expect history(farm)
      == if is_too_late { ["open: Drying", "cleared: Drying"] } else { ["cleared: Drying"] }
  })
}

test "the drying joins a recall that has opened since it was cleared" {
  after_lift((farm, _) => {
    clear(farm)
    _ = farm.close(farm.cove, march(1), none)
    tab = typed_return(farm, "2027-02-27")
    expect warned(tab) == ["Release No. 0001: A1, Mon Mar 1 (joins its open recall)"]
    tab.click("Record return")
    expect history(farm) == ["open: Closure, Drying", "cleared: Drying"]
  })
}

test "a recall that's still open gives the drying once, and clearing it then is final" {
  after_lift((farm, id) => {
    expect warned(typed_return(farm, "2027-02-27")) == []
    expect farm.sam.send(Server.dryings.record_return(id, february(27))).recalled == []
    expect history(farm) == ["open: Drying"]
    clear(farm)
    restart()
    expect history(farm) == ["cleared: Drying"]
  })
}

test "a return doesn't recall a lot whose recall is closed" {
  after_lift((farm, id) => {
    farm.mara.send(Server.recalls.close(farm.seen_recall(1), 480))
    expect warned(typed_return(farm, "2027-02-27")) == []
    expect farm.sam.send(Server.dryings.record_return(id, february(27))).recalled == []
    expect history(farm) == ["closed: Drying"]
  })
}

test "a lift on the harvest day stays cleared" {
  on_farm(farm => {
    _ = (farm.harvested(farm.a1), farm.dry(farm.a1, march(1), none))
    farm.mara.send(Server.recalls.clear(farm.seen_recall(1), "Lifted after the boat left"))
    wait(24h)
    tab = typed_return(farm, "2027-03-02")
    expect warned(tab) == []
    tab.click("Record return")
    expect tab.is_visible("Lifted Mon Mar 1, back Tue Mar 2, 2027")
    expect history(farm) == ["cleared: Drying"]
  })
}

test "a return that's refused recalls nothing" {
  after_lift((farm, id) => {
    clear(farm)
    expect refusal(farm.sam, Server.dryings.record_return(id, march(2)))
      == "Record this once the cages are back, and not ahead."
    expect history(farm) == ["cleared: Drying"]
  })
}

test "a clearing at the same moment as the return leaves the lot recalled" (lags: [Lag; 2]) {
  after_lift((farm, id) => {
    clearing = Server.recalls.clear(farm.seen_recall(1), "They went back on Feb 2")
    answers = race(lags, i => {
      if i == 0 { return refusal(farm.mara, clearing) }
      refusal(farm.sam, Server.dryings.record_return(id, february(27)))
    })

    expect history(farm)
      == if answers[0] == "" { ["open: Drying", "cleared: Drying"] } else { ["open: Drying"] }
  })
}

test "a return recalls a landing that was cleared of both its stop and its drying" {
  on_farm(farm => {
    id = farm.released(farm.a1, march(1))
    lift = farm.dry(farm.a1, february(1), none)
    farm.mara.send(Server.slips.withdraw(farm.seen(id)))
    farm.land(id, 480)
    clear(farm)
    _ = farm.sam.send(Server.dryings.record_return(lift.id, february(27)))
    expect farm.sam.open_tab("/recalls").texts(css("tbody td:nth-child(6), tbody .badge"))
      == ["Drying", "Open", "Stopped release, Drying", "Cleared"]
  })
}
