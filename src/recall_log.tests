import test_tabs { becomes_true, css }
import server/scenarios { wait }
import ../share/days { february, march }
import ./deliveries
import ./main { restart }
import ./people { invited }
import ./recalls
import ./test_farm { on_farm, refusal }

with scenarios, test_tabs

test "an open recall heads everyone's first screen until it's ended" {
  on_farm(farm => {
    (id, _) = (farm.harvested(farm.a1), farm.harvested(farm.a2))
    tess = invited("Tess").0.open_tab("/")
    expect tess.count(css(".open-recalls")) == 0
    _ = farm.dry(farm.a1, february(15), february(16))
    expect becomes_true(15s, () => tess.is_visible("1 open recall"))
    expect tess.texts(css("main > header + .open-recalls li"))
      == ["No. 0001: 480 from A1, Mon Mar 1 (Drying)"]
    tess.click(css(".open-recalls a"))
    expect tess.is_visible("This lot is recalled")

    farm.mara.send(Server.recalls.clear(farm.seen_recall(id), "The wrong line"))
    tess.visit("/")
    expect tess.count(css(".open-recalls")) == 0
  })
}

test "the Recalls screen lists them all, with the open ones first" {
  on_farm(farm => {
    expect farm.sam.open_tab("/recalls").is_visible("Nothing has been recalled.")
    (first, second) = (farm.harvested(farm.a1), farm.harvested(farm.a2))
    farm.deliver(farm.harvested(farm.b1), "The Pearl", 10)
    later = farm.released(farm.a2, march(2))
    _ = farm.close(farm.cove, march(1), none)
    farm.mara.send(Server.recalls.clear(farm.seen_recall(first), "The wrong cove"))
    farm.mara.send(Server.recalls.close(farm.seen_recall(second), 480))
    _ = farm.dry(farm.a1, march(1), none)
    wait(24h)
    farm.land(later, 70)

    tab = farm.sam.open_tab("/")
    expect tab.texts(css(".open-recalls a")) == ["No. 0004", "No. 0001"]
    tab.click("Recalls")
    expect tab.texts(css(".row-link")) == ["No. 0004", "No. 0001", "No. 0002", "No. 0001"]
    expect tab.texts(css("tbody .badge")) == ["Open", "Open", "Closed", "Cleared"]
    expect tab.texts(css("tbody tr:first-child td")) == [
      "No. 0004",
      "Tue Mar 2, 2027",
      "A2",
      "Mill Cove",
      "70",
      "Stopped release, Closure",
      "Open",
    ]
  })
}

test "a recall's download has each delivery that counts, and the undelivered oysters" {
  on_farm(farm => {
    _ = farm.requested(farm.b1, march(2))
    id = farm.harvested(farm.a1)
    wait(48h)
    farm.deliver(id, "Dock Street Fish", 200)
    farm.deliver(id, "A mistake", 5)
    farm.lena.send(Server.deliveries.strike_out(id, 1))
    farm.lena.send(Server.deliveries.record(id, "The Pearl", 250, march(2)))
    _ = farm.close(farm.cove, february(28), march(2))
    farm.mara.send(Server.deliveries.record(id, "Harbor Inn", 10, march(2)))
    farm.answer(id, 2, 100)
    expect farm.sam.send(Server.recall_log.sheet(id, 0))
        .lines()[1..]
        .map(row => row.cut_last(',').1)
      == [some(""), some("100"), some(""), some("")]

    farm.answer(id, 0, 200)
    farm.answer(id, 2, 120)
    farm.answer(id, 3, 0)
    farm.mara.send(Server.recalls.close(farm.seen_recall(id), 20))
    if each(false, true) { restart() }
    tab = farm.sam.open_tab("/slips/{id}")
    tab.click("Download CSV")
    expect tab.downloads()[0].text().lines() == [
      "Release,Line,Area,Harvest day,Buyer,Delivery day,Count,Recovered",
      "1,A1,Mill Cove,2027-03-01,Dock Street Fish,2027-03-01,200,200",
      "1,A1,Mill Cove,2027-03-01,The Pearl,2027-03-02,250,120",
      "1,A1,Mill Cove,2027-03-01,Harbor Inn,2027-03-02,10,0",
      "1,A1,Mill Cove,2027-03-01,Undelivered,,20,20",
    ]
    expect farm.sam.send(Server.recall_log.sheet(id, 0)).starts_with("\u{feff}")
    for (slip_id, recall_id) in [(id, 1), (id, -1), (1, 0)] {
      expect refusal(farm.sam, Server.recall_log.sheet(slip_id, recall_id))
        == "There's no such recall."
    }
  })
}

test "a buyer that looks like a formula is disarmed in the download" {
  on_farm(farm => {
    id = farm.harvested(farm.a1)
    farm.deliver(id, "=1+1", 480)
    _ = farm.close(farm.cove, march(1), none)
    expect farm.sam.send(Server.recall_log.sheet(id, 0)).lines()[1..] == [
      `"1","A1","Mill Cove","2027-03-01","'=1+1","2027-03-01","480",""`,
      "1,A1,Mill Cove,2027-03-01,Undelivered,,0,",
    ]
  })
}

test "a cleared recall's download has today's deliveries, with the answers that it got" {
  on_farm(farm => {
    id = farm.harvested(farm.a1)
    farm.deliver(id, "The Pearl", 100)
    _ = farm.close(farm.cove, march(1), none)
    farm.answer(id, 0, 60)
    farm.mara.send(Server.recalls.clear(farm.seen_recall(id), "The wrong cove"))
    farm.deliver(id, "Harbor Inn", 50)
    expect farm.sam.send(Server.recall_log.sheet(id, 0)).lines()[1..] == [
      "1,A1,Mill Cove,2027-03-01,The Pearl,2027-03-01,100,60",
      "1,A1,Mill Cove,2027-03-01,Harbor Inn,2027-03-01,50,",
      "1,A1,Mill Cove,2027-03-01,Undelivered,,330,",
    ]
  })
}
