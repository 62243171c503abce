// An entry's open recalls, in the closure log and in a line's drying log.
import calls { Seen }
import test_tabs { BrowserTab, becomes_true, css, in_row }
import server/scenarios
import ../share/days { february, march }
import ./closures
import ./deliveries
import ./people { invited }
import ./recalls
import ./slips
import ./test_farm { entry_seen_by, on_farm }

with scenarios, test_tabs

test "an entry lists its open recalls by release number, even once it's struck out or ended" {
  on_farm(farm => {
    released_last = farm.confirmed(farm.a1, march(1))
    (_, ended) = (farm.harvested(farm.a2), farm.harvested(farm.a1))
    farm.mara.send(Server.slips.release(farm.seen(released_last)))
    farm.sam.send(Server.slips.log_harvest(farm.seen(released_last), 480))
    _ = (farm.harvested(farm.b1), farm.close(farm.pond, march(2), none))
    closure = farm.close(farm.cove, march(1), none)
    drying = farm.dry(farm.a1, february(26), february(27))
    farm.mara.send(Server.recalls.clear(farm.seen_recall(ended), "Harvested before that"))
    if each(false, true) {
      farm.mara.send(Server.closures.reopen(closure.id))
      farm.strike_out(drying.id)
    }

    tab = farm.sam.open_tab("/closures")
    expect tab.count(css(".entry-recalls")) == 1
    expect tab.texts(in_row("Mill Cove: Heavy rain", css(".entry-recalls > *")))
      == ["Open recalls:", "No. 0001", "No. 0003 (another cause too)"]
    tab.visit("/lines/{farm.a1}")
    expect tab.texts(css(".entry-recalls a")) == ["No. 0003 (another cause too)"]
    tab.click(css(".entry-recalls a"))
    expect tab.address() == "/slips/{released_last}"
  })
}

fn give_reason(tab: BrowserTab, reason: Str) {
  tab.click("Clear its recalls")
  tab.type("Why it's a false alarm", reason)
}

fn listed(tab: BrowserTab) -> List<Text> { tab.texts(css(".entry-recalls > *")) }

test "only a manager is offered the clearing, which needs a reason and names what it cleared" {
  on_farm(farm => {
    for line_id in [farm.a1, farm.a2, farm.b1] { _ = farm.harvested(line_id) }
    _ = farm.close(farm.cove, march(1), none)
    for person in [farm.sam, farm.lena] {
      other = person.open_tab("/closures")
      expect listed(other) == ["Open recalls:", "No. 0001", "No. 0002"]
      expect not other.is_visible("Clear its recalls")
    }

    tab = farm.mara.open_tab("/closures")
    give_reason(tab, "  ")
    tab.click("Clear 2 recalls")
    expect tab.is_visible("Give a reason of up to 120 characters.")
    tab.type("Why it's a false alarm", "Wrong area")
    tab.set_network(each(:ok, :lost_reply(1)))
    tab.click("Clear 2 recalls")
    expect becomes_true(30s, () => listed(tab) == ["Cleared:", "No. 0001", "No. 0002"])
    expect tab.is_visible("That cleared 2 recalls.")
    expect tab.is_visible("None of its recalls is still open.")
    expect tab.is_visible("Closed today") and not tab.is_visible("Clear its recalls")

    for id in [1, 2] {
      tab.visit("/slips/{id}")
      expect tab.texts(css(".recall h2, .outcome > *")) == [
        "Recall cleared as a false alarm",
        "Wrong area",
        "Cleared by Mara, Mar 1, 2027, 4:00 AM",
      ]
    }

    tab.visit("/")
    expect tab.count(css(".open-recalls")) == 0
  })
}

test "the screen says which recalls are still open, and why" {
  on_farm(farm => {
    _ = (farm.harvested(farm.a1), farm.harvested(farm.a2))
    noor = invited("Noor", :manager).0
    _ = farm.harvested_by(noor, farm.a2)
    _ = (farm.close(farm.cove, march(1), none), farm.dry(farm.a1, february(26), february(27)))
    tab = noor.open_tab("/lines/{farm.a1}")
    expect listed(tab) == ["Open recalls:", "No. 0001 (another cause too)"]
    expect not tab.is_visible("Clear its recalls")

    tab.visit("/closures")
    give_reason(tab, "Wrong area")
    tab.click("Clear 1 recall")
    expect listed(tab) == [
      "Cleared:",
      "No. 0002",
      "Still open:",
      "No. 0001 (another cause too)",
      "No. 0003 (your request, so another manager has to clear it)",
    ]
    expect not tab.is_visible("Clear its recalls")
  })
}

test "a manager strikes out a drying or ends a closure, and then clears its recalls" {
  on_farm(farm => {
    _ = (farm.harvested(farm.a1), farm.harvested(farm.b1))
    _ = (farm.dry(farm.a1, february(26), february(27)), farm.close(farm.pond, march(1), none))
    tab = farm.mara.open_tab("/lines/{farm.a1}")
    tab.click("Strike out Fri Feb 26")
    tab.click("Strike it out")
    give_reason(tab, "Wrong line")
    tab.click("Clear 1 recall")
    expect listed(tab) == ["Cleared:", "No. 0001"]

    tab.visit("/closures")
    tab.click("Reopen Salt Pond: Heavy rain")
    tab.click("End it")
    give_reason(tab, "Wrong area")
    tab.click("Clear 1 recall")
    expect listed(tab) == ["Cleared:", "No. 0002"]
  })
}

test "a lot that a return recalls again is no longer listed as cleared" {
  on_farm(farm => {
    _ = (farm.harvested(farm.a1), farm.dry(farm.a1, february(1), none))
    tab = farm.mara.open_tab("/lines/{farm.a1}")
    give_reason(tab, "They went back in time")
    tab.click("Clear 1 recall")
    expect listed(tab) == ["Cleared:", "No. 0001"]
    tab.click("Record return")
    expect listed(tab) == ["Open recalls:", "No. 0001"]
    give_reason(tab, "Other cages")
    tab.click("Clear 1 recall")
    expect listed(tab) == ["Cleared:", "No. 0001"]
  })
}

test "a delivery that comes while a manager has the entry on screen stops their next press" {
  on_farm(farm => {
    (noor, id) = (invited("Noor", :manager).0, farm.harvested(farm.a1))
    _ = (farm.harvested(farm.a2), farm.close(farm.cove, march(1), none))
    tab = farm.mara.open_tab("/closures")
    give_reason(tab, "Wrong area")
    noor.send(Server.deliveries.record(id, "The Pearl", 100, march(1)))
    scenarios.wait(each(0s, 15s))
    tab.click("Clear 2 recalls")
    expect listed(tab) == ["Open recalls:", "No. 0001", "No. 0002"]
    tab.click("Clear 2 recalls")
    expect listed(tab) == ["Cleared:", "No. 0001", "No. 0002"]
  })
}

test "a manager is told if another has cleared the entry's recalls first" {
  on_farm(farm => {
    (noor, _) = (invited("Noor", :manager).0, farm.harvested(farm.a1))
    id = farm.close(farm.cove, march(1), none).id
    tab = farm.mara.open_tab("/closures")
    give_reason(tab, "Wrong area")
    tab.set_network(:late_request(5s))
    tab.click("Clear 1 recall")
    seen = Seen.of(entry_seen_by(noor, :closure(id)).offer else never)
    _ = noor.send(Server.recalls.clear_entry(seen, "Wrong day"))
    refused = "This entry isn't the only cause of any open recall that you can clear."
    expect becomes_true(30s, () => tab.screen().contains(refused))
    tab.set_network(:ok)
    scenarios.wait(1m)
    expect farm.recall(1).status is :cleared("Wrong day", _) and listed(tab) == []
  })
}
