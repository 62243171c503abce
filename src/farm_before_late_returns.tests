// farm_before_late_returns/ is a data folder from the last build in which a return recalled
// nothing. That build also took invisible text, and a closure of over a year.
// - Sam logged 480 from A1 and then from A2. Each line was then recorded as lifted on February 1,
//   and Mara cleared both lots. Only A1's return was recorded, as February 27.
// - Salt Pond is closed from December 28, 2026, and open again on December 31, 2027.
// - A lone U+200B is the name of the farm, Lena, a third area, a line in Mill Cove and slip 1's
//   buyer. It's also the reason for the clearings, the closure and declining slip 3. Another line
//   is named "A1" followed by one.
import test_tabs { BrowserTab, css }
import server/scenarios { TestClient }
import ../share/days { february }
import ./account { signed_in }
import ./closure_log
import ./closures
import ./drying_log
import ./dryings
import ./farm
import ./farm_settings
import ./main { play_on_saved }
import ./recall_log

with scenarios

const saved = embed "farm_before_late_returns/"

fn as_mara(scene: fn(TestClient)) { play_on_saved(saved, () => scene(signed_in("Mara"))) }

test "a return that was already saved recalls nothing, and a new one undoes an old clearing" {
  as_mara(mara => {
    expect mara.send(Server.recall_log.all()).map(it => it.stage) == [:cleared, :cleared]
    lines = mara.send(Server.farm.areas()).flat_map(area => area.lines)
    a2 = lines.first_where(line => line.name == "A2") else never
    [lift] = mara.send(Server.drying_log.of_line(a2.id)).dryings else never
    _ = mara.send(Server.dryings.record_return(lift.id, february(27)))
    expect mara.send(Server.recall_log.open()).map(it => it.line) == ["A2"]
  })
}

test "a closure that was saved with an end over a year on stays as it is" {
  as_mara(mara => {
    [closure] = mara.send(Server.closure_log.all()).closures else never
    expect "{closure.days.first} to {closure.days.reopens else never}" == "2026-12-28 to 2027-12-31"
    mara.send(Server.closures.reopen(closure.id))
  })
}

const unseen = "\u{200b}"

test "invisible names and reasons that were saved still open, and a manager can rename them"
    with test_tabs {
  as_mara(mara => {
    tab = mara.open_tab("/")
    for address in ["/slips/1", "/slips/3", "/closures", "/lines", "/request", "/logbook"] {
      tab.visit(address)
      expect tab.address() == address and tab.is_visible("Crew")
    }

    expect tab.count(css(".row-link")) == 3
    tab.visit("/people")
    tab.click("Change {unseen}")
    tab.click("Rename")
    rename(tab, "Lena")
    expect signed_in("Lena").send(Server.account.me()).name == "Lena"

    tab.visit("/farm")
    tab.type("Days underwater after drying", "21")
    tab.click("Save settings")
    expect mara.send(Server.farm_settings.current()).waiting_days == 21
    tab.type("Farm name", "Tern Oysters")
    tab.click("Save settings")
    expect mara.send(Server.farm_settings.current()).name == "Tern Oysters"
    tab.click("Rename {unseen}")
    rename(tab, "Gull Ledge")
    for (was, name) in [(unseen, "A3"), ("A1{unseen}", "A4")] {
      tab.click("Change {was}")
      tab.click("Rename line")
      rename(tab, name)
    }

    expect tab.texts(css(".stack h2")) == ["Gull Ledge", "Mill Cove", "Salt Pond"]
    expect tab.texts(css(".line-chips button")) == ["A1", "A2", "A3", "A4", "B1"]
  })
}

fn rename(tab: BrowserTab, name: Str) {
  tab.type("New name", name)
  tab.click("Save name")
}
