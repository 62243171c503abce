import test_tabs { BrowserTab, css }
import server/scenarios { wait }
import ../share/days { february, march }
import ./test_farm { on_farm, refusal }

with scenarios, test_tabs

// The days of the month that have this class, in the strip of the line with this id.
fn days_marked(tab: BrowserTab, line_id: Str, class: Str) -> List<Int> {
  cells = tab.texts(css("li:has(a[href='/lines/{line_id}']) .day.{class}"))
  cells.map(text => text[2..].trim().to_int() else never)
}

test "each line shows which days are waiting, closed, up or booked" {
  on_farm(farm => {
    _ = farm.dry(farm.a1, february(17), february(18))
    _ = farm.dry(farm.b1, february(28), none)
    for day in [5, 9, 9] { _ = farm.requested(farm.a1, march(day)) }
    _ = farm.close(farm.cove, march(4), march(6))

    tab = farm.sam.open_tab("/lines")
    expect tab.texts(css(".summary .badge")) == ["From Sat Mar 6", "Clear today", "Cages up"]
    expect tab.texts(css(".summary small"))
      == ["In the water since Thu Feb 18", "No drying on record", "In the air since Sun Feb 28"]
    expect days_marked(tab, farm.a1, "waiting") == [1, 2, 3]
    expect days_marked(tab, farm.a2, "closed") == [4, 5]
    expect days_marked(tab, farm.a1, "booked") == [9]
    expect days_marked(tab, farm.b1, "up").size == 21
    expect tab.attribute(css(".strip .booked"), "aria-label")
      == "Tue Mar 9: Clear to harvest, 1,000 on slips"
  })
}

test "a screen that's left open moves on to the new day, and leaves out a retired line" {
  on_farm(farm => {
    _ = farm.dry(farm.a1, february(15), february(16))
    _ = farm.close(farm.pond, march(1), none)
    farm.mara.send(Server.farm.set_retired(farm.a2, true))
    wait(19h + 58m)
    tab = farm.sam.open_tab("/lines")
    expect tab.texts(css(".summary .badge")) == ["From Tue Mar 2", "Closed"]
    wait(6m)
    expect tab.texts(css(".summary .badge")) == ["Clear today", "Closed"]
  })
}

test "the days that are shown as clear are just the ones that the server accepts" {
  on_farm(farm => {
    farm.set_wait(10)
    _ = farm.dry(farm.a1, february(20), february(26))
    _ = farm.dry(farm.a1, february(22), february(23))
    _ = farm.dry(farm.a2, february(1), none)
    _ = farm.close(farm.cove, march(12), march(14))
    _ = farm.close(farm.pond, march(20), none)
    for line in farm.sam.send(Server.whiteboard.all()).areas.flat_map(area => area.lines) {
      for shown in line.days {
        answer = refusal(farm.sam, Server.slips.request(line.id, 1, shown.day, ""))
        expect (answer == "") == (shown.state is :clear)
      }
    }
  })
}
