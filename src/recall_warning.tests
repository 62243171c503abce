// Each form has to list just the lots that it goes on to recall.
import test_tabs { BrowserTab, css }
import server/scenarios { move_clock }
import ../share/closed_days { ClosedDays }
import ../share/days { february, from_march_1, march }
import ../share/inputs { WaitingDays }
import ./recall_log
import ./recalls
import ./slips
import ./test_farm { on_farm, TestFarm }
import ./warnings

with scenarios, test_tabs

test "the drying form warns of a lot, and says when it's recalled" {
  on_farm(farm => {
    _ = (farm.harvested(farm.a1), farm.harvested(farm.a2))
    move_clock(48h)
    tab = farm.sam.open_tab("/lines/{farm.a1}")
    tab.type("Cages lifted", "2027-02-14")
    tab.type("Back in the water", "2027-02-15")
    expect tab.count(css(".recall-warning")) == 0
    tab.type("Cages lifted", "2027-02-15")
    tab.type("Back in the water", "2027-02-16")
    expect tab.texts(css(".recall-warning b, .recall-warning li"))
      == ["This will recall 1 lot", "Release No. 0001: A1, Mon Mar 1"]
    tab.click("Record drying")
    expect tab.is_visible("That recalled 1 lot.")

    tab.type("Cages lifted", "2027-03-01")
    expect tab.texts(css(".recall-warning li"))
      == ["Release No. 0001: A1, Mon Mar 1 (joins its open recall)"]
  })
}

test "a tab from before the warnings moved is still warned" {
  on_farm(farm => {
    (id, lift) = (farm.harvested(farm.a1), farm.dry(farm.a1, february(1), none))
    farm.mara.send(Server.recalls.clear(farm.seen_recall(id), "They went back in time"))
    closing = Hazard.closure(farm.cove, ClosedDays { first: march(1), reopens: none })
    for call in [
      Server.recall_log.affected_by(closing),
      Server.recall_log.affected_by_return(lift.id, february(27)),
    ] {
      expect farm.sam.send(call).map(it => it.slip_id) == [id]
    }
  })
}

type Offset = Int where -8 <= it <= 3
type Span = Int where 0 <= it <= 3

// Each line has a harvest on each of three days, with a longer wait each day. Of A1's, one has a
// closed recall and one a cleared one. The slips' ids are their release numbers.
fn land_lots(farm: TestFarm) -> List<Int> {
  var ids = List<Int>()
  for offset in 0..3 {
    farm.set_wait(WaitingDays(2 + 2 * offset))
    for line_id in [farm.a1, farm.a2, farm.b1] {
      ids.push(farm.released(line_id, from_march_1(offset)))
      farm.sam.send(Server.slips.log_harvest(farm.seen(ids.size), 480))
    }

    move_clock(24h)
  }

  _ = farm.close(farm.cove, from_march_1(0), from_march_1(2))
  farm.mara.send(Server.recalls.close(farm.seen_recall(1), 0))
  farm.mara.send(Server.recalls.clear(farm.seen_recall(4), "The wrong day"))
  farm.set_wait(30)
  ids
}

fn cause_count(farm: TestFarm, id: Int) -> Int { farm.causes(id).sum(causes => causes.size) }

fn expect_recalls_as_warned(farm: TestFarm, ids: [Int], tab: BrowserTab, button: Str) {
  warnings.expect_true_warning(tab, ".recall-warning", button, () => {
    ids.map(id => (Text("Release No. {id.zero_pad(4)}"), cause_count(farm, id)))
  })
}

test "the drying form lists what it will recall" (back: Offset, up: Span, is_recorded_late: Bool) {
  on_farm(farm => {
    (ids, tab) = (land_lots(farm), farm.sam.open_tab("/lines/{farm.a1}"))
    tab.type("Cages lifted", "{from_march_1(back - up)}")
    if not is_recorded_late { expect_recalls_as_warned(farm, ids, tab, "Record drying") }
    tab.type("Back in the water", "{from_march_1(back)}")
    button = if is_recorded_late { "Record drying" } else { "Record return" }
    expect_recalls_as_warned(farm, ids, tab, button)
  })
}

test "the return form lists what it will recall, once the lift's recalls are cleared" (
  back: Offset,
  up: Span,
) {
  on_farm(farm => {
    ids = land_lots(farm)
    lift = farm.dry(farm.a1, from_march_1(back - up), none)
    for id in lift.recalled {
      farm.mara.send(Server.recalls.clear(farm.seen_recall(id), "They went back in time"))
    }

    tab = farm.sam.open_tab("/lines/{farm.a1}")
    tab.type("Back in the water", "{from_march_1(back)}")
    expect_recalls_as_warned(farm, ids, tab, "Record return")
  })
}

test "the closure form lists what it will recall" (first: Offset, length: Span?) {
  on_farm(farm => {
    (ids, tab) = (land_lots(farm), farm.mara.open_tab("/closures"))
    tab.type("Growing area", "Mill Cove")
    tab.type("Reason", "Rain")
    tab.type("First closed day", "{from_march_1(first)}")
    if length is some(more) {
      tab.type("Open again on", "{from_march_1(first + 1 + more)}")
    }

    expect_recalls_as_warned(farm, ids, tab, "Close area")
  })
}
