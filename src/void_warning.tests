// Voiding can't be undone, so each form has to list just the slips that it goes on to void.
import test_tabs { BrowserTab, css }
import server/scenarios
import ../share/days { february, from_march_1, march }
import ./test_farm { on_farm, TestFarm }
import ./warnings

with scenarios, test_tabs

test "a longer wait warns of a release on a line whose older lift was left open" {
  on_farm(farm => {
    _ = farm.released(farm.a1, march(10))
    _ = farm.dry(farm.a1, february(20), february(21))
    _ = farm.dry(farm.a1, february(1), none)
    tab = farm.mara.open_tab("/farm")
    tab.type("Days underwater after drying", "21")
    expect tab.texts(css(".void-warning li")) == ["Release No. 0001: A1, Wed Mar 10"]
  })
}

type Ago = Int where 0 <= it <= 20
type Span = Int where 0 <= it <= 6
type Wait = Int where 1 <= it <= 40

// Returns their ids. Each line has a slip every few days.
fn write_slips(farm: TestFarm) -> List<Int> {
  [farm.a1, farm.a2, farm.b1].flat_map(
    line_id => [1, 4, 9, 15].map(n => farm.requested(line_id, from_march_1(n)))
  )
}

fn expect_voids_as_warned(farm: TestFarm, ids: [Int], tab: BrowserTab, button: Str) {
  warnings.expect_true_warning(tab, ".void-warning", button, () => {
    ids.map(id => (Text("Slip {id}"), farm.slip(id).stage is :voided))
  })
}

test "the settings form lists what it will void" (back: Ago, left_up: Ago?, wait: Wait) {
  on_farm(farm => {
    farm.set_wait(2)
    ids = write_slips(farm)
    for line_id in [farm.a1, farm.a2] {
      _ = farm.dry(line_id, from_march_1(-back - 1), from_march_1(-back))
    }

    if left_up is some(ago) {
      for line_id in [farm.a1, farm.b1] { _ = farm.dry(line_id, from_march_1(-ago), none) }
    }

    tab = farm.mara.open_tab("/farm")
    tab.type("Days underwater after drying", "{wait}")
    expect_voids_as_warned(farm, ids, tab, "Save settings")
  })
}

test "the drying forms list what they will void" (back: Ago, up: Span, is_recorded_late: Bool) {
  on_farm(farm => {
    (ids, tab) = (write_slips(farm), farm.sam.open_tab("/lines/{farm.a1}"))
    tab.type("Cages lifted", "{from_march_1(-back - up)}")
    if not is_recorded_late { expect_voids_as_warned(farm, ids, tab, "Record drying") }
    tab.type("Back in the water", "{from_march_1(-back)}")
    button = if is_recorded_late { "Record drying" } else { "Record return" }
    expect_voids_as_warned(farm, ids, tab, button)
  })
}

test "the closure form lists what it will void" (ahead: Ago, length: Span?) {
  on_farm(farm => {
    (ids, tab) = (write_slips(farm), farm.mara.open_tab("/closures"))
    first = ahead - 3
    tab.type("Growing area", "Mill Cove")
    tab.type("Reason", "Rain")
    tab.type("First closed day", "{from_march_1(first)}")
    if length is some(more) {
      tab.type("Open again on", "{from_march_1(first + 1 + more)}")
    }

    expect_voids_as_warned(farm, ids, tab, "Close area")
  })
}
