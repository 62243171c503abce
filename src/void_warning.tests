// Voiding can't be undone, so each form has to list just the slips that it goes on to void.
import test_tabs { css }
import server/scenarios
import ../share/days { february, march }
import ./test_farm { on_farm }

with scenarios, test_tabs

test "a longer wait warns of a release on a line whose older lift was left open" {
  on_farm(farm => {
    _ = farm.released(farm.a1, march(10))
    _ = farm.dry(farm.a1, february(20), february(21))
    _ = farm.dry(farm.a1, february(1), none)
    tab = farm.mara.open_tab("/farm")
    tab.type("Days underwater after drying", "21")
    expect tab.texts(css(".void-warning li")) == ["Release No. 0001: A1, Wed Mar 10"]
  })
}
