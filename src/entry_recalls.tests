// An entry's open recalls, in the closure log and in a line's drying log.
import calls { Seen }
import test_tabs { css, in_row }
import server/scenarios
import ../share/days { february, march }
import ../share/waiting { DryingDates }
import ./closures
import ./dryings
import ./recalls
import ./slips
import ./test_farm { on_farm }

with scenarios, test_tabs

test "an entry lists its open recalls by release number, even once it's struck out or ended" {
  on_farm(farm => {
    released_last = farm.confirmed(farm.a1, march(1))
    (_, ended) = (farm.harvested(farm.a2), farm.harvested(farm.a1))
    farm.mara.send(Server.slips.release(farm.seen(released_last)))
    farm.sam.send(Server.slips.log_harvest(farm.seen(released_last), 480))
    _ = (farm.harvested(farm.b1), farm.close(farm.pond, march(2), none))
    closure = farm.close(farm.cove, march(1), none)
    drying = farm.dry(farm.a1, february(26), february(27))
    farm.mara.send(Server.recalls.clear(farm.seen_recall(ended), "Harvested before that"))
    if each(false, true) {
      farm.mara.send(Server.closures.reopen(closure.id))
      dates = DryingDates { lifted: february(26), returned: february(27) }
      farm.lena.send(Server.dryings.strike_out(drying.id, Seen.of(dates)))
    }

    tab = farm.sam.open_tab("/closures")
    expect tab.count(css(".entry-recalls")) == 1
    expect tab.texts(in_row("Mill Cove: Heavy rain", css(".entry-recalls > *")))
      == ["Open recalls:", "No. 0001", "No. 0003 (another cause too)"]
    tab.visit("/lines/{farm.a1}")
    expect tab.texts(css(".entry-recalls a")) == ["No. 0003 (another cause too)"]
    tab.click(css(".entry-recalls a"))
    expect tab.address() == "/slips/{released_last}"
  })
}
