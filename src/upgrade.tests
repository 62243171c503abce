// old_farm/ is a data folder that the last build with no recalls saved, in a scene on the test
// farm. Sam logged 480 from A1 and then from B1, and Mara then closed Mill Cove for that day,
// March 1.
import server/scenarios { wait }
import ../share/days { march }
import ./account { signed_in }
import ./deliveries
import ./main { play_from, restart }

with scenarios

const state_0: [u8] = embed "old_farm/state.0"
const state_1: [u8] = embed "old_farm/state.1"
const state_end: [u8] = embed "old_farm/state.end"
const state_repeats: [u8] = embed "old_farm/state.repeats"

const old_farm: [(Str, [u8])] = [
  ("data/state.0", state_0),
  ("data/state.1", state_1),
  ("data/state.end", state_end),
  ("data/state.repeats", state_repeats),
]

test "a lot that was saved with a cause is recalled when the server starts, and no other" {
  play_from(old_farm, () => {
    wait(48h)  // Until then, the store would take this scene's calls for repeats of that one's.
    sam = signed_in("Sam")
    if each(false, true) { restart() }
    covered = sam.send(Server.deliveries.of_slip(1))?.lot else never
    [recall] = covered.recalls else never
    expect recall.causes.map(it => (it.text, it.entries[0].by.name, it.entries[0].by.when))
      == [("Mill Cove is closed on Mon Mar 1: Heavy rain", "Mara", "Mar 1, 2027, 5:00 AM")]
    expect covered.undelivered == 480

    sam.send(Server.deliveries.record(2, "The Pearl", 200, march(1)))
    elsewhere = sam.send(Server.deliveries.of_slip(2))?.lot else never
    expect elsewhere.recalls == [] and elsewhere.undelivered == 280
  })
}
