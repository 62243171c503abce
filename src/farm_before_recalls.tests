// farm_before_recalls/ is a data folder that the last build with no recalls saved. Sam logged 480
// from A1 and then from B1, and Mara then closed Mill Cove for that day, March 1.
import server/scenarios
import ../share/days { march }
import ./account { signed_in }
import ./deliveries
import ./main { play_on_saved, restart }

with scenarios

const saved = embed "farm_before_recalls/"

test "a lot that was saved with a cause is recalled when the server starts, and no other" {
  play_on_saved(saved, () => {
    sam = signed_in("Sam")
    if each(false, true) { restart() }
    covered = sam.send(Server.deliveries.of_slip(1))?.lot else never
    [recall] = covered.recalls else never
    expect recall.causes.map(it => (it.text, it.marks[0].by.name, it.marks[0].by.when))
      == [("Mill Cove is closed on Mon Mar 1: Heavy rain", "Mara", "Mar 1, 2027, 5:00 AM")]
    expect covered.undelivered == 480

    sam.send(Server.deliveries.record(2, "The Pearl", 200, march(1)))
    elsewhere = sam.send(Server.deliveries.of_slip(2))?.lot else never
    expect elsewhere.recalls == [] and elsewhere.undelivered == 280
  })
}
