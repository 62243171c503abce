// Clearing all of an entry's recalls at once.
import calls { ExportCall, Seen }
import server/scenarios { TestClient, wait }
import ../share/days { february, march }
import ../share/inputs { Reason }
import ../share/marks { Mark }
import ../share/shown_recall { RecallStatus }
import ./closures
import ./deliveries
import ./dryings
import ./entry_recalls { EntryVersion, OpenRecall }
import ./lot_record { Cause }
import ./main { restart }
import ./people { invited }
import ./recall_log
import ./recalls
import ./slips
import ./test_farm { Lag, TestFarm, entry_seen_by, on_farm, race, refusal }

with scenarios

const nothing_to_clear = "This entry isn't the only cause of any open recall that you can clear."

// No. 0001 is from A1, No. 0002 from A2 and No. 0003 from B1. Each slip's id is its number.
fn after_three_harvests(scene: fn(TestFarm, TestClient)) {
  on_farm(farm => {
    for line_id in [farm.a1, farm.a2, farm.b1] { _ = farm.harvested(line_id) }
    scene(farm, invited("Noor", :manager).0)
  })
}

fn closed(farm: TestFarm, area_id: Str) -> Cause {
  :closure(farm.close(area_id, march(1), none).id)
}

// The call is for the entry as it's now on this person's screen.
fn clearing(person: TestClient, entry: Cause, reason: Reason) -> ExportCall<List<OpenRecall>> {
  version = entry_seen_by(person, entry).offer else EntryVersion { entry, ended: 0, revision: 0 }
  Server.recalls.clear_entry(Seen.of(version), reason)
}

// Returns the release numbers that were cleared.
fn clear(person: TestClient, entry: Cause, reason: Reason) -> List<Int> {
  person.send(clearing(person, entry, reason)).map(it => it.release)
}

fn open_for(farm: TestFarm, entry: Cause) -> List<Int> {
  entry_seen_by(farm.sam, entry).open.map(it => it.release)
}

fn statuses(farm: TestFarm, id: Int) -> List<RecallStatus> {
  farm.lot(id).recalls.map(it => it.status)
}

fn cleared(reason: Str, name: Str, when: Str = "Mar 1, 2027, 4:00 AM") -> RecallStatus {
  :cleared(reason, Mark { name, when })
}

test "only a manager clears a closure's recalls, and the area stays closed" {
  after_three_harvests((farm, _) => {
    wait(48h)
    entry = closed(farm, farm.cove)
    for person in [farm.sam, farm.lena] {
      expect entry_seen_by(person, entry).offer is none
      expect refusal(person, clearing(farm.mara, entry, "Wrong area"))
        == "Only a manager can end a recall."
    }

    expect open_for(farm, entry) == [1, 2]
    expect clear(farm.mara, entry, "Wrong area") == [1, 2]
    if each(false, true) { restart() }
    for id in [1, 2] {
      expect statuses(farm, id) == [cleared("Wrong area", "Mara", when: "Mar 3, 2027, 4:00 AM")]
    }

    expect open_for(farm, entry) == [] and farm.sam.send(Server.recall_log.open()) == []
    farm.deliver(1, "The Pearl", 100)
    expect refusal(farm.sam, Server.slips.request(farm.a1, 500, march(4), ""))
      == "Mill Cove is closed from Mon Mar 1 until further notice: Heavy rain"
  })
}

test "a recall that has another cause stays open, with both" {
  after_three_harvests((farm, _) => {
    closure = closed(farm, farm.cove)
    drying = Cause.drying(farm.dry(farm.a1, february(26), february(27)).id)
    expect open_for(farm, drying) == [1] and entry_seen_by(farm.mara, drying).offer is none
    expect refusal(farm.mara, clearing(farm.mara, drying, "Wrong line")) == nothing_to_clear

    before = farm.lot(1)
    expect clear(farm.mara, closure, "Wrong area") == [2]
    expect open_for(farm, closure) == [1]
    expect refusal(farm.mara, clearing(farm.mara, closure, "Again")) == nothing_to_clear
    expect farm.lot(1) == before and farm.recall(1).causes.size == 2
  })
}

test "a drying's recalls are cleared once it's struck out, and a later entry's apart from them" {
  after_three_harvests((farm, noor) => {
    _ = farm.harvested(farm.a1)
    id = farm.dry(farm.a1, february(26), february(27)).id
    farm.strike_out(id)
    expect clear(farm.mara, :drying(id), "Wrong line") == [1, 4]
    expect clear(noor, closed(farm, farm.cove), "Wrong area") == [1, 2, 4]

    (first, second) = (cleared("Wrong line", "Mara"), cleared("Wrong area", "Noor"))
    expect statuses(farm, 1) == [first, second] and statuses(farm, 4) == [first, second]
    expect statuses(farm, 2) == [second] and statuses(farm, 3) == []
  })
}

test "a delivery that the manager hasn't seen stops the clearing" {
  after_three_harvests((farm, noor) => {
    entry = closed(farm, farm.cove)
    stale = clearing(farm.mara, entry, "Wrong area")
    noor.send(Server.deliveries.record(1, "The Pearl", 100, march(1)))
    expect farm.mara.send(stale) fails calls.CallError { code: some("changed_elsewhere"), .. }
    expect open_for(farm, entry) == [1, 2]
    expect clear(farm.mara, entry, "Wrong area") == [1, 2]
  })
}

test "any unseen change to an entry's recalls stops the clearing, even to one that would stay open" {
  after_three_harvests((farm, noor) => {
    (_, void) = (farm.harvested(farm.a1), farm.released(farm.a1, march(1)))
    farm.deliver(1, "The Pearl", 100)
    id = farm.close(farm.cove, march(1), none).id
    lift = farm.dry(farm.a2, march(1), none)
    stale = clearing(farm.mara, :closure(id), "Wrong area")
    match each(0..9) {
      0 => farm.answer(1, 0, 100)
      1 => noor.send(Server.deliveries.strike_out(1, 0))
      2 => _ = farm.dry(farm.a2, february(26), february(27))
      3 => noor.send(Server.closures.reopen(id))
      4 => noor.send(Server.deliveries.record(2, "The Pearl", 100, march(1)))
      5 => _ = noor.send(Server.dryings.record_return(lift.id, march(1)))
      6 => noor.send(Server.recalls.close(farm.seen_recall(4), 0))
      7 => farm.land(void, 480)
      else => {
        // It gains one, and loses either that or one that has been through as many changes.
        farm.land(void, 480)
        noor.send(Server.recalls.clear(farm.seen_recall(each(void, 1)), "A mistake"))
      }
    }

    before = [1, 2, 4].map(slip_id => farm.lot(slip_id))
    expect farm.mara.send(stale) fails calls.CallError { code: some("changed_elsewhere"), .. }
    expect [1, 2, 4].map(slip_id => farm.lot(slip_id)) == before
  })
}

test "the clearing is stopped if the entry has lost a recall that a return had opened again" {
  after_three_harvests((farm, noor) => {
    _ = farm.harvested(farm.a1)
    id = farm.dry(farm.a1, february(1), none).id
    expect clear(farm.mara, :drying(id), "They went back in time") == [1, 4]
    _ = farm.sam.send(Server.dryings.record_return(id, february(27)))
    stale = clearing(farm.mara, :drying(id), "Other cages")

    // The one that's left gains as many changes as the lost one had been through.
    noor.send(Server.recalls.clear(farm.seen_recall(4), "Other cages"))
    for _ in 0..2 {
      noor.send(Server.deliveries.record(1, "The Pearl", 100, march(1)))
    }

    expect farm.mara.send(stale) fails calls.CallError { code: some("changed_elsewhere"), .. }
    expect open_for(farm, :drying(id)) == [1]
  })
}

test "a recall that has ended stays as it is, and so does a void slip" {
  after_three_harvests((farm, noor) => {
    void = farm.released(farm.a1, march(1))
    entry = closed(farm, farm.cove)
    farm.land(void, 480)
    noor.send(Server.recalls.close(farm.seen_recall(2), 480))
    before = (farm.lot(2), farm.lot(void), farm.slip(void))
    expect clear(farm.mara, entry, "Wrong area") == [1]
    expect (farm.lot(2), farm.lot(void), farm.slip(void)) == before
    expect statuses(farm, 2) is [:closed(_, _)] and farm.slip(void).stage is :voided
    expect open_for(farm, entry) == [4] and farm.recall(void).causes.size == 2
  })
}

test "of two managers who clear an entry at once, just one is accepted" (lags: [Lag; 2]) {
  after_three_harvests((farm, noor) => {
    (cove, pond) = (closed(farm, farm.cove), closed(farm, farm.pond))
    stale = [clearing(farm.mara, cove, "Mara's reason"), clearing(noor, cove, "Noor's reason")]
    expect clear(farm.mara, pond, "Wrong pond") == [3] and open_for(farm, cove) == [1, 2]
    answers = race(lags, i => refusal(if i == 0 { farm.mara } else { noor }, stale[i]))
    expect answers.sorted() == ["", nothing_to_clear]
    name = if answers[0] == "" { "Mara" } else { "Noor" }
    for id in [1, 2] {
      expect statuses(farm, id) == [cleared("{name}'s reason", name)]
    }
  })
}

test "a recall on the manager's own request is left for another manager" {
  after_three_harvests((farm, noor) => {
    _ = farm.harvested_by(noor, farm.a1)
    entry = closed(farm, farm.cove)
    expect clear(noor, entry, "Wrong area") == [1, 2]
    expect open_for(farm, entry) == [4] and entry_seen_by(noor, entry).offer is none
    expect refusal(noor, clearing(farm.mara, entry, "Wrong area")) == nothing_to_clear
    expect clear(farm.mara, entry, "Wrong area") == [4]
  })
}

test "what isn't an entry in the logs has nothing to clear" {
  after_three_harvests((farm, _) => {
    stopped = farm.released(farm.b1, march(1))
    farm.mara.send(Server.slips.withdraw(farm.seen(stopped)))
    farm.land(stopped, 480)
    id = farm.close(farm.cove, march(1), none).id
    for entry in [Cause.stopped_release, :closure("unknown"), :drying(id)] {
      seen = Seen.of(EntryVersion { entry, ended: 0, revision: 1 })
      expect refusal(farm.mara, Server.recalls.clear_entry(seen, "A mistake")) == nothing_to_clear
    }
  })
}
