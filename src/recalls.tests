// Working through a recall, and ending it.
import calls
import server/scenarios { wait }
import ../share/days { february, march }
import ../share/inputs { Count }
import ../share/marks { Mark }
import ../share/shown_recall { RecallStatus, Tally }
import ./closures
import ./deliveries
import ./dryings
import ./main { restart }
import ./people { invited }
import ./test_farm { Lag, TestFarm, on_farm, race, refusal }

with scenarios

fn answers_to(farm: TestFarm, id: Int) -> List<List<Int>> {
  farm.recall(id).deliveries.map(it => it.answers.map(answer => answer.recovered))
}

test "a recall is closed once every delivery has an answer, and the lot then takes nothing more" {
  on_farm(farm => {
    id = farm.harvested(farm.a1)
    wait(48h)
    farm.deliver(id, "Dock Street Fish", 200)
    farm.lena.send(Server.deliveries.record(id, "The Pearl", 250, march(2)))
    expect refusal(farm.lena, Server.recalls.answer(id, 0, 0, 1)) == "This lot has no open recall."
    _ = farm.close(farm.cove, february(28), march(2))
    farm.mara.send(Server.deliveries.record(id, "Harbor Inn", 10, march(2)))
    expect refusal(farm.sam, Server.recalls.answer(id, 0, 0, 200))
      == "Only a yard lead or a manager can record what was recovered."
    expect refusal(farm.lena, Server.recalls.answer(id, 0, 0, 201))
      == "That's more than the 200 delivered."
    farm.answer(id, 0, 200)
    farm.answer(id, 1, 100)
    farm.answer(id, 1, 120)
    expect refusal(farm.mara, Server.recalls.close(farm.seen_recall(id), 20))
      == "The delivery to Harbor Inn has no answer yet."
    farm.answer(id, 2, 0)
    expect refusal(farm.lena, Server.recalls.close(farm.seen_recall(id), 20))
      == "Only a manager can end a recall."
    expect refusal(farm.mara, Server.recalls.close(farm.seen_recall(id), 21))
      == "That's more than the 20 undelivered."
    farm.mara.send(Server.recalls.close(farm.seen_recall(id), 20))
    if each(false, true) { restart() }
    closed = farm.lot(id)
    tally = Tally { undelivered_recovered: 20, recovered: 340, missing: 140 }
    expect closed.recalls.map(it => it.status)
      == [RecallStatus.closed(tally, Mark { name: "Mara", when: "Mar 3, 2027, 4:00 AM" })]
    expect answers_to(farm, id) == [[200], [100, 120], [0]]
    for call in [
      Server.deliveries.record(id, "Harbor Inn", 10, march(2)),
      Server.deliveries.strike_out(id, 0),
      Server.recalls.answer(id, 0, 1, 130),
      Server.recalls.close(farm.seen_recall(id), 0),
      Server.recalls.clear(farm.seen_recall(id), "A mistake"),
    ] {
      expect refusal(farm.mara, call) == "This lot's recall is closed, so its record can't change."
    }

    expect farm.close(farm.cove, march(1), none).recalled == [] and farm.lot(id) == closed
  })
}

test "a delivery that's struck out needs no answer, takes none, and counts for nothing" {
  on_farm(farm => {
    id = farm.harvested(farm.a1)
    for count in [200, 30, 50] { farm.deliver(id, "The Pearl", Count(count)) }
    _ = farm.close(farm.cove, march(1), none)
    farm.answer(id, 0, 200)
    farm.answer(id, 2, 7)
    for struck in [0, 1] { farm.mara.send(Server.deliveries.strike_out(id, struck)) }
    expect refusal(farm.lena, Server.recalls.answer(id, 0, 1, 5))
      == "Mara has struck that delivery out."
    farm.mara.send(Server.recalls.close(farm.seen_recall(id), 430))
    expect farm.recall(id).status is :closed(Tally { recovered: 437, missing: 43, .. }, _)
    expect answers_to(farm, id) == [[200], [], [7]]
  })
}

test "a lift on the harvest day stays cleared, and a new cause still recalls the lot" {
  on_farm(farm => {
    id = farm.harvested(farm.a1)
    lift = farm.dry(farm.a1, march(1), none)
    clearing = Server.recalls.clear(farm.seen_recall(id), "Lifted after the boat left")
    expect refusal(farm.lena, clearing) == "Only a manager can end a recall."
    farm.mara.send(clearing)
    farm.deliver(id, "The Pearl", 100)
    wait(48h)
    _ = farm.sam.send(Server.dryings.record_return(lift.id, march(2)))
    _ = farm.dry(farm.a1, march(3), march(3))
    restart()
    cleared = RecallStatus.cleared("Lifted after the boat left", Mark {
      name: "Mara",
      when: "Mar 1, 2027, 4:00 AM",
    })

    expect farm.lot(id).recalls.map(it => it.status) == [cleared]

    _ = farm.close(farm.cove, march(1), none)
    expect farm.lot(id).recalls.map(it => it.status) == [cleared, :open]
    expect farm.recall(id).causes.map(it => it.text)
      == ["Mill Cove is closed from Mon Mar 1 until further notice: Heavy rain"]
  })
}

test "a second recall has no answers yet, and takes none that were meant for the first" {
  on_farm(farm => {
    id = farm.harvested(farm.a1)
    farm.deliver(id, "The Pearl", 100)
    _ = farm.close(farm.cove, march(1), none)
    farm.answer(id, 0, 60)
    first = farm.seen_recall(id)
    farm.mara.send(Server.recalls.clear(first, "The wrong cove"))
    _ = farm.close(farm.cove, march(1), none)
    for call in [Server.recalls.answer(id, 0, 0, 70), Server.recalls.clear(first, "Again")] {
      expect refusal(farm.mara, call) == "That recall has ended, and another has opened since."
    }

    expect farm.lot(id).recalls.map(it => it.deliveries[0].answers.size) == [1, 0]
  })
}

test "a manager can't end the recall of their own request, or one that has changed" {
  on_farm(farm => {
    noor = invited("Noor", :manager).0
    id = farm.harvested_by(noor, farm.a1)
    noor.send(Server.deliveries.record(id, "The Pearl", 100, march(1)))
    (drying, lift) =
      (farm.dry(farm.a1, february(26), february(27)), farm.dry(farm.a1, march(1), none))
    farm.answer(id, 0, 100)
    seen = farm.seen_recall(id)
    endings = [Server.recalls.close(seen, 0), Server.recalls.clear(seen, "The wrong line")]
    for call in endings {
      expect refusal(noor, call)
        == "You requested this harvest, so another manager has to end its recall."
    }

    match each(0..6) {
      0 => _ = noor.send(Server.closures.record(farm.cove, "Rain", march(1), none))
      1 => noor.send(Server.deliveries.record(id, "Harbor Inn", 10, march(1)))
      2 => noor.send(Server.deliveries.strike_out(id, 0))
      3 => _ = noor.send(Server.dryings.record_return(lift.id, march(1)))
      4 => noor.send(farm.striking_out(drying.id))
      else => farm.answer(id, 0, 100)
    }

    for call in endings {
      expect farm.mara.send(call) fails calls.CallError { code: some("changed_elsewhere"), .. }
    }

    farm.mara.send(Server.recalls.clear(farm.seen_recall(id), "The wrong line"))
    expect farm.lot(id).recalls.size == 1 and farm.recall(id).status is :cleared(_, _)
  })
}

test "a cause that comes as a recall is cleared is never cleared unseen" (lags: [Lag; 2]) {
  on_farm(farm => {
    id = farm.harvested(farm.a1)
    _ = farm.close(farm.cove, march(1), none)
    clearing = Server.recalls.clear(farm.seen_recall(id), "The wrong cove")
    answers = race(lags, i => {
      if i == 0 {
        refusal(farm.mara, clearing)
      } else {
        refusal(farm.sam, Server.dryings.record(farm.a1, march(1), none))
      }
    })

    expect farm.recall(id).status is :open
    expect farm.causes(id).map(causes => causes.size)
      == if answers[0] == "" { [1, 1][..] } else { [2][..] }
  })
}
