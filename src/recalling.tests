// What opens a recall.
import calls
import extra/data_table { Query }
import server/scenarios { wait }
import ../share/days { february, march }
import ./closures
import ./deliveries
import ./dryings
import ./logbook
import ./slips
import ./test_farm { Lag, on_farm, race, refusal }

with scenarios

test "a late drying recalls just the lot that it shows was too early, and changes no slip" {
  on_farm(farm => {
    (id, other) = (farm.harvested(farm.a1), farm.harvested(farm.a2))
    wait(48h)
    (slip, sheet) = (farm.slip(id), farm.sam.send(Server.logbook.sheet(Query {})))
    expect farm.dry(farm.a1, february(14), february(15)).recalled == []
    expect farm.lot(id).recalls == []

    drying = farm.dry(farm.a1, february(15), february(16))
    expect drying.recalled == [id] and farm.lot(other).recalls == []
    cause = """
      A1 was lifted on Mon Feb 15, and went back on Tue Feb 16. The 14-day wait allows no harvest before Tue Mar 2.
      Recorded by Sam, Mar 3, 2027, 4:00 AM
      """
    expect farm.causes(id) == [[cause]]

    farm.strike_out(drying.id)
    expect farm.causes(id) == [["{cause}\nStruck out by Lena, Mar 3, 2027, 4:00 AM"]]
    expect farm.slip(id) == slip and farm.sam.send(Server.logbook.sheet(Query {})) == sheet
  })
}

test "a lot goes by the waiting period that it was logged with" {
  on_farm(farm => {
    id = farm.harvested(farm.a1)
    farm.set_wait(21)
    _ = farm.dry(farm.a1, february(12), february(13))
    farm.set_wait(30)
    expect farm.lot(id).recalls == []
    farm.set_wait(7)
    expect farm.dry(farm.a1, february(18), february(19)).recalled == [id]
  })
}

test "a wait that changed between the signatures and the harvest is the one that counts" {
  on_farm(farm => {
    id = farm.released(farm.a1, march(1))
    farm.set_wait(7)
    farm.sam.send(Server.slips.log_harvest(farm.seen(id), 480))
    expect farm.dry(farm.a1, february(21), february(22)).recalled == []
    expect farm.dry(farm.a1, february(22), february(23)).recalled == [id]
  })
}

test "a harvest that's logged late goes by the waiting period when it's logged" {
  on_farm(farm => {
    id = farm.released(farm.a1, march(1))
    wait(24h)
    farm.set_wait(7)
    farm.sam.send(Server.slips.log_harvest(farm.seen(id), 480))
    farm.set_wait(14)
    expect farm.dry(farm.a1, february(21), february(22)).recalled == []
    expect farm.dry(farm.a1, february(22), february(23)).recalled == [id]
    [cause] = farm.recall(id).causes else never
    expect cause.text.ends_with("The 7-day wait allows no harvest before Tue Mar 2.")
  })
}

test "a release that a longer wait voided goes by the wait that was signed for" {
  on_farm(farm => {
    _ = farm.dry(farm.a1, february(14), february(15))
    id = farm.released(farm.a1, march(1))
    farm.set_wait(21)
    farm.land(id, 480)
    expect farm.recall(id).causes.map(it => it.text) == ["It was landed on a release that's void."]
  })
}

test "cages that are still up recall a lot, however long ago they were lifted" {
  on_farm(farm => {
    id = farm.harvested(farm.a1)
    drying = farm.dry(farm.a1, each(february(1), march(1)), none)
    expect drying.recalled == [id]
    _ = farm.sam.send(Server.dryings.record_return(drying.id, march(1)))
    expect farm.causes(id).map(causes => causes.size) == [1]
  })
}

test "a closure recalls the lots from its area and days, and reopening ends no recall" {
  on_farm(farm => {
    (id, _) = (farm.harvested(farm.a1), farm.harvested(farm.b1))
    expect farm.close(farm.cove, february(26), march(1)).recalled == []
    expect farm.close(farm.cove, march(2), none).recalled == []
    closure = farm.close(farm.cove, march(1), none)
    expect closure.recalled == [id]
    farm.mara.send(Server.closures.reopen(closure.id))
    cause = """
      Mill Cove is closed from Mon Mar 1, but called off: Heavy rain
      Recorded by Mara, Mar 1, 2027, 4:00 AM
      Ended by Mara, Mar 1, 2027, 4:00 AM
      """
    expect farm.causes(id) == [[cause]]
  })
}

test "a landing on a stopped release is recalled at once, with every cause that it has" {
  on_farm(farm => {
    (void, withdrawn) = (farm.released(farm.a1, march(1)), farm.released(farm.b1, march(1)))
    closure = farm.close(farm.cove, march(1), none)
    expect closure.voided == [void] and closure.recalled == []
    wait(1h)
    farm.land(void, 480)
    expect farm.causes(void) == [
      [
        "It was landed on a release that's void.\nRecorded by Mara, Mar 1, 2027, 5:00 AM",
        "Mill Cove is closed from Mon Mar 1 until further notice: Heavy rain\nRecorded by Mara, Mar 1, 2027, 4:00 AM",
      ],
    ]

    farm.mara.send(Server.slips.withdraw(farm.seen(withdrawn)))
    farm.land(withdrawn, 200)
    expect farm.causes(withdrawn)
      == [["It was landed on a release that's withdrawn.\nRecorded by Mara, Mar 1, 2027, 5:00 AM"]]
  })
}

test "only a manager records or strikes out the deliveries of a recalled lot" {
  on_farm(farm => {
    id = farm.harvested(farm.a1)
    farm.deliver(id, "Dock Street Fish", 200)
    _ = farm.close(farm.cove, march(1), none)
    for call in [
      Server.deliveries.record(id, "Harbor Inn", 10, march(1)),
      Server.deliveries.strike_out(id, 0),
    ] {
      for person in [farm.sam, farm.lena] {
        expect refusal(person, call)
          == "This lot is recalled, so only a manager can change its deliveries."
      }

      farm.mara.send(call)
    }

    expect farm.lot(id).undelivered == 470
  })
}

test "a drying and a closure at the same moment open one recall between them" (lags: [Lag; 2]) {
  on_farm(farm => {
    id = farm.harvested(farm.a1)
    _ = race(lags, i => {
      if i == 0 { farm.dry(farm.a1, march(1), none) } else { farm.close(farm.cove, march(1), none) }
    })

    expect farm.causes(id).map(causes => causes.size) == [2]
  })
}
