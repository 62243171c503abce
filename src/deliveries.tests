import server/scenarios { wait }
import ../share/days { february, march }
import ./people { invited }
import ./shown_slip { Mark }
import ./slips
import ./test_farm { Lag, on_farm, race, refusal }

with scenarios

test "deliveries are taken from what was landed, until they're struck out" {
  on_farm(farm => {
    id = farm.harvested(farm.a1)
    wait(24h)
    farm.deliver(id, "Dock Street Fish", 200)
    farm.lena.send(Server.deliveries.record(id, "The Pearl", 250, march(2)))
    expect farm.lot(id).undelivered == 30
    for (count, day, reason) in [
      (31, march(2), "That's more than the 30 undelivered."),
      (1, february(28), "They weren't harvested until Mon Mar 1, 2027."),
      (1, march(3), "Record a delivery once it's made, and not ahead."),
    ] {
      call = Server.deliveries.record(id, "Harbor Inn", Count(count), day)
      expect refusal(farm.sam, call) == reason
    }

    expect refusal(invited("Tess").0, Server.deliveries.record(id, "Harbor Inn", 1, march(2)))
      == "Only whoever requested it, a yard lead or a manager can record a delivery."
    strike = Server.deliveries.strike_out(id, 1)
    expect refusal(farm.sam, strike) == "Only a yard lead or a manager can strike out a delivery."
    wait(1h)
    farm.lena.send(strike)
    expect refusal(farm.mara, strike) == "Lena has struck that delivery out."
    for other in [-1, 2] {
      expect refusal(farm.mara, Server.deliveries.strike_out(id, other))
        == "There's no such delivery."
    }

    lot = farm.lot(id)
    expect (lot.landed, lot.undelivered) == (480, 280)
    expect lot.deliveries.map(it => "{it.count} to {it.buyer} on {it.day}, by {it.recorded.name}")
      == [
        "200 to Dock Street Fish on 2027-03-01, by Sam",
        "250 to The Pearl on 2027-03-02, by Lena",
      ]
    expect lot.deliveries.map(it => it.struck_out)
      == [none, some(Mark { name: "Lena", when: "Mar 2, 2027, 5:00 AM" })]
    farm.deliver(id, "Harbor Inn", 280)
    expect farm.lot(id).undelivered == 0
  })
}

test "a release with nothing landed takes no delivery" {
  on_farm(farm => {
    id = farm.released(farm.a1, march(1))
    if each(false, true) { farm.sam.send(Server.slips.withdraw(farm.seen(id))) }
    expect farm.sam.send(Server.deliveries.of_slip(id)) is none
    expect refusal(farm.mara, Server.deliveries.record(id, "The Pearl", 1, march(1)))
      == "Nothing has been landed on this slip."
  })
}

test "two deliveries at once can't both take the same oysters" (lags: [Lag; 2]) {
  on_farm(farm => {
    (id, people) = (farm.harvested(farm.a1), [farm.sam, farm.lena])
    farm.deliver(id, "Dock Street Fish", 200)
    answers =
      race(lags, i => refusal(people[i], Server.deliveries.record(id, "The Pearl", 200, march(1))))
    expect answers.sorted() == ["", "That's more than the 80 undelivered."]
    expect farm.lot(id).undelivered == 80
  })
}
