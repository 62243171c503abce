import test_tabs { css }
import server/scenarios { move_clock, wait }
import ../share/days { february, march }
import ../share/marks { Mark }
import ./people { invited }
import ./slips
import ./test_farm { Lag, on_farm, race, refusal }

with scenarios, test_tabs

test "deliveries are taken from what was landed, until they're struck out" {
  on_farm(farm => {
    id = farm.harvested(farm.a1)
    wait(24h)
    farm.deliver(id, "Dock Street Fish", 200)
    farm.lena.send(Server.deliveries.record(id, "The Pearl", 250, march(2)))
    expect farm.lot(id).undelivered == 30
    for (count, day, reason) in [
      (31, march(2), "That's more than the 30 undelivered."),
      (1, february(28), "They weren't harvested until Mon Mar 1, 2027."),
      (1, march(3), "Record a delivery once it's made, and not ahead."),
    ] {
      call = Server.deliveries.record(id, "Harbor Inn", Count(count), day)
      expect refusal(farm.sam, call) == reason
    }

    expect refusal(invited("Tess").0, Server.deliveries.record(id, "Harbor Inn", 1, march(2)))
      == "Only whoever requested it, a yard lead or a manager can record a delivery."
    strike = Server.deliveries.strike_out(id, 1)
    expect refusal(farm.sam, strike) == "Only a yard lead or a manager can strike out a delivery."
    wait(1h)
    farm.lena.send(strike)
    expect refusal(farm.mara, strike) == "Lena has struck that delivery out."
    for other in [-1, 2] {
      expect refusal(farm.mara, Server.deliveries.strike_out(id, other))
        == "There's no such delivery."
    }

    lot = farm.lot(id)
    expect (lot.landed, lot.undelivered) == (480, 280)
    expect lot.deliveries.map(it => "{it.count} to {it.buyer} on {it.day}, by {it.recorded.name}")
      == [
        "200 to Dock Street Fish on 2027-03-01, by Sam",
        "250 to The Pearl on 2027-03-02, by Lena",
      ]
    expect lot.deliveries.map(it => it.struck_out)
      == [none, some(Mark { name: "Lena", when: "Mar 2, 2027, 5:00 AM" })]
    farm.deliver(id, "Harbor Inn", 280)
    expect farm.lot(id).undelivered == 0
  })
}

test "a release with nothing landed takes no delivery" {
  on_farm(farm => {
    id = farm.released(farm.a1, march(1))
    if each(false, true) { farm.sam.send(Server.slips.withdraw(farm.seen(id))) }
    expect farm.sam.send(Server.deliveries.of_slip(id)) is none
    expect refusal(farm.mara, Server.deliveries.record(id, "The Pearl", 1, march(1)))
      == "Nothing has been landed on this slip."
  })
}

test "two deliveries at once can't both take the same oysters" (lags: [Lag; 2]) {
  on_farm(farm => {
    (id, people) = (farm.harvested(farm.a1), [farm.sam, farm.lena])
    farm.deliver(id, "Dock Street Fish", 200)
    answers =
      race(lags, i => refusal(people[i], Server.deliveries.record(id, "The Pearl", 200, march(1))))
    expect answers.sorted() == ["", "That's more than the 80 undelivered."]
    expect farm.lot(id).undelivered == 80
  })
}

test "a slip's screen takes deliveries, and shows who recorded and struck out each" {
  on_farm(farm => {
    expect farm.sam.open_tab("/slips/{farm.released(farm.a2, march(1))}").count(css(".deliveries"))
      == 0
    id = farm.harvested(farm.a1)
    wait(24h)
    sam = farm.sam.open_tab("/slips/{id}")
    expect sam.is_visible("No delivery has been recorded.")
      and sam.is_visible("480 of 480 undelivered")
    for (buyer, count, message) in [
      ("  ", "200", "Enter a name of up to 60 characters."),
      ("é".repeat(61), "200", "Enter a name of up to 60 characters."),
      ("Dock Street Fish", "0", "Enter a count from 1 to 1,000,000."),
    ] {
      sam.type("Buyer", buyer)
      sam.type("Oysters delivered", count)
      sam.click("Record delivery")
      expect sam.is_visible(message) and farm.lot(id).deliveries.is_empty()
    }

    sam.type("Oysters delivered", "200")
    sam.type("Delivery day", "2027-03-01")
    sam.set_network(:lost_reply(1))
    sam.click("Record delivery")
    wait(10s)
    move_clock(1h)
    expect sam.count(css(".deliveries li button")) == 0

    lena = farm.lena.open_tab("/slips/{id}")
    lena.type("Buyer", "The Pearl")
    lena.type("Oysters delivered", "250")
    lena.click("Record delivery")
    expect lena.is_visible("30 of 480 undelivered")
    lena.click("Strike out 250 to The Pearl, Tue Mar 2, 2027")
    lena.click("Strike it out")

    tess = invited("Tess").0.open_tab("/slips/{id}")
    expect tess.is_visible("280 of 480 undelivered") and tess.count(css(".deliveries button")) == 0
    expect tess.texts(css(".deliveries del")) == ["250 to The Pearl, Tue Mar 2, 2027"]
    expect tess.texts(css(".deliveries li div > *")) == [
      "200 to Dock Street Fish, Mon Mar 1, 2027",
      "Recorded by Sam, Mar 2, 2027, 4:00 AM",
      "250 to The Pearl, Tue Mar 2, 2027",
      "Recorded by Lena, Mar 2, 2027, 5:00 AM",
      "Struck out by Lena, Mar 2, 2027, 5:00 AM",
    ]
  })
}
