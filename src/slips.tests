// These scenes call the server directly, as anyone could.
import server/scenarios { anonymous }
import ../share/days { february, march }
import ./closures
import ./dryings
import ./farm
import ./test_farm { on_farm, refusal }

with scenarios

// ## Requesting

test "a harvest can be requested from the earliest eligible day, and not the day before" {
  on_farm(farm => {
    _ = farm.sam.send(Server.dryings.record(farm.a1, february(19), february(20)))
    expect refusal(farm.sam, Server.slips.request(farm.a1, 500, march(5), ""))
      == "The cages went back in the water on Sat Feb 20. The 14-day wait allows no harvest before Sat Mar 6."
    slip = farm.slip(farm.requested(farm.a1, march(6)))
    expect slip.stage is :with_yard and slip.handling.eligible_day() == march(6)
    expect farm.slip(farm.requested(farm.a2, march(1))).handling.last_drying is none
  })
}

test "a request that could never be released is refused, with the reason" {
  on_farm(farm => {
    sam = farm.sam
    expect refusal(sam, Server.slips.request(farm.a1, 1, february(28), ""))
      == "That day has already passed."
    expect refusal(
      sam,
      Server.slips.request(farm.a1, 1, Date { year: 9999, month: 12, day: 31 }, ""),
    ) == "Choose a day in the next 120 days."

    _ = sam.send(Server.dryings.record(farm.a1, march(1), none))
    expect refusal(sam, Server.slips.request(farm.a1, 1, march(31), ""))
      == "The cages have been up since Mon Mar 1, and aren't recorded as back."

    _ = farm.mara.send(Server.closures.record(farm.pond, "Rain", march(2), march(4)))
    expect refusal(sam, Server.slips.request(farm.b1, 1, march(3), ""))
      == "Salt Pond is closed from Tue Mar 2 through Wed Mar 3: Rain"

    farm.mara.send(Server.farm.set_retired(farm.a2, true))
    expect refusal(sam, Server.slips.request(farm.a2, 1, march(3), "")) == "A2 has been retired."
  })
}

test "a stranger can't read a slip or request one" {
  on_farm(farm => {
    id = farm.requested(farm.a1, march(2))
    expect anonymous().send(Server.slips.one(id)) fails e and e.kind is :signed_out
    expect anonymous().send(Server.slips.request(farm.a1, 1, march(2), "")) fails e
      and e.kind is :signed_out
  })
}
