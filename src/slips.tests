// These scenes call the server directly, as anyone could.
import calls { Edit }
import server/scenarios { anonymous, wait }
import ../share/days { february, march }
import ./closures
import ./dryings
import ./farm
import ./main { restart }
import ./people { invited }
import ./test_farm { Lag, on_farm, race, refusal }

with scenarios

// ## Requesting

test "a harvest can be requested from the earliest eligible day, and not the day before" {
  on_farm(farm => {
    _ = farm.sam.send(Server.dryings.record(farm.a1, february(19), february(20)))
    expect refusal(farm.sam, Server.slips.request(farm.a1, 500, march(5), ""))
      == "The cages went back in the water on Sat Feb 20. The 14-day wait allows no harvest before Sat Mar 6."
    slip = farm.slip(farm.requested(farm.a1, march(6)))
    expect slip.stage is :with_yard and slip.handling.eligible_day() == march(6)
    expect farm.slip(farm.requested(farm.a2, march(1))).handling.last_drying is none
  })
}

test "a request that could never be released is refused, with the reason" {
  on_farm(farm => {
    sam = farm.sam
    expect refusal(sam, Server.slips.request(farm.a1, 1, february(28), ""))
      == "That day has already passed."
    expect refusal(
      sam,
      Server.slips.request(farm.a1, 1, Date { year: 9999, month: 12, day: 31 }, ""),
    ) == "Choose a day in the next 120 days."

    _ = sam.send(Server.dryings.record(farm.a1, march(1), none))
    expect refusal(sam, Server.slips.request(farm.a1, 1, march(31), ""))
      == "The cages have been up since Mon Mar 1, and aren't recorded as back."

    _ = farm.mara.send(Server.closures.record(farm.pond, "Rain", march(2), march(4)))
    expect refusal(sam, Server.slips.request(farm.b1, 1, march(3), ""))
      == "Salt Pond is closed from Tue Mar 2 through Wed Mar 3: Rain"

    farm.mara.send(Server.farm.set_retired(farm.a2, true))
    expect refusal(sam, Server.slips.request(farm.a2, 1, march(3), "")) == "A2 has been retired."
  })
}

test "a stranger can't read a slip or request one" {
  on_farm(farm => {
    id = farm.requested(farm.a1, march(2))
    expect anonymous().send(Server.slips.one(id)) fails e and e.kind is :signed_out
    expect anonymous().send(Server.slips.request(farm.a1, 1, march(2), "")) fails e
      and e.kind is :signed_out
  })
}

// ## Signing

test "the yard lead signs first and the manager second, and nobody else can" {
  on_farm(farm => {
    id = farm.requested(farm.a1, march(2))
    confirming = Server.slips.confirm(farm.seen(id))
    expect refusal(farm.mara, Server.slips.release(farm.seen(id)))
      == "The yard lead has to sign first."
    for person in [farm.sam, farm.mara] {
      expect refusal(person, confirming) == "Only a yard lead can sign for the handling dates."
    }

    farm.lena.send(confirming)
    expect refusal(farm.lena, confirming) == "Lena has already signed for the dates."
    releasing = Server.slips.release(farm.seen(id))
    for person in [farm.sam, farm.lena] {
      expect refusal(person, releasing) == "Only a manager can sign that the area is open."
    }

    farm.mara.send(releasing)
    expect farm.slip(id).stage is :released and farm.slip(id).release_number == 1
  })
}

test "nobody approves their own request" {
  on_farm(farm => {
    request = Server.slips.request(farm.a1, 500, march(2), "")
    (lenas, maras) = (farm.lena.send(request), farm.mara.send(request))
    expect refusal(farm.lena, Server.slips.confirm(farm.seen(lenas)))
      == "You can't approve your own request."
    farm.lena.send(Server.slips.confirm(farm.seen(maras)))
    expect refusal(farm.mara, Server.slips.release(farm.seen(maras)))
      == "You can't approve your own request."
  })
}

test "a yard lead who is made a manager can't give a slip its second signature too" {
  on_farm(farm => {
    ((leo, leo_id), id) = (invited("Leo", :yard_lead), farm.requested(farm.a1, march(2)))
    leo.send(Server.slips.confirm(farm.seen(id)))
    farm.mara.send(Server.people.set_role(leo_id, :manager))
    expect refusal(leo, Server.slips.release(farm.seen(id)))
      == "You signed for the dates, so another manager has to release it."
  })
}

test "a slip can be signed until midnight at the farm, and then it expires" {
  on_farm(farm => {
    (early, late) = (farm.confirmed(farm.a1, march(1)), farm.confirmed(farm.a2, march(1)))
    wait(19h)  // It's 11 at night in New York, and March 2 in UTC.
    expect refusal(farm.mara, Server.slips.release(farm.seen(early))) == ""
    wait(1h)
    expect refusal(farm.mara, Server.slips.release(farm.seen(late)))
      == "This slip expired when its day passed."
    expect farm.slip(late).stage is :expired and farm.slip(early).stage is :unlogged
  })
}

test "the yard lead can't confirm dates that changed after they looked" {
  on_farm(farm => {
    id = farm.requested(farm.a1, march(20))
    stale = farm.seen(id)
    _ = farm.sam.send(Server.dryings.record(farm.a1, february(27), february(28)))
    expect farm.lena.send(Server.slips.confirm(stale)) fails e and e.code == "changed_elsewhere"
    farm.lena.send(Server.slips.confirm(farm.seen(id)))

    _ = farm.sam.send(Server.dryings.record(farm.a1, march(1), march(1)))
    expect farm.slip(id).handling.eligible_day() == march(14)
    expect farm.slip(id).newer_handling?.eligible_day() == march(15)
  })
}

test "two managers release the same two slips at once, and each slip gets one number" (
  lags: [Lag; 4],
) {
  on_farm(farm => {
    managers = [farm.mara, invited("Max", :manager).0]
    ids = [farm.confirmed(farm.a1, march(2)), farm.confirmed(farm.a2, march(2))]
    releasing = ids.map(id => Server.slips.release(farm.seen(id)))
    answers = race(lags, i => refusal(managers[i % 2], releasing[i / 2]))
    expect answers.count(answer => answer.ends_with("has already released it.")) == 2
    expect ids.filter_map(id => farm.slip(id).release_number).sorted() == [1, 2]
  })
}

test "no number is skipped or repeated, even if the server crashes or its disk fails" {
  set_time_limit(3m)
  on_farm(farm => {
    first = farm.confirmed(farm.a1, march(2))
    releasing = Server.slips.release(farm.seen(first))
    same_call = farm.mara.with_header("idempotency-key", "first-release")
    _ = simulate(() => same_call.post_call(releasing))
    same_call.send(releasing)
    restart()
    second = farm.released(farm.a2, march(2))
    expect farm.slip(first).release_number == 1 and farm.slip(second).release_number == 2
  })
}

// ## Finishing

test "a harvest is logged once, after its release, from its day, and within its count" {
  on_farm(farm => {
    (id, other_skipper) = (farm.confirmed(farm.a1, march(2)), invited("Sue").0)
    expect refusal(farm.sam, Server.slips.log_harvest(farm.seen(id), 500))
      == "This slip hasn't been released."
    farm.mara.send(Server.slips.release(farm.seen(id)))
    logging = Server.slips.log_harvest(farm.seen(id), 480)
    expect refusal(farm.sam, logging) == "This release isn't good until Tue Mar 2."

    wait(24h)
    expect refusal(other_skipper, logging)
      == "Only whoever requested it, a yard lead or a manager can log a harvest."
    expect refusal(farm.sam, Server.slips.log_harvest(farm.seen(id), 501))
      == "This release only covers 500."
    farm.sam.send(logging)
    expect farm.slip(id).stamp?.detail == "480 landed."
    expect refusal(farm.lena, logging) == "Sam has already logged this harvest."
  })
}

test "only the person whose turn it is can decline a slip" {
  on_farm(farm => {
    (fresh, confirmed) = (farm.requested(farm.a1, march(2)), farm.confirmed(farm.a1, march(2)))
    for (id, signer, other) in [(fresh, farm.lena, farm.mara), (confirmed, farm.mara, farm.lena)] {
      declining = Server.slips.decline(farm.seen(id), "Too small")
      expect farm.sam.send(declining) fails e and e.kind is :forbidden
      expect other.send(declining) fails e and e.kind is :forbidden
      signer.send(declining)
      expect farm.slip(id).stage is :declined and farm.slip(id).stamp?.detail == "Too small"
    }
  })
}

test "a slip is withdrawn by its skipper or a manager, and then can't be signed" {
  on_farm(farm => {
    for (name, person) in [("Sam", farm.sam), ("Mara", farm.mara)] {
      seen = farm.seen(farm.requested(farm.a1, march(2)))
      expect refusal(farm.lena, Server.slips.withdraw(seen))
        == "Only whoever requested it, or a manager, can withdraw a slip."
      person.send(Server.slips.withdraw(seen))
      expect refusal(farm.lena, Server.slips.confirm(seen)) == "{name} has withdrawn this slip."
    }
  })
}

test "a completed harvest reads the same, whatever is recorded or renamed afterward" {
  on_farm(farm => {
    id = farm.released(farm.a1, march(1))
    farm.sam.send(Server.slips.log_harvest(farm.seen(id), 500))
    as_logged = farm.slip(id)
    _ = farm.sam.send(Server.dryings.record(farm.a1, february(27), february(28)))
    _ = farm.mara.send(Server.closures.record(farm.cove, "Rain", february(28), none))
    _ = farm.mara.send(Server.farm.rename_line(farm.a1, Edit.of("A1", "Z9")))
    _ = farm.mara.send(Server.farm.rename_area(farm.cove, Edit.of("Mill Cove", "The Mill")))
    wait(48h)
    expect farm.slip(id) == as_logged
  })
}
