// Oysters that came ashore on a release that was then voided or withdrawn.
import extra/data_table { Query }
import server/scenarios { wait }
import ../share/days { march }
import ../share/marks { Mark }
import ./logbook
import ./main { restart }
import ./people { invited }
import ./shown_slip { Landed, ShownSlip }
import ./slips
import ./test_farm { Lag, on_farm, race, refusal }
import ./closures

with scenarios

test "a manager records one landing on a void release, which changes nothing else" {
  on_farm(farm => {
    id = farm.released(farm.a1, march(1))
    _ = farm.close(farm.cove, march(1), march(4))
    (as_voided, landing) = (farm.slip(id), Server.slips.record_landing(farm.seen(id), 480))
    for person in [farm.sam, farm.lena] {
      expect refusal(person, landing) == "Only a manager can record a landing on a stopped release."
    }

    expect refusal(farm.mara, Server.slips.record_landing(farm.seen(id), 501))
      == "This release only covers 500."
    wait(1h)
    farm.mara.send(landing)
    if each(false, true) { restart() }
    expect refusal(farm.mara, Server.slips.record_landing(farm.seen(id), 20))
      == "Mara has already recorded a landing."
    landed = Landed { count: 480, by: Mark { name: "Mara", when: "Mar 1, 2027, 5:00 AM" } }
    expect farm.slip(id) == ShownSlip { ..as_voided, landing: landed }
    expect farm.sam.send(Server.logbook.page(Query {})).rows.map(it => it.landed) == [480]
    expect farm.sam.send(Server.logbook.sheet(Query {})).lines()[1]
      == "1,1,2027-03-01,A1,Mill Cove,500,480,,,14,Sam,Lena,Mara,Void,Mill Cove is closed from Mon Mar 1 through Wed Mar 3: Heavy rain,,,"
  })
}

test "a landing needs a release that was stopped, and whose day has come" {
  on_farm(farm => {
    (today, later) = (farm.released(farm.a1, march(1)), farm.released(farm.a1, march(3)))
    (unreleased, elsewhere) = (farm.confirmed(farm.a1, march(1)), farm.released(farm.b1, march(1)))
    expect farm.dry(farm.a1, march(1), none).voided == [today, later, unreleased]
    farm.land(today, 500)
    for (id, reason) in [
      (later, "This release was for Wed Mar 3, which hasn't come yet."),
      (unreleased, "This slip was never released."),
      (elsewhere, "This release hasn't been voided or withdrawn."),
    ] {
      expect refusal(farm.mara, Server.slips.record_landing(farm.seen(id), 1)) == reason
    }

    farm.mara.send(Server.slips.withdraw(farm.seen(elsewhere)))
    farm.land(elsewhere, 200)
    expect farm.slip(elsewhere).stage is :withdrawn and farm.slip(elsewhere).landing?.count == 200
  })
}

test "a landing can be recorded long after whatever stopped the release has gone" {
  on_farm(farm => {
    id = farm.released(farm.a1, march(2))
    farm.mara.send(Server.closures.reopen(farm.close(farm.cove, march(2), none).id))
    wait(72h)
    farm.land(id, 1)
    expect farm.slip(id).landing?.count == 1
  })
}

test "two managers record a landing at once, and only one is kept" (lags: [Lag; 2]) {
  on_farm(farm => {
    (managers, id) = ([farm.mara, invited("Max", :manager).0], farm.released(farm.a1, march(1)))
    _ = farm.close(farm.cove, march(1), none)
    seen = farm.seen(id)
    answers = race(
      lags,
      i => refusal(managers[i], Server.slips.record_landing(seen, if i == 0 { 480 } else { 20 })),
    )
    expect answers.count(answer => answer.ends_with("has already recorded a landing.")) == 1
    expect farm.slip(id).landing?.count == if answers[0] == "" { 480 } else { 20 }
  })
}
